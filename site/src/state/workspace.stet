// The log that's open, and what has been decided about it.
import ../log/log { Log }
import ../log/sample
import ../log/sheet
import ../rules/setup { Setup }
import ../rules/study

pub live current_log = sample_log()
pub live current = study.of(@current_log, Setup {})

fn sample_log() -> Log {
  rows = sheet.split(sample.text) catch _ { panic("the sample is well formed") }
  layout = sheet.guess_layout(rows) else panic("the sample has three fields")
  log.read(rows, layout) catch _ { panic("the sample has events") }
}
