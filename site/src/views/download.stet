// Offers a table of findings as a file for a spreadsheet.
import browser
import csv
import icons { Icon }
import ../log/timestamps { day }

pub view DownloadButton(...button) {
  <button class="end" ...><Icon name={icons.download}/>"Download CSV"</button>
}

// The file is named after the table's title.
pub fn save(title: Str, header: [Text], rows: [List<Text>]) {
  var writer = csv.Writer.for_people(',')
  writer.write_row(header)
  for row in rows { writer.write_row(row) }

  name = "{title.lower_ascii().replace(" ", "-")}.csv"

  // Excel needs the byte-order mark to read accents.
  Files.download(File(["\u{feff}{writer.take_text()}"], name))
}

pub fn in_days(time: Int) -> Text { (F64(time) / F64(day)).to_fixed(3).without_trailing_zeros() }
