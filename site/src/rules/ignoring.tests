import ../log/example_logs { log_of }
import ../log/timestamps { day }

const noted = """
  A,Note,2026-03-01
  A,Intake,2026-03-02
  B,Comment,2026-03-03
  A,Sent,2026-03-04
  A,Note,2026-03-09
  """

fn without_notes() -> Setup {
  var setup = Setup {}
  setup.merge("comment", "note")
  setup.ignore("note")
  setup
}

test "every status of an ignored column goes, but no case does, and the log ends when it did" {
  found = counted(log_of(noted), without_notes())
  expect found.statuses.map(status => status.name) == ["Intake", "Sent"]
  expect found.cases.map(case => case.entries.map(it => (it.status, it.line)))
    == [[(0, 2), (1, 4)], []]
  expect found.end - found.start == 8 * day
}

test "a date alone stays within the log when an ignored row had set its offset" {
  (note, date) =
    each(("2026-03-01 20:00+11:00", "2026-03-02"), ("2026-03-02 09:00-08:00", "2026-03-01"))
  found = counted(log_of("A,Note,{note}\nA,Intake,{date}"), without_notes())
  at = found.cases[0].entries[0].at
  expect at % day == 0 and (at == found.start or at == found.end)
}

test "an ignored column is listed with all its rows, if the log has any of its statuses" {
  var setup = without_notes()
  for key in ["hearing", "intake", "note"] { setup.ignore(key) }
  listed =
    each((noted, "Note 3, Intake 1"), ("B,Comment,2026-03-03", "note 1"), ("B,Sent,2026-03-03", ""))
  expect ignored_columns(log_of(listed.0), setup).map(it => "{it.name} {it.rows}").join(", ")
    == listed.1
}

test "counting a column again leaves the other decisions as they were" {
  var setup = without_notes()
  setup.ignore("intake")
  setup.count_again("intake")
  expect setup == without_notes() and setup.ignores("comment") and not setup.ignores("intake")
}
