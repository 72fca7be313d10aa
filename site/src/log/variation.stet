// Says how a field varies down a log, for the guess at what it holds. A case's rows may be far
// apart, so these read on until they know the answer. `rows` has no header.
import unicode
import ./sheet { Row }

// Whether two rows would be one case, if this field were the case number.
pub fn repeats(rows: [Row], field: Int) -> Bool {
  var seen = Set<Text>()
  for row in rows {
    number = case_key(row, field) else continue
    if seen.has(number) { return true }
    seen.add(number)
  }

  false
}

fn case_key(row: Row, field: Int) -> Text? {
  number = row.cell(field)
  if number.is_empty() { none } else { unicode.fold_simple(number) }
}
