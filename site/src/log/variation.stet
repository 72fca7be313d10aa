// Says how a field varies down a log, for the guess at what it holds. A case's rows may be far
// apart, so these read on until they know the answer. `rows` has no header.
import unicode
import ./sheet { Row }

// Whether two rows would be one case, if this field were the case number.
pub fn repeats(rows: [Row], field: Int) -> Bool {
  var seen = Set<Text>()
  for row in rows {
    number = case_key(row, field) else continue
    if seen.has(number) { return true }
    seen.add(number)
  }

  false
}

// Whether two rows of one case say different things in this field. A cell says nothing if it's
// blank, or if `meaning` is none for it.
pub fn changes<T: Equal>(rows: [Row], case: Int, field: Int, meaning: fn(Str) -> T?) -> Bool {
  var latest = Map<Text, Text>()
  for row in rows {
    cell = row.cell(field)
    if cell.is_empty() { continue }
    number = case_key(row, case) else continue
    edit earlier = latest.get_or_insert(number, cell)

    // Most cells repeat the earlier one, and it's slow to find what they mean.
    if cell == earlier { continue }
    now = meaning(cell) else continue
    if meaning(earlier) is some(before) and before != now { return true }
    earlier = cell
  }

  false
}

fn case_key(row: Row, field: Int) -> Text? {
  number = row.cell(field)
  if number.is_empty() { none } else { unicode.fold_simple(number) }
}
