// Says which case each row belongs to, when one number may be written in different capitals.
import unicode
import ./sheet { Layout, Row }

pub spec fn are_one_case(a: Str, b: Str, layout: Layout) -> Bool {
  a == b or (layout.ignores_capitals and unicode.equals_no_case(a, b))
}

// The number of each row's case. `rows` has no header.
pub fn of(rows: [Row], layout: Layout) -> List<Text> {
  claim result.size == rows.size

  // Two rows get the same number just when they're of one case.
  claim every i, row in rows { are_one_case(result[i], row.cell(layout.case), layout) }
  claim every a in result {
    every b in result { (a == b) == are_one_case(a, b, layout) }
  }

  // It's spelled as in the first of that case's rows, whether or not that row can be read.
  claim every i, row in rows {
    result[i] == row.cell(layout.case) or any j in 0..i {
      are_one_case(rows[j].cell(layout.case), row.cell(layout.case), layout)
    }
  }

  written = rows.map(row => row.cell(layout.case))
  keys = written.map(number => if layout.ignores_capitals {
    unicode.fold_simple(number)
  } else {
    number
  })

  var first_rows = Map<Text, Int>()
  for i, key in keys {
    invariant every seen, first in first_rows { 0 <= first < i and keys[first] == seen }
    invariant every j in 0..i { first_rows.get(keys[j]) is some(first) and first <= j }

    _ = first_rows.get_or_insert(key, i)
  }

  keys.map(key => written[first_rows[key]])
}

// The first two numbers that differ only in capitals, whether or not they count as one case.
pub fn first_pair(rows: [Row], layout: Layout) -> (Text, Text)? {
  for i, number in of(rows, Layout { ..layout, ignores_capitals: true }) {
    written = rows[i].cell(layout.case)
    if written != number { return (number, written) }
  }

  none
}
