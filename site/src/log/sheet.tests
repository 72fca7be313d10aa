test "commas, tabs and semicolons all split, and blank lines are still counted" {
  mark = each(",", "\t", ";")
  rows = split("a{mark}b{mark}c\n\n{mark}{mark}\n1{mark} \"x, y\" {mark}3\r\n")
  expect rows.map(row => (row.line, row.cell(1))) == [(1, "b"), (4, "x, y")]
}

const awkward_cells = ["x", "", "a,b", "a;b", "a\tb", "5\" cable", "two\nlines", "é"]
type Awkward = Int where 0 <= it < awkward_cells.size

test "quoted cells read back, and no row is lost or joined to the next" (
  drawn: List<(Awkward, Awkward)>,
) {
  mark = each(",", "\t", ";")
  ending = each("\n", "\r\n")
  var text = "Case{mark}Status{mark}Time", line = 2
  var expected: List<Row> = [Row { line: 1, cells: ["Case", "Status", "Time"] }]
  for case, (second, third) in drawn {
    cells: List<Text> = ["{case}", awkward_cells[second], awkward_cells[third]]
    written = cells.map(cell => `"` + cell.replace(`"`, `""`) + `"`).join(mark)
    text.add(ending + written)
    expected.push(Row { line, cells })
    line += written.lines().size
  }

  expect split(text) == expected
}
