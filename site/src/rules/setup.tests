import unicode
import ../log/example_logs { plain_layout }
import ../log/sheet

test "a merge carries earlier merges and the route along" {
  var setup = Setup { route: ["a", "b", "d"] }
  setup.merge("x", "b")
  setup.merge("b", "c")
  expect setup.column_of("x") == "c" and setup.route == ["a", "c", "d"]
  setup.merge("a", "d")
  expect setup.route == ["c", "d"]
}

const plain = "needs info"
const odd = "needs\u{a0}info"

// An odd key is the plain key before it, with another kind of space.
const keys = ["a 1", "a\u{a0}1", "b 2", "b\u{202f}2", "c 3", "c\u{2003} 3", "c\u{a0}3"]
type Key = Int where 0 <= it < keys.size
type Decision = merge(Key, Key) | separate(Key) | answer(Key, Bool) | route(List<Key>)

// What the page saved after these decisions, when each spelling had its own column.
fn decided(decisions: [Decision], names: [Str]) -> Setup {
  var setup = Setup {}
  for decision in decisions {
    match decision {
      :merge(from, into) => setup.merge(setup.column_of(names[from]), setup.column_of(names[into]))
      :separate(key) => setup.separate(names[key])
      :answer(key, closes) => setup.closes[setup.column_of(names[key])] = closes
      :route(stops) => setup.route = Set.of(stops.map(it => setup.column_of(names[it]))).keys()
    }
  }

  setup
}

test "decisions about one spelling of each status carry over whole" (decisions: List<Decision>) {
  plain_names: List<Str> = ["a 1", "b 2", "c 3", "d 4", "e", "f 6", "g"]
  odd_names: List<Str> = ["a\u{a0}1", "b \u{2009}2", "c\u{200b}3", "d\u{3000}4", "e", "f 6", "g"]
  expected = decided(decisions, plain_names)
  expect decided(decisions, odd_names).with_plain_keys() == expected
  expect expected.with_plain_keys() == expected
}

test "whatever she decided of both spellings, the plain one's decisions hold" (
  decisions: List<Decision>,
) {
  saved = decided(decisions, keys)
  setup = saved.with_plain_keys()
  plain_keys = [keys[0], keys[2], keys[4]].map(key => Text(key))

  // Nothing is left that names a column that can't be on the board.
  expect setup.keys().all(key => plain_keys.has(key))
  expect (setup.route + setup.merged_into.values()).all(key => not setup.merged_into.has(key))
  expect Set.of(setup.route).size == setup.route.size

  stops = saved.route.filter(stop => plain_keys.has(stop))
  expect setup.route.filter(stop => stops.has(stop)) == stops
  for key in plain_keys {
    column = saved.column_of(key)
    if not saved.keys().has(key) or not plain_keys.has(column) { continue }
    expect setup.column_of(key) == column
    expect not saved.closes.has(key) or setup.closes.get(key) == saved.closes.get(key)
  }
}

test "spellings that she merged by hand keep their column's answer and stop, either way round" {
  (from, into) = each((odd, plain), (plain, odd))
  var saved = Setup { route: ["intake", into] }
  saved.closes[from] = true
  saved.closes[into] = false
  saved.merge(from, into)
  setup = saved.with_plain_keys()
  expect setup.route == ["intake", plain] and setup.merged_into.is_empty()
  expect setup.closes.keys() == [plain] and setup.closes[plain] == false
}

test "the odd spelling's decisions fill in what she left open of the plain one" {
  var saved = Setup { route: ["intake", plain] }
  saved.closes[odd] = true
  saved.merge("query", odd)
  setup = saved.with_plain_keys()
  expect setup.closes.get(plain) == true and setup.column_of("query") == plain
}

test "whatever a status is called, a key that was saved for it, then or now, finds it" (
  before: Text,
  after: Text,
) {
  name = "x{before}{each(" ", "\u{a0}", " \u{2000}")}{after}"
  rows = [sheet.Row { line: 1, cells: ["1", name, "2026-03-01"] }]
  key = log.read(rows, plain_layout).statuses[0].key
  earlier_key = unicode.name_key(unicode.trim(name).words().map(word => Text(word)).join(" "))
  expect Setup { route: [each(earlier_key, key)] }.with_plain_keys().route == [key]
}

test "two statuses aren't merged because each took in the other's odd spelling" {
  expect decided([:merge(3, 0), :merge(1, 2)], keys).with_plain_keys() == Setup {}
}
