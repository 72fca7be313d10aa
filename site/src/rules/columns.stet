// Infers the board's columns from a log: which there are, their order, and which close a case.
import ../log/log { Case, Status }
import ../log/spelling { bare_words }
import ./ignoring { Counted }
import ./setup { Setup, column_name }

const closing_words = [
  "closed", "resolved", "decision", "decided", "withdrawn", "dismissed", "rejected", "upheld",
  "settled", "completed", "done", "canceled", "cancelled", "archived",
]

// These turn a closing word around, as in "Awaiting decision" or "Not resolved".
const waiting_words = [
  "awaiting", "waiting", "pending", "draft", "not", "no", "un", "pre", "for", "to", "be", "due",
  "ready", "review", "proposed", "partly", "partially", "appealed", "reopened",
]

// `is_guessed` is true until the supervisor has said whether the column closes a case.
pub data Column {
  key key: Text,
  name: Text,
  statuses: List<Status>,
  closes: Bool,
  is_guessed: Bool,
}

// How the cases use one column. `depth` adds up how many columns each of them had seen before it.
data Use { cases: Int = 0, endings: Int = 0, depth: Int = 0 }

pub spec fn is_as_decided(column: Column, counted: Counted, setup: Setup) -> Bool {
  (every status in column.statuses { counted.statuses.has(status) })
    and (every status in counted.statuses {
      column.statuses.has(status) == (setup.column_of(status.key) == column.key)
    })
    and column.name
      == (counted.statuses.first_where(it => it.key == column.key)?.name else column.key)
    and column.is_guessed == not setup.closes.has(column.key)
    and (column.is_guessed or setup.closes.get(column.key) == column.closes)
}

// The columns are in the order in which cases tend to reach them, with the closing ones last.
pub fn infer(counted: Counted, setup: Setup) -> List<Column> {
  // Each merged column has just the statuses that were merged into it, the name of the one that
  // they were merged into, and her word on closing.
  claim every column in result { is_as_decided(column, counted, setup) }
  claim every column in result {
    any status in counted.statuses { setup.column_of(status.key) == column.key }
  }

  claim every j in 0..result.size {
    every i in 0..j { result[i].key != result[j].key }
  }

  keys = counted.statuses.map(status => setup.column_of(status.key))
  var uses = Map<Text, Use>()
  for case in counted.cases {
    invariant every key, _ in uses { keys.has(key) }

    count_uses(edit uses, case, keys)
  }

  columns = uses.map((key, use) => {
    statuses = counted.statuses
      .filter(status => setup.column_of(status.key) == key)
      .sorted_by(status => status.key != key)
    name = column_name(key, counted.statuses)
    closes = setup.closes.get(key) else (sounds_closing(name) and use.endings * 2 > use.cases)
    Column { key, name, statuses, closes, is_guessed: not setup.closes.has(key) }
  })

  // Where the times can't tell two columns apart, the order of the rows is the only hint.
  inferred = columns.sorted_by(column => {
    use = uses[column.key]
    (column.closes, use.depth * 1000 / use.cases, keys.find(column.key) else 0)
  })

  along_route(inferred, setup.route)
}

// The route's columns trade places, so that a drawn route reads from left to right.
fn along_route(columns: [Column], route: [Text]) -> List<Column> {
  claim is_permutation(result, columns)

  var stops = columns.filter(column => route.has(column.key))
  stops.sort_by(column => -(route.find(column.key) else 0))
  var placed = List<Column>()
  for i, column in columns {
    invariant is_permutation(
      placed + stops + columns[i..].filter(it => not route.has(it.key)),
      columns,
    )

    placed.push(if route.has(column.key) { stops.pop() else column } else { column })
  }

  placed
}

fn count_uses(edit uses: Map<Text, Use>, case: Case, keys: [Text]) {
  claim every key, _ in uses { (old uses).has(key) or keys.has(key) }

  var arrivals = Map<Text, Int>(), last_seen = Map<Text, Int>(), end = 0
  for entry in case.rough_entries() {
    invariant every key, _ in arrivals { keys.has(key) }

    _ = arrivals.get_or_insert(keys[entry.status], entry.at)
    last_seen[keys[entry.status]] = entry.at
    end = entry.at
  }

  for key, arrival in arrivals {
    invariant every used, _ in uses { (old uses).has(used) or keys.has(used) }

    edit use = uses.get_or_insert(key, Use {})
    use.cases += 1
    use.depth += arrivals.count((_, other) => other < arrival)
    if last_seen[key] == end { use.endings += 1 }
  }
}

// That cases stop in a column isn't enough to call it closing, since open cases pile up too.
fn sounds_closing(name: Str) -> Bool {
  words = bare_words(name)

  // What follows "Closed" is the reason, as in "Closed - no response".
  if words.first() == "closed" { return true }

  // A waiting word counts among any marks, but "Resolved?" isn't plain enough to close a case.
  words_of(name).any(word => closing_words.has(word))
    and not words.any(word => waiting_words.has(word))
}

// Whether the name is "Closed" and then a reason, which sets it apart from any other ending.
pub fn is_closed_with_reason(name: Str) -> Bool { bare_words(name) is ["closed", _, ..] }

pub fn words_of(name: Str) -> List<Text> {
  name.lower_ascii().split_in(ascii_set(" -_/:,.()")).map(word => Text(word))
}
