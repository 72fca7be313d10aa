import ./example_logs { log_of, plain_layout }

fn fields_in(text: Str, chosen: Layout = plain_layout) -> List<Field> {
  rows = sheet.split(text)
  others(log.read(rows, chosen), rows, chosen)
}

// The value of a case whose rows each have a time in March and a carrier.
fn value_of(rows: [(Str, Str)]) -> Value {
  fields_in(rows.map(((at, carrier)) => "A,x,2026-03-{at},{carrier}\n").join(""))[0].values[0]
}

test "each field that the board doesn't use goes by its header, or else by its number" {
  text = "Carrier,Case,,Status,Date,Clock\nVela,A,x,Intake,2026-03-01,09:00,more"
  chosen = Layout { case: 1, status: 3, time: 4, clock: 5, has_header: true }
  expect fields_in(text, chosen).map(field => field.name) == ["Carrier", "Field 3", "Field 7"]
  expect fields_in(text, Layout { ..chosen, has_header: false, clock: none }).map(it => it.name)
    == ["Field 1", "Field 3", "Field 6", "Field 7"]
  expect fields_in("A,Intake,2026-03-01").is_empty()
}

test "a case's value is from its latest row that's read and isn't blank there" {
  expect value_of([("03", "Vela"), ("01", "Northline"), ("05", " \u{a0}"), ("99", "Orrin")])
    == :given("Vela")
  expect value_of([("01", ""), ("99", "Orrin")]) == :not_given
}

test "a date alone is its day's start in the case's offset, and at equal times the later line wins" {
  expect value_of([("02 00:01", "Vela"), ("02", "Northline")]) == :given("Vela")
  expect value_of([("02 08:00+11:00", "Vela"), ("02", "Northline")]) == :given("Vela")
  expect value_of([("02", "Northline"), ("01 23:00-05:00", "Vela")]) == :given("Northline")
  expect value_of([("02 00:00", "Vela"), ("02", "Northline")]) == :given("Northline")
  expect value_of([("02", "Northline"), ("02 00:00", "Vela")]) == :given("Vela")
}

// Each line has the spellings of one value.
const spellings = [["", " ", "\u{200b}"], ["Vela", "VELA", " vela"], ["É b", "é  B", "é\u{a0}b"]]

type Small = Int where 0 <= it <= 2

// A date of 0 can't be read.
data Drawn { case: Small, date: Small, value: Small, spelling: Small }

test "values agree with a plain model, whatever their spellings and the rows' order" (
  drawn: List<Drawn>,
) {
  rows = drawn + [Drawn { case: 0, date: 1, value: 0, spelling: 0 }]
  text = rows.map(it => "{it.case},x,2026-03-0{it.date},{spellings[it.value][it.spelling]}\n")
  field = fields_in(text.join(""))[0]

  readable = rows.filter(row => row.date > 0)
  for place, own in readable.group_by(row => row.case).values() {
    given = own.filter(row => row.value > 0).sorted_by(row => row.date)
    first = readable.first_where(row => row.value == given.last()?.value)
    expect field.values[place] == match first {
      some(row) => :given(spellings[row.value][row.spelling].replace("\u{a0}", " ").trim())
      none => :not_given
    }

    expect field.mixed.has(place) == (Set.of(given.map(row => row.value)).size > 1)
  }
}

test "a log's own “Not given” isn't taken for a blank" {
  values = fields_in("A,x,2026-03-01,\nB,x,2026-03-01,Not given")[0].values
  expect values.map(value => value.name()) == ["Not given", "“Not given”"]
}

// The month of a case with rows at these times.
fn month_for(times: [Str]) -> Text {
  month_opened(log_of(times.map(at => "A,x,{at}\n").join(""))).values[0].name()
}

test "a case was opened in the month of its first event, in the offset of its dates alone" {
  expect month_for(["2026-03-02", "2026-02-27", "2026-01-99"]) == "February 2026"
  expect month_for(["2026-04-01 08:00+11:00"]) == "April 2026"
  expect month_for(["2026-12-31 21:00-05:00"]) == "December 2026"
  expect month_for(["2026-04-01", "2026-04-09 08:00+11:00"]) == "April 2026"
  expect month_for(["2026-03-31 22:00", "2026-04-09 08:00+11:00"]) == "April 2026"
  expect month_for(["0000-01-01 01:00", "2026-04-09 08:00-05:00"]) == "December -1"
}

test "any date is in its own month" (date: time.Date) {
  expect month_for(["{date}"]) == "{time.month_names[date.month - 1]} {date.year}"
}
