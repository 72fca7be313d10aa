// A small process and a short way to write its cases, for the tests of the rules.
import ./journey { Journey }
import ./process { Process }
import ./study { Study }
import ./ties { Event }

pub const intake = 0
pub const carrier = 1
pub const decision = 2
pub const needs_info = 3
pub const withdrawn = 4
pub const legal = 5
pub const official = Process { route: [intake, carrier, decision], closing: [decision, withdrawn] }
pub const log_end = 100

pub type Day = Int where 0 <= it <= 3
pub type Column = Int where 0 <= it <= 5

// Each event is a time and a column.
pub fn traced(events: [(Int, Int)], has_skipped_rows: Bool = false) -> Journey {
  all = events.map(((at, column)) => Event { at, column })
  journey.trace("case", all, has_skipped_rows, official, log_end)
}

// A case of any shape, from generated events.
pub fn drawn_case(first: Column, rest: [(Day, Column)]) -> Journey {
  traced(rest.map(((at, column)) => (Int(at), Int(column))) + [(0, Int(first))])
}

// The names of these columns, as in "Intake>Carrier".
pub fn names(found: Study, columns: [Int]) -> Text {
  columns.map(column => found.name(column)).join(">")
}
