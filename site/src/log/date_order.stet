// Guesses whether a log's dates, such as 03/04/2026, have the day or the month first.
import ./sheet { Layout, Row }
import ./timestamps { DateOrder }

// How much the order of day and month matters. It's `likely` if one order reads more rows.
pub type Evidence = irrelevant | likely | unclear

pub fn evidence(rows: [Row], layout: Layout) -> Evidence {
  (day_first, month_first) = (times(rows, layout, :day_first), times(rows, layout, :month_first))
  if day_first == month_first { return :irrelevant }
  if day_first.size == month_first.size { :unclear } else { :likely }
}

// Dates that are read the wrong way round either fail, or scatter a few days over many months.
pub fn likelier(rows: [Row], layout: Layout) -> DateOrder {
  DateOrder.all.min_by(order => {
    found = times(rows, layout, order)
    (-found.size, Int(found.max() else 0) - (found.min() else 0))
  }) else :day_first
}

fn times(rows: [Row], layout: Layout, order: DateOrder) -> List<Int> {
  rows.filter_map(row => timestamps.parse(layout.time_text(row), order)?.at)
}
