// Remembers the fields that were chosen by hand, for as long as the text is the same log.
import ./field_guess { rows_to_guess_from }
import ./sheet { Layout, Row }

// `sample` has the first rows of the log that it was chosen for.
pub type ChosenLayout { layout: Layout, sample: List<List<Text>> }

pub fn ChosenLayout.new(layout: Layout, rows: [Row]) -> ChosenLayout {
  ChosenLayout { layout, sample: rows.first_items(rows_to_guess_from).map(row => row.cells) }
}

// A log that has any of those rows is the same one, mended. This returns none for another log.
pub fn ChosenLayout.layout_for(self, rows: [Row]) -> Layout? {
  if rows.first()?.cells == @sample.first() { return @layout }
  if not rows.first_items(rows_to_guess_from).any(row => @sample.has(row.cells)) { return none }

  // What she said of the old first row mustn't hide the new one.
  Layout { ..@layout, has_header: (try field_guess.layout_of(rows)).has_header }
}
