// The official process, against which every case is measured. Columns are known by their numbers.

// `route` is the columns that a case is meant to pass through, in order. A case is closed while it
// sits in one of the `closing` columns.
pub data Process { route: List<Int>, closing: List<Int> }

// What it means for a case to enter a column.
pub type Step =
  // It got further along the route than before, and jumped over this many stops.
  | onward(skipped: Int)
  // It came to a stop on the route that it had already reached or passed.
  | back
  // It went to a column that isn't on the route.
  | aside
  // It was closed for good in a column that isn't on the route, as when it's withdrawn.
  | exit

pub fn Step.is_detour(self) -> Bool { self is :back | :aside }

pub fn Process.closes(self, column: Int) -> Bool { @closing.has(column) }

// The column's place on the route. Others rank before the route, or after it if they close a case.
pub fn Process.rank(self, column: Int) -> Int {
  @route.find(column) else if @closes(column) { @route.size } else { -1 }
}

// `passed` counts the route's stops that are behind the case, and this brings it up to date.
pub fn Process.step_to(self, column: Int, edit passed: Int) -> Step {
  stop = @route.find(column) else return :aside
  if stop < passed { return :back }
  skipped = stop - passed
  passed = stop + 1
  :onward(skipped)
}
