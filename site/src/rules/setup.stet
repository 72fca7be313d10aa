// What the supervisor has decided about a log. It names statuses by their keys and not by their
// positions, so it also fits next month's log. A column's key is that of its main status.
import json { Json }

pub data Setup {
  // The column for each status that doesn't have its own.
  merged_into: Map<Text, Text> = Map(),
  // Whether a column closes a case, where she has overruled the guess or confirmed it.
  closes: Map<Text, Bool> = Map(),
  // This is empty until she has drawn one.
  route: List<Text> = [],
}

pub Setup is Json

pub fn Setup.column_of(self, status: Str) -> Text { @merged_into.get(status) else status }

// Moves all the statuses of one column into another, which takes its place on the route.
pub fn Setup.merge(edit self, from: Str, into: Str) {
  if from == into { return }
  for _, edit column in @merged_into {
    if column == from { column = into }
  }

  @merged_into[from] = into
  if @route.has(into) {
    @route.retain(stop => stop != from)
  } else if @route.find(from) is some(place) {
    @route[place] = into
  }
}

// Gives a status its own column again.
pub fn Setup.separate(edit self, status: Str) { @merged_into.swap_remove(status) }
