// What the supervisor has decided about a log. It names statuses by their keys and not by their
// positions, so it also fits next month's log. A column's key is that of its main status.
import json { Json }

pub data Setup {
  // The column for each status that doesn't have its own.
  merged_into: Map<Text, Text> = Map(),
  // Whether a column closes a case, where she has overruled the guess or confirmed it.
  closes: Map<Text, Bool> = Map(),
  // This is empty until she has drawn one.
  route: List<Text> = [],
}

pub Setup is Json

pub fn Setup.column_of(self, status: Str) -> Text { @merged_into.get(status) else status }

// Moves all the statuses of one column into another, which takes its place on the route.
pub fn Setup.merge(edit self, from: Str, into: Str) {
  claim every status: Text {
    was = (old self).column_of(status)
    @column_of(status) == if from != into and (was == from or status == from) { into } else { was }
  }

  claim identical(@closes, old @closes)
  claim every stop in old @route {
    @route.has(if stop == from { into } else { stop })
  }

  claim every stop in @route {
    (old @route).has(stop) or (stop == into and (old @route).has(from))
  }

  if from == into { return }
  for _, edit column in @merged_into {
    if column == from { column = into }
  }

  @merged_into[from] = into
  if @route.has(into) {
    @route.retain(stop => stop != from)
  } else if @route.find(from) is some(place) {
    @route[place] = into
  }
}

// Gives a status its own column again.
pub fn Setup.separate(edit self, status: Str) {
  claim every other: Text {
    @column_of(other) == if other == status { other } else { (old self).column_of(other) }
  }

  claim identical(self, Setup { ..old self, merged_into: @merged_into })

  @merged_into.swap_remove(status)
}
