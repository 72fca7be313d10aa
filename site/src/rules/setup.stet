// What the supervisor has decided about a log. It names statuses by their keys and not by their
// positions, so it also fits next month's log. A column's key is that of its main status.
import json { Json }
import ../log/log { Status }
import ../log/spelling

pub data Setup {
  // The column for each status that doesn't have its own.
  merged_into: Map<Text, Text> = Map(),
  // Whether a column closes a case, where she has overruled the guess or confirmed it.
  closes: Map<Text, Bool> = Map(),
  // This is empty until she has drawn one.
  route: List<Text> = [],
  // The columns whose rows don't move a case.
  ignored: List<Text> = [],
}

pub Setup is Json

pub fn Setup.column_of(self, status: Str) -> Text { @merged_into.get(status) else status }

// A column goes by its main status's name. A merge that was kept from another log may be into a
// status of which only the key is left.
pub fn column_name(column: Str, statuses: [Status]) -> Text {
  statuses.first_where(status => status.key == column)?.name else column
}

// Moves all the statuses of one column into another, which takes its place on the route.
pub fn Setup.merge(edit self, from: Str, into: Str) {
  claim every status: Text {
    was = (old self).column_of(status)
    @column_of(status) == if from != into and (was == from or status == from) { into } else { was }
  }

  claim identical(@closes, old @closes) and @ignored == old @ignored
  claim every stop in old @route {
    @route.has(if stop == from { into } else { stop })
  }

  claim every stop in @route {
    (old @route).has(stop) or (stop == into and (old @route).has(from))
  }

  if from == into { return }
  for _, edit column in @merged_into {
    if column == from { column = into }
  }

  @merged_into[from] = into
  if @route.has(into) {
    @route.retain(stop => stop != from)
  } else if @route.find(from) is some(place) {
    @route[place] = into
  }
}

// Gives a status its own column again.
pub fn Setup.separate(edit self, status: Str) {
  claim every other: Text {
    @column_of(other) == if other == status { other } else { (old self).column_of(other) }
  }

  claim identical(self, Setup { ..old self, merged_into: @merged_into })

  @merged_into.swap_remove(status)
}

pub fn Setup.ignores(self, status: Str) -> Bool { @ignored.has(@column_of(status)) }

pub fn Setup.ignore(edit self, column: Str) {
  // It covers every status that's merged into the column, and no other.
  claim every status: Text {
    @ignores(status) == ((old self).ignores(status) or @column_of(status) == column)
  }

  claim identical(self, Setup { ..old self, ignored: @ignored })

  if not @ignored.has(column) { @ignored.push(column) }
}

pub fn Setup.count_again(edit self, column: Str) {
  claim every status: Text {
    @ignores(status) == ((old self).ignores(status) and @column_of(status) != column)
  }

  claim identical(self, Setup { ..old self, ignored: @ignored })

  @ignored.retain(key => key != column)
}

// A key that was saved earlier may have an odd kind of space, which no status's key has now. This
// moves each decision about it to the plain spelling, unless that has one of its own.
pub fn Setup.with_plain_keys(self) -> Setup {
  var setup = copy self
  var decided = Set.of(@keys())
  for key in Set.of(@keys()) {
    plain = spelling.evenly_spaced(key)
    if key == plain { continue }
    setup.respell(key, plain, decided.has(plain))
    decided.add(plain)
  }

  setup
}

// Every key that's in some decision.
fn Setup.keys(self) -> List<Text> {
  @route + @closes.keys() + @merged_into.values() + @merged_into.keys()
}

fn Setup.respell(edit self, odd: Str, plain: Str, is_plain_decided: Bool) {
  column = @column_of(odd)
  answer = @closes.swap_remove(odd)
  @separate(odd)
  if column != odd {
    // To follow the odd spelling into another column would undo what she decided of the plain one.
    if is_plain_decided { return }
    @merge(plain, column)
  } else {
    // If she merged the plain spelling into the odd one, both already went by the odd one's answer.
    if @column_of(plain) == odd {
      @separate(plain)
      @closes.swap_remove(plain)
    }

    @merge(odd, @column_of(plain))
    @separate(odd)
  }

  if answer is some(closes) { _ = @closes.get_or_insert(plain, closes) }
}
