// The route that's being drawn. Nothing is measured against it until it's finished.
import ./workspace

// This holds the columns' keys, since their numbers change if she merges some meanwhile.
var draft: List<Text>? = none

pub live is_active = @draft is not none

pub live stops = (@draft else []).filter_map(
  key => workspace.current.columns.find_where(column => column.key == key)
)

pub live can_finish = @stops.size >= 2

task cancel_for_another_log {
  restart on workspace.source

  cancel()
}

pub fn begin() {
  if @draft is none { @draft = [] }
}

// A route passes each column once, so one that it already has is ignored.
pub fn add_stop(column: Int) {
  if @is_active and not @stops.has(column) { @draft = keys_of(@stops + [column]) }
}

pub fn remove_last_stop() {
  if not @stops.is_empty() { @draft = keys_of(@stops[..@stops.size - 1]) }
}

pub fn finish() {
  if not @can_finish { return }
  workspace.set_route(keys_of(@stops))
  cancel()
}

pub fn cancel() { @draft = none }

fn keys_of(numbers: [Int]) -> List<Text> {
  numbers.map(number => workspace.current.columns[number].key)
}
