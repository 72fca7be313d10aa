// Dragging on the board. The sample card draws the route, and a column's heading merges it into the
// column that it's dropped on.
import page
import extra/sortable/dragging
import ./drawing
import ./workspace

// The card passes over other columns on its way, so only one that it rests on becomes a stop.
const rest_time = 700ms

pub type Held = sample_card | column(Int)

pub var held: Held? = none

// The column that's under the pointer while something is held.
pub var target: Int? = none

live drag =
  dragging.drag<Held>(on.lift: lift(value), on.follow: aim(), on.drop: drop(), on.cancel: let_go())

pub live pointer = @drag.pointer

pub fn press(thing: Held, event: PointerEvent) { @drag.begin(thing, event.handle) }

pub fn is_holding(column: Int) -> Bool { @held is some(:column(number)) and number == column }

// Keeps a finger that's dragging from scrolling the page too.
pub fn hold_still(event: BasicEvent) {
  if @held is not none { event.prevent_default() }
}

task stop_where_it_rests {
  run while @held is some(:sample_card)
  restart on @target

  column = @target else return
  await sleep(rest_time)
  drawing.add_stop(column)
}

task give_up_at_escape {
  run while @held is not none

  await Window.wait_for_key("Escape")
  @drag.stop()
  let_go()
}

fn lift(thing: Held) {
  @held = thing
  if thing is :sample_card { drawing.begin() }
}

fn aim() { @target = column_under_pointer() }

// A column that's scrolled out of sight still has a box, so the board's own is tested first.
fn column_under_pointer() -> Int? {
  if not is_over("#board") { return none }
  for number in 0..workspace.current.columns.size {
    if is_over("#lane-{number}") { return number }
  }

  none
}

fn is_over(selector: Str) -> Bool {
  box = page.rect(selector) else return false
  0.0 <= @pointer.x - box.x <= box.width and 0.0 <= @pointer.y - box.y <= box.height
}

fn drop() {
  aim()
  match (@held, @target) {
    (some(:sample_card), some(column)) => drawing.add_stop(column)
    (some(:column(from)), some(into)) => workspace.merge(from, into)
    else => {}
  }

  let_go()
}

fn let_go() { (@held, @target) = (none, none) }
