// Shows the intended route, and lets it be drawn again with a sample card.
import icons { Icon }
import ../state/drawing
import ../state/gestures
import ../state/workspace
import ./trail { Stop, Trail }

pub view RouteBar() {
  live stops = if drawing.is_active { drawing.stops } else { workspace.current.process.route }

  <div
    class="route-bar"
    class.drawing={drawing.is_active}
    on.touchmove={gestures.hold_still(event)}
  >
    <SampleCard on.click={drawing.begin()}/>
    <p class="route" role="status">
      <b>"Intended route "</b>
      <Trail stops={@stops.map(column => Stop { column, tone: :route })}/>
      <small>" {advice()}"</small>
    </p>
    if drawing.is_active {
      <div class="row">
        <button
          class="ghost small"
          disabled={@stops.is_empty()}
          on.click={drawing.remove_last_stop()}
        >
          "Take back a stop"
        </button>
        <button class="ghost small" on.click={drawing.cancel()}>"Cancel"</button>
        <button class="primary small" disabled={not drawing.can_finish} on.click={drawing.finish()}>
          "Use this route"
        </button>
      </div>
    }
  </div>
}

fn advice() -> Str {
  if drawing.is_active {
    if drawing.stops.is_empty() {
      return "Drop the card on the first column, or rest it there and carry on."
    }

    "Take the card to the next column, or finish."
  } else if workspace.current.is_route_guessed {
    "This is a guess. Drag the sample card from column to column to define yours."
  } else {
    "Drag the sample card to draw it again."
  }
}

pub view SampleCard(...button) {
  <button class="sample-card" on.pointerdown={gestures.press(:sample_card, event)} ...>
    <Icon name={icons.grip_vertical}/>"Sample card"
  </button>
}

// What a column holds while the route is drawn. Its button is for those who can't drag.
pub view StopSlot(number: Int, name: Str) {
  <div class="stop-slot">
    if drawing.stops.find(number) is some(place) {
      <span class="stop-number">{place + 1}</span>
    } else {
      <button
        class="small"
        aria-label="Add {name} as stop {drawing.stops.size + 1}"
        on.click={drawing.add_stop(number)}
      >
        "Add as stop {drawing.stops.size + 1}"
      </button>
    }
  </div>
}
