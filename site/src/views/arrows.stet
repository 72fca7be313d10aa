// The arrows above and below the columns, which thicken as cases travel along them.
import ../rules/flows { Arrow, Flow, Kind }
import ../state/focus
import ../state/replay
import ../state/workspace

// More than this would be a tangle. The tables still count every move.
const most_arrows = 30

live all_flows = flows.of(focus.shown, workspace.current.process)

pub type Side = above | below

// Moves to the right are drawn above the columns, and moves to the left below them.
pub view Arrows(side: Side) {
  live shown =
    @all_flows.first_items(most_arrows).filter(flow => (flow.from < flow.to) == (side == :above))
  live placed = flows.arrows(@shown)
  live busiest = @all_flows.first()?.times.size else 1

  <div
    class="arrows {side.name}"
    style.--levels={@placed.map(arrow => arrow.level + 1).max() else 0}
  >
    for arrow in @placed key (arrow.flow.from, arrow.flow.to) {
      <FlowArrow arrow={arrow} busiest={@busiest}/>
    }
  </div>
}

view FlowArrow(arrow: Arrow, busiest: Int) {
  moves = arrow.flow.moves_by(replay.now)

  if moves == 0 { return }

  uncertain = arrow.flow.uncertain_by(replay.now)
  description = describe(arrow.flow, moves, uncertain)

  <div
    class="arrow {arrow.flow.kind.name}"
    class.uncertain={uncertain == moves}
    role="img"
    aria-label={description}
    data-tip={description}
    tabindex="0"
    style.--left={arrow.left}
    style.--right={arrow.right}
    style.--level={arrow.level}
    style.--weight="{1.0 + 6.0 * (F64(moves) / F64(busiest)).sqrt()}px"
  >
    <span>{moves.with_commas()}</span>
  </div>
}

fn describe(flow: Flow, moves: Int, uncertain: Int) -> Text {
  names = "{workspace.current.name(flow.from)} to {workspace.current.name(flow.to)}"
  doubt = if uncertain > 0 { ", {uncertain.with_commas()} in uncertain order" } else { "" }
  "{names}: {moves.with_noun("move", "moves")}{doubt}"
}

pub view Legend() {
  <ul class="legend" aria-label="What the colors mean">
    for kind in Kind.all { <li class="{kind.name}"><i></i>{kind.label}</li> }
    <li class="exit uncertain"><i></i>"? Same time, so the order is uncertain"</li>
    if @all_flows.size > most_arrows {
      <li>"Only the {most_arrows} busiest of {@all_flows.size} arrows are drawn."</li>
    }
  </ul>
}
