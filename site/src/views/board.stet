// The columns, and the cards that are in them.
import icons { Icon }
import ../log/timestamps
import ../rules/snapshot { Card }
import ../rules/totals
import ../state/drawing
import ../state/focus
import ../state/gestures
import ../state/replay
import ../state/workspace
import ./arrows { Arrows, Legend }
import ./lane { Lane }
import ./route_bar { SampleCard }

// The style sheet makes room for this many cards in a column.
const rows = 7

pub view Board() {
  live study = workspace.current
  live shot = snapshot.at(replay.now, focus.shown, @study.columns.size, rows)
  live times = totals.time_by_column(focus.shown)

  <div id="board" class="board-scroller" on.touchmove={gestures.hold_still(event)}>
    <div class="board" class.drawing={drawing.is_active} style.--columns={@study.columns.size}>
      <Arrows side={:above}/>
      <div class="lanes">
        for number, column in @study.columns key column.key {
          <Lane
            column={column}
            count={@shot.counts[number]}
            hidden={@shot.counts[number] - rows}
            time={@times.get(number) else 0}
          />
        }
        if not drawing.is_active {
          for card in @shot.cards { <CaseCard card={card} now={replay.now}/> }
        } else if drawing.stops.last() is some(column) {
          <SampleCard class="placed" tabindex="-1" style.--column={column}/>
        }
      </div>
      <Arrows side={:below}/>
    </div>
  </div>
  <Legend/>
  <Ghost/>
}

// What's being dragged, beside the pointer.
view Ghost() {
  held = gestures.held else return

  <div
    class="ghost-card"
    class.sample={held is :sample_card}
    style.left="{gestures.pointer.x}px"
    style.top="{gestures.pointer.y}px"
  >
    match held {
      :sample_card => "Sample card"
      :column(number) => "Merge {workspace.current.name(number)} into…"
    }
  </div>
}

view CaseCard(card: Card, now: Int) {
  fn open() {
    replay.stop_at(replay.step)
    focus.show_case(card.id)
  }

  column = workspace.current.columns.get(card.visit.column) else return
  doubt = if card.visit.is_uncertain { ", order uncertain" } else { "" }

  <button
    class="plain case-card"
    aria-label="Case {card.id}, in {column.name}{doubt}"
    on.click={open()}
    class.detour={card.visit.step.is_detour()}
    class.closed={column.closes}
    class.uncertain={card.visit.is_uncertain}
    style.--column={card.visit.column}
    style.--came-from={card.came_from}
    style.--row={card.row}
  >
    <span class="id">{card.id}</span>
    if card.visit.is_uncertain { <b class="doubt">"?"</b> }
    if column.closes {
      <Icon name={icons.check}/>
    } else {
      <small>"{(now - card.visit.from) / timestamps.day} d"</small>
    }
  </button>
}
