// The columns, and the cards that are in them.
import icons { Icon }
import ../log/timestamps
import ../rules/snapshot { Card }
import ../rules/totals
import ../state/replay
import ../state/workspace
import ./arrows { Arrows, Legend }
import ./words

// The style sheet makes room for this many cards in a column.
const rows = 7

pub view Board() {
  live study = workspace.current
  live shot = snapshot.at(replay.now, @study.journeys, @study.columns.size, rows)
  live times = totals.time_by_column(@study.journeys)

  <div class="board-scroller">
    <div class="board" style.--columns={@study.columns.size}>
      <Arrows side={:above}/>
      <div class="lanes">
        for number, column in @study.columns key column.key {
          <Lane number={number} count={@shot.counts[number]} time={@times.get(number) else 0}/>
        }
        for card in @shot.cards { <CaseCard card={card} now={replay.now}/> }
      </div>
      <Arrows side={:below}/>
    </div>
  </div>
  <Legend/>
}

view Lane(number: Int, count: Int, time: Int) {
  column = workspace.current.columns.get(number) else return
  stop = workspace.current.process.route.find(number)

  <section class="lane" class.on-route={stop is not none} class.closing={column.closes}>
    <header>
      <h3>{column.name}</h3>
      <p class="role">
        if stop is some(place) { "Stop {place + 1}" } else { "Off the route" }
        if column.closes { " · closes" }
      </p>
      <span class="count">{count.with_commas()}</span>
    </header>
    <p class="more">
      if count > rows { "and {(count - rows).with_commas()} more" }
    </p>
    <footer>"{words.days(time)} in all"</footer>
  </section>
}

view CaseCard(card: Card, now: Int) {
  column = workspace.current.columns.get(card.visit.column) else return

  <div
    class="case-card"
    class.detour={card.visit.step.is_detour()}
    class.closed={column.closes}
    class.uncertain={card.visit.is_uncertain}
    style.--column={card.visit.column}
    style.--came-from={card.came_from}
    style.--row={card.row}
  >
    <span class="id">{card.id}</span>
    if card.visit.is_uncertain { <b class="doubt">"?"</b> }
    if column.closes {
      <Icon name={icons.check}/>
    } else {
      <small>"{(now - card.visit.from) / timestamps.day} d"</small>
    }
  </div>
}
