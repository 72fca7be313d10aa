// One column of the board, with the menu that changes it.
import icons { Icon }
import widgets/menus
import ../rules/columns { Column }
import ../state/drawing
import ../state/gestures
import ../state/workspace
import ./route_bar { StopSlot }
import ./words

// `hidden` counts the cases that there's no room to draw.
pub view Lane(column: Column, count: Int, hidden: Int, time: Int) {
  live number = workspace.current.columns.find_where(other => other.key == column.key) else -1
  live route = if drawing.is_active { drawing.stops } else { workspace.current.process.route }
  live stop = @route.find(@number)
  live statuses = column.statuses.map(status => status.name).join(" + ")

  <section
    id="lane-{@number}"
    class="lane"
    class.on-route={@stop is not none}
    class.closing={column.closes}
    class.target={gestures.target == @number and not gestures.is_holding(@number)}
  >
    <header>
      <h3 data-tip={@statuses} on.pointerdown={gestures.press(:column(@number), event)}>
        {column.name}
      </h3>
      <LaneMenu number={@number} column={column}/>
      <p class="role">
        if @stop is some(place) { "Stop {place + 1}" } else { "Off route" }
        if column.closes { " · closes" }
        if column.statuses.size > 1 { " · {column.statuses.size} names" }
      </p>
      <span class="count">{count.with_commas()}</span>
    </header>
    if drawing.is_active {
      <StopSlot number={@number} name={column.name}/>
    } else {
      <p class="more">
        if hidden > 0 { "and {hidden.with_commas()} more" }
      </p>
    }
    <footer>"{words.days(time)} in all"</footer>
  </section>
}

view LaneMenu(number: Int, column: Column) {
  live is_drawn_stop = drawing.stops.has(number)
    or (not workspace.current.is_route_guessed and workspace.current.process.route.has(number))

  // This menu goes with its column, so the focus moves to the line that names it.
  fn ignore() {
    workspace.ignore(column.key)
    Window.focus("ignored")
  }

  <menus.Menu class="ghost icon small" aria-label="Change {column.name}">
    view label() { <Icon name={icons.ellipsis}/> }
    <menus.MenuItem on.click={workspace.set_closes(column.key, not column.closes)}>
      if column.closes { "Count cases here as open" } else { "Count cases here as closed" }
    </menus.MenuItem>
    if not @is_drawn_stop {
      <menus.MenuItem on.click={ignore()}>"Ignore this column"</menus.MenuItem>
    }
    for status in column.statuses {
      if status.key == column.key { continue }
      <menus.MenuItem on.click={workspace.separate(status.key)}>
        "Separate {status.name}"
      </menus.MenuItem>
    }
    for into, other in workspace.current.columns key other.key {
      if into == number { continue }
      <menus.MenuItem on.click={workspace.merge(number, into)}>
        "Merge into {other.name}"
      </menus.MenuItem>
    }
  </menus.Menu>
}
