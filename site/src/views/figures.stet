// The headline figures, for the cases within her choices of groups.
import ../log/timestamps { day }
import ../rules/totals
import ../state/grouping
import ../state/workspace
import ./words

pub view Figures() {
  live sums = totals.of(grouping.journeys, workspace.current.process)
  live quick = totals.quick_count(grouping.journeys, workspace.quick_days * day)

  <dl class="figures">
    <Figure name="Kept to the route" number={words.kept(@sums) else "–"} class="route">
      "{@sums.on_route.with_commas()} of {@sums.closed().with_noun("closed case", "closed cases")}"
    </Figure>
    <Figure name="Days on detours" number={words.day_number(@sums.detour_time)} class="detour">
      "{words.percent(@sums.detour_time, @sums.time)} of {words.days(@sums.time)} · "
      <button class="link" on.click={Window.scroll_to("findings")}>"see where"</button>
    </Figure>
    <Figure name="Resolved quickly" number={@quick.with_commas()}>
      "closed within "
      <input
        inputmode="numeric"
        aria-label="Days that count as quick"
        value={workspace.quick_days}
        on.change={workspace.set_quick_days(value)}
      />
      " days"
    </Figure>
    <Figure
      name="Median days to close"
      number={if @sums.median_to_close is some(time) { words.day_number(time) } else { "–" }}
    >
      "leaving out {@sums.open.with_noun("open case", "open cases")}"
    </Figure>
    <Figure name="Uncertain order" number={@sums.uncertain.with_commas()}>
      if @sums.uncertain == 1 { "case has tied times" } else { "cases have tied times" }
    </Figure>
  </dl>
}

view Figure(name: Str, number: Str, children: view(), ...div) {
  <div ...>
    <dt>{name}</dt>
    <dd class="figure">{number}</dd>
    <dd class="detail">children()</dd>
  </div>
}
