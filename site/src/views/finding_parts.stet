// What the tables of findings have in common.
import ../state/focus { Finding }
import ./trail { PathTrail }

// It covers its whole row, and narrows the board to the row's cases.
pub view FocusButton(finding: Finding) {
  fn show() {
    focus.choose(finding)
    Window.scroll_to("stage")
  }

  <button class="plain row-link" aria-current={focus.chosen == finding} on.click={show()}>
    <PathTrail stops={trail.of_finding(finding)}/>
  </button>
}

pub view Bar(part: Int, most: Int, children: view(), ...span) {
  <span class="bar" ...>
    <span class="track"><i style.width="{100.0 * F64(part) / F64(max(most, 1))}%"></i></span>
    <span class="amount">children()</span>
  </span>
}
