// The tabs below the board, which say where the days go.
import widgets/tabs
import ../state/focus
import ./case_table { CaseTable }
import ./compare_table { CompareTable }
import ./cost_table { CostTable }
import ./path_table { PathTable }
import ./trail { PathTrail }

table Tab  | label: Str          | about: Str {
  detours  | "Detours"           | "A detour lasts from leaving the route until the case gets further along it than before. Its days are those spent at the steps in orange."
  handoffs | "Repeated handoffs" | "The wait after a case makes the same move for a second time or more. These days overlap the detours'. Moves in uncertain order are left out."
  paths    | "Paths"             | "Every case is in exactly one of these groups. A shortcut jumps over a stop on the route."
  cases    | "Cases"             | "An open case is counted up to the last time in the log."
  compare  | "Compare"           | "Click a group to narrow the page to it. Kept is the share of its closed cases that kept to the route, and Median is their days to close."
}

var selected = Tab.detours

pub view Findings() {
  <section id="findings" class="findings">
    <h2>"Where the days go"</h2>
    <tabs.Tabs
      id="finding-tabs"
      aria-label="Findings"
      items={Tab.all}
      selected={@selected}
      on.select={@selected = value}
    >
      view label(tab) { {tab.label} }
    </tabs.Tabs>
    <tabs.Panel id="finding-tabs">
      <p class="explanation">{@selected.about}</p>
      if @selected is :cases { <FocusBar can_list={false}/> }
      match @selected {
        :cases => <CaseTable/>
        :compare => <CompareTable/>
        :paths => <PathTable/>
        :detours => <CostTable
          costs={focus.detours}
          label="Detours"
          heading="Detour"
          empty="No case took a detour."
        />
        :handoffs => <CostTable
          costs={focus.handoffs}
          label="Repeated handoffs"
          heading="Handoff"
          empty="No case made the same handoff twice."
        />
      }
    </tabs.Panel>
  </section>
}

fn list_cases() {
  @selected = :cases
  Window.scroll_to("findings")
}

// Says what the board is narrowed to.
pub view FocusBar(can_list: Bool = true) {
  finding = focus.chosen else return

  <div class="focus-bar" role="status">
    <p>
      "Showing only the {focus.shown.size.with_noun("case", "cases")} with "
      <PathTrail stops={trail.of_finding(finding)}/>
    </p>
    if can_list {
      <button class="small" on.click={list_cases()}>"List them"</button>
    }
    <button class="small" on.click={focus.clear()}>"Show all cases"</button>
  </div>
}
