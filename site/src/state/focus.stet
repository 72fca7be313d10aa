// The findings, the one that the board is narrowed to, and the case that is being looked at.
import ../rules/costs { Pattern }
import ../rules/journey { Journey }
import ../rules/paths
import ./grouping
import ./workspace

pub live detours = costs.ranked_detours(grouping.journeys)
pub live handoffs = costs.ranked_handoffs(grouping.journeys)
pub live path_groups = paths.group(grouping.journeys)

pub type Finding = pattern(Pattern) | path(List<Int>)

pub var chosen: Finding? = none
pub var open_case: Text? = none

// The cases that the board shows.
pub live shown: List<Journey> = if @chosen is some(finding) {
  cases_of(finding).map(case => grouping.journeys[case])
} else {
  grouping.journeys
}

// A finding names columns by their numbers, which mean something else after any change. Other
// choices may have none of its cases.
task clear_when_outdated {
  restart on workspace.decisions, workspace.source, grouping.choices

  clear()
}

pub fn choose(finding: Finding) { @chosen = finding }

pub fn clear() { @chosen = none }

pub fn show_case(id: Str) { @open_case = id }

pub fn close_case() { @open_case = none }

pub fn cases_of(finding: Finding) -> List<Int> {
  match finding {
    :path(path) => @path_groups.first_where(group => group.path == path)?.cases else []
    :pattern(pattern) => {
      among = if pattern.kind is :handoff { @handoffs } else { @detours }
      among.first_where(cost => cost.pattern == pattern)?.cases else []
    }
  }
}
