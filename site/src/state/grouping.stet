// The field by which the cases are compared, and the groups that the page is narrowed to.
import ../log/case_fields { Value }
import ../rules/groups { Choices }
import ../rules/journey { Journey }
import ./workspace

var picked = 0
pub var choices: Choices = Map()

// Another tab can open a log with fewer fields.
pub live compared = if @picked < workspace.fields.size { @picked } else { 0 }

// The cases within the choices. Until there's one, the fields needn't be read.
pub live journeys: List<Journey> = if @choices.is_empty() {
  workspace.current.journeys
} else {
  groups.narrow(workspace.current, workspace.fields, @choices)
}

task clear_for_another_board {
  restart on workspace.source, workspace.boards_opened

  @picked = 0
  @choices.clear()
}

pub fn compare_by(field: Int) { @picked = field }

pub fn choose(value: Value) { @choices = groups.choosing(@choices, @compared, value) }

pub fn remove(field: Int) { @choices = groups.without(@choices, field) }
