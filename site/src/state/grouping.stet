// The field by which the cases are compared.
import ./workspace

var picked = 0

// Another tab can open a log with fewer fields.
pub live compared = if @picked < workspace.fields.size { @picked } else { 0 }

task clear_for_another_board {
  restart on workspace.source

  @picked = 0
}

pub fn compare_by(field: Int) { @picked = field }
