// How a table is told its cell's size: after a join, or to correct a wrong one.

part of fusion

// Tells the table its cell's new size, once both backups have admitted a newcomer. That makes no
// update, and a size that's no larger than its own changes nothing.
pub fn Table.grow_cell_to(edit self, controller_count: ControllerCount) {
  claim @controller_count == max(old @controller_count, controller_count)
  claim @controller == old @controller
  claim identical(@entries, old @entries) and identical(@history, old @history)

  @controller_count = max(@controller_count, controller_count)
}

// A cell of this size wouldn't have the table's own controller.
pub data CellTooSmall { controller: Controller, controller_count: ControllerCount }

CellTooSmall is Shown {
  fn text(self) -> Text {
    "a cell of {@controller_count} has no controller {@controller}"
  }
}

// Puts right a size that the table was wrongly given, which `grow_cell_to` can't lower. That makes
// no update. README.md says when to take the size from a backup's `controller_count`.
pub fn Table.correct_cell_size(edit self, controller_count: ControllerCount) fails CellTooSmall {
  claim succeeds == (old @controller < controller_count)
  claim if succeeds { @controller_count == controller_count } else { identical(self, old self) }
  claim @controller == old @controller
  claim identical(@entries, old @entries) and identical(@history, old @history)

  if controller_count <= @controller {
    fail CellTooSmall { controller: @controller, controller_count }
  }

  @controller_count = controller_count
}
