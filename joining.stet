// How a new controller joins a running cell. Its table is empty, and so adds nothing to the sums.

part of fusion

// Starts protecting a new controller's table, which has to be unused, and the last of a cell that's
// one larger. Either answer means that the backup takes the newcomer's updates.
pub fn Backup.admit(edit self, newcomer: Table<K, n>) -> Delivery fails RecoveryRefused {
  controller = newcomer.controller
  is_last = controller == newcomer.controller_count - 1
  if not newcomer.is_unused() or not is_last or controller > @indexes.size { fail :not_one_cell }

  if @indexes.get(controller) is some(index) {
    if index.history.nonce != newcomer.history.nonce { fail :disagreement(controller) }
    return :repeated
  }

  @indexes.push(KeyIndex { history: newcomer.history, keys: [] })
  :applied
}

// Damaged bytes may decode to a table that has entries, though its history has no changes.
fn Table.is_unused(self) -> Bool {
  @history == History { nonce: @history.nonce, digest: 0 } and @entries.is_empty()
}

// Tells the table its cell's new size, once both backups have admitted a newcomer. That makes no
// update, and a size that's no larger than its own changes nothing.
pub fn Table.grow_cell_to(edit self, controller_count: ControllerCount) {
  @controller_count = max(@controller_count, controller_count)
}
