// README.md's rule, from "Putting a part into use". Each function here that's offered a part
// returns whether it went into use.
import fusion { Backup, History, Table, Update }
import ./network { first }
import ./running_cell { RunningCell }

pub fn use_table(edit cell: RunningCell, take offered: Table<Int, 3>) -> Bool {
  controller = offered.controller
  if cell.chain.any(backup => backup.history(controller) != offered.history) { return false }
  edit machine = cell.controllers[controller]
  if machine.live is some(live) and live.history != offered.history { return false }

  cell.checker.expect_current_table(offered)
  offered.grow_cell_to(cell.admitted_count)
  machine.live = offered
  machine.save()
  true
}

pub fn use_backup(edit cell: RunningCell, take offered: Backup<Int, 3>) -> Bool {
  // One from before a join has no history for the newcomer.
  if offered.controller_count() != cell.controllers.size { return false }

  if cell.chain.is_empty() { return start_chain(edit cell, offered) }
  if not catch_up(edit offered, cell.first_machine.kept) { return false }
  match cell.chain.find_where(backup => backup.parity == offered.parity) {
    none => extend_chain(edit cell, offered)
    some(place) => replace_backup(edit cell, place, offered)
  }
}

// With no backup in use, the controllers send their own updates and histories.
fn start_chain(edit cell: RunningCell, take offered: Backup<Int, 3>) -> Bool {
  kept = cell.kept_for(first)
  if not catch_up(edit offered, kept) { return false }
  if histories(offered) != cell.live_tables().map(each => each.history) { return false }

  cell.checker.expect_current_backup(offered)
  cell.chain.push(offered)
  for update in kept { cell.first_machine.keep(update) }
  true
}

fn extend_chain(edit cell: RunningCell, offered: Backup<Int, 3>) -> Bool {
  if histories(offered) != histories(cell.chain[first]) { return false }

  cell.checker.expect_current_backup(offered)
  cell.chain.push(offered)
  true
}

fn replace_backup(edit cell: RunningCell, place: Int, offered: Backup<Int, 3>) -> Bool {
  if not cell.chain.all(backup => adds_only_rebuilds(offered, backup)) { return false }

  cell.checker.expect_current_backup(offered)
  cell.chain[place] = offered
  true
}

// Their histories are equal, except that `newer` may have more at the end of a `rebuilt_at`.
fn adds_only_rebuilds(newer: Backup<Int, 3>, older: Backup<Int, 3>) -> Bool {
  wanted = histories(newer)
  var held = histories(older)
  if held.size != wanted.size { return false }
  for controller, edit history in held {
    history.rebuilt_at.grow_to(wanted[controller].rebuilt_at.size, history.count)
  }

  held == wanted
}

// Returns false if the backup refuses one of the updates.
fn catch_up(edit backup: Backup<Int, 3>, updates: [Update<Int, 3>]) -> Bool {
  for update in updates {
    _ = backup.apply(update) catch _ { return false }
  }

  true
}

pub fn histories(backup: Backup<Int, 3>) -> List<History> {
  List.filled_by(backup.controller_count(), at => backup.history(at) else panic("it's in the cell"))
}
