// On the bad network, a recovery's backups are installed in any order, or not at all, before the
// next recovery begins. That's looser than README.md's steps, but no message arrives in between.
import fusion { Backup }
import random
import ./cells { Cell, sent }
import ./model/machines { FirstBackupMachine }
import ./model/network { first, second }
import ./model/running_cell { RunningCell }

const controllers = 3

// Returns the surviving backups as they were before the recovery.
fn lose_and_recover(edit cell: RunningCell, lost: [Int]) -> List<Backup<Int, 3>> {
  var left = Cell { tables: cell.live_tables(), backups: cell.chain }.without(lost)
  for part in lost {
    if part < controllers { cell.controllers[part].drop_table() }
    if part == controllers + first { cell.first_machine = FirstBackupMachine {} }
  }

  // The survivors deliver what they've kept to the backups that are left.
  for update in cell.kept_for(first) + cell.kept_for(second) {
    for edit backup in left.backups { _ = backup.apply(update) }
  }

  var recovered = Cell { tables: sent(left.tables), backups: sent(left.backups) }
  recovered.recover()
  for controller, each in recovered.tables {
    cell.checker.expect_current_table(each)
    cell.controllers[controller].live = each
  }

  cell.chain = recovered.backups
  left.backups
}

// Installing a recovery's results may be cut short at any point, and any number of times. A backup
// that wasn't reached is then as it was. A lost part is still missing, or else another may be.
fn recover_in_tries(edit cell: RunningCell, edit rng: random.Rng) {
  var lost = List.filled_by(2, _ => rng.below(controllers + 2))
  loop {
    old_backups = lose_and_recover(edit cell, lost)
    if rng.chance(0.5) { return }
    for backup in old_backups {
      if rng.chance(0.5) { cell.chain[Int(backup.parity)] = backup }
    }

    lost = lost.map(part => if rng.chance(0.5) { part } else { rng.below(controllers + 2) })
  }
}

test "no acknowledged update is lost, whatever the network does" (seed: u32) {
  var cell = RunningCell.new(controllers), rng = random.new(seed)

  // Each recovery then has even the oldest updates delivered again.
  for edit machine in cell.controllers { machine.keeps_acknowledged = true }
  cell.first_machine.keeps_acknowledged_from = cell.live_tables().map(each => each.controller)

  for _ in 0..120 {
    controller = rng.below(controllers)
    match rng.below(20) {
      0 => recover_in_tries(edit cell, edit rng)
      1..=2 => cell.change(controller, rng.below(4), none)
      3..=6 => cell.change(controller, rng.below(4), [u8(rng.below(256)), 0, u8(rng.below(256))])
      else => cell.deliver_one(edit rng)
    }
  }

  _ = lose_and_recover(edit cell, [0, 1])
}
