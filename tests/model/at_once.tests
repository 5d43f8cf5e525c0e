// The steps of README.md's "Recovering at once", up to putting the rebuilt parts into use.
import fusion { Backup }
import random
import ../cells { Cell, NumberedCell }
import ./network { Message }
import ./recovery_machine { Stage }
import ./running_cell { RunningCell }

// Steps 1 and 2.
pub fn recover(edit cell: RunningCell) -> Stage {
  cell.is_paused = false
  cell.deliver_kept()
  cell.is_paused = true

  var parts = Cell { tables: cell.live_tables(), backups: cell.chain }
  parts.recover()
  survivors = cell.chain.map(backup => parts.backups[Int(backup.parity)])
  parts.tables.retain(each => cell.lost_tables().has(each.controller))
  parts.backups.retain(backup => not survivors.has(backup))
  :replacing(survivors, parts)
}

// Step 3.
pub fn replace_a_backup(
  edit cell: RunningCell,
  backups: [Backup<Int, 3>],
  rebuilt: NumberedCell,
  edit rng: random.Rng,
) -> Stage {
  newer = backups.first() else return :installing(rebuilt)
  message = Message { to: cell.chain.size - backups.size, content: :install(newer) }
  cell.network.send(message)
  if rng.chance(0.5) { return :replacing(backups, rebuilt) }  // It's still on its way.
  if cell.receive(message) { :replacing(backups[1..], rebuilt) } else { :idle }
}
