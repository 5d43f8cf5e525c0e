// Runs a stepwise recovery in the optimized build, at sizes too slow for a test, and checks that it
// stays as small as the two backups.

must only panic explicitly

import bytes
import fusion { Backup, Controller, ControllerCount, Recovery, Table, max_controllers }
import random

// Loses the first table, and either the last one or the weighted backup.
fn recover_in_steps<n>(controllers: ControllerCount, keys: Int, loses_backup: Bool) {
  require 1 <= keys <= 1 << 32

  var tables = List.filled_by(controllers, at => Table<u32, n>.new(at, controllers, nonce: 1))
  var rng = random.new(1), value = [u8(0); n]
  for edit each in tables {
    for key in 0..keys {
      value[..].copy_from(rng.bytes(n))
      _ = each.put(u32(key), value)
    }
  }

  var backups: List<Backup<u32, n>> = [Backup.new(:plain, tables), Backup.new(:weighted, tables)]
  most_bytes = backups.sum(backup => bytes.encode(backup).size) * 11 / 10
  if loses_backup { backups.truncate(1) }
  lost: List<Controller> = if loses_backup { [0] } else { [0, controllers - 1] }
  var recovery = Recovery.begin(controllers, lost, backups)
  loop {
    if bytes.encode(recovery).size > most_bytes { panic("the recovery has too many bytes") }
    if recovery.slot_count() > 2 * keys { panic("the recovery has too many slots") }
    recovery.hand_in(tables[recovery.awaited().last() else break])
  }

  rebuilt = recovery.finish()
  if rebuilt.tables.size != backups.size { panic("a table is missing") }
  for each in rebuilt.tables {
    if each.entries != tables[each.controller].entries { panic("a table came back wrong") }
    tables[each.controller] = each
  }

  for edit backup in backups { _ = backup.accept(rebuilt.notice) }
  if backups + rebuilt.backups != [Backup.new(:plain, tables), Backup.new(:weighted, tables)] {
    panic("a backup is wrong")
  }
}

fn main() {
  for loses_backup in [false, true] {
    recover_in_steps<1024>(max_controllers, keys: 100, loses_backup)
    recover_in_steps<16>(4, keys: 300_000, loses_backup)
    recover_in_steps<65_536>(3, keys: 10, loses_backup)
  }
}
