// Runs the optimized package, with its real vector instructions, at sizes too slow for a test.

must only panic explicitly

import fusion { Backup, ControllerCount, Table, max_controllers }
import random

data Cell<n> { tables: List<Table<u32, n>>, backups: List<Backup<u32, n>> }

fn busy_cell<n>(controllers: ControllerCount, keys: Int, changes: Int) -> Cell<n> {
  require 1 <= keys <= 1 << 32

  var tables = List.filled_by(controllers, at => Table<u32, n>.new(at, controllers, nonce: 1))
  var backups: List<Backup<u32, n>> = [Backup.new(:plain, tables), Backup.new(:weighted, tables)]
  var rng = random.new(1), value = [u8(0); n]
  for _ in 0..changes {
    edit chosen = tables[rng.below(controllers)]
    key = u32(rng.below(keys))
    value[..].copy_from(rng.bytes(n))
    update = if rng.chance(0.25) {
      chosen.remove(key) else continue
    } else {
      chosen.put(key, value)
    }

    for edit backup in backups { _ = backup.apply(update) }
  }

  Cell { tables, backups }
}

// Grows the cell to its limit. Each newcomer has a wrong size corrected, and puts one value.
fn grown<n>(take cell: Cell<n>) -> Cell<n> {
  for controller in cell.tables.size..max_controllers {
    var newcomer = Table<u32, n>.new(controller, controller + 1, nonce: 1)
    for edit backup in cell.backups { _ = backup.admit(newcomer) }
    for edit older in cell.tables { older.grow_cell_to(controller + 1) }
    newcomer.grow_cell_to(max_controllers)
    for backup in cell.backups { newcomer.correct_cell_size(backup.controller_count()) }
    update = newcomer.put(0, [u8(controller); n])
    for edit backup in cell.backups { _ = backup.apply(update) }
    cell.tables.push(newcomer)
  }

  cell
}

// Parts are numbered with the tables first, and then the two backups.
fn lose_every_pair<n>(cell: Cell<n>) {
  size = cell.tables.size
  largest = cell.tables.map(each => each.entries.size).max()
  for second in 1..size + 2 {
    for first in 0..second {
      var left = copy cell
      for part in [second, first] {
        if part < size {
          _ = left.tables.remove(part)
        } else if part - size < left.backups.size {
          _ = left.backups.remove(part - size)
        } else {
          panic("a cell has two backups")
        }
      }

      fusion.recover(edit left.tables, edit left.backups)
      for at, each in cell.tables {
        if left.tables.get(at)?.entries != each.entries {
          panic("wrong after losing {first} and {second}")
        }
      }

      if left.backups.any(backup => backup.slot_count() != largest) { panic("wrong slot count") }
    }
  }
}

fn main() {
  lose_every_pair(busy_cell<8>(max_controllers, keys: 3, changes: 5000))
  lose_every_pair(grown(busy_cell<8>(1, keys: 3, changes: 20)))
  lose_every_pair(busy_cell<16>(3, keys: 300_000, changes: 2_000_000))
  lose_every_pair(busy_cell<1>(5, keys: 100, changes: 2000))
  lose_every_pair(busy_cell<100>(5, keys: 100, changes: 2000))
  lose_every_pair(busy_cell<65_536>(3, keys: 10, changes: 100))
}
