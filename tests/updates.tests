import bytes
import fusion { Backup, Table }
import ./cells { NumberedCell, Step }
import ./lettered { after_losing, cell_with_two_keys }

test "an updated backup equals a new one, and is the size of the largest table" (
  steps: List<Step>,
) {
  var cell = NumberedCell.new(4)
  for step in steps {
    step.apply_to(edit cell)
    for backup in cell.backups {
      expect backup == Backup.new(backup.parity, cell.tables)
      expect backup.slot_count() == cell.tables.map(each => each.entries.size).max()
    }
  }
}

test "a slot is given up when the last table that used it shrinks" {
  var cell = NumberedCell.new(2)
  for key in 0..3 {
    cell.put(0, key, [1, 2, 3])
    cell.put(1, key, [1, 2, 3])
  }

  for key in 0..3 { cell.remove(0, key) }
  expect cell.backups.all(backup => backup.slot_count() == 3)
  for key in 0..3 {
    cell.remove(1, key)
    expect cell.backups.all(backup => backup.slot_count() == 2 - key)
  }
}

test "a repeated update is ignored, however late it comes" {
  var cell = NumberedCell.new(2)
  updates = [
    cell.tables[1].put(5, [1, 2, 3]),
    cell.tables[1].put(5, [4, 5, 6]),
    cell.tables[1].remove(5) else panic("the key was just put"),
  ]

  for at, update in updates {
    cell.deliver(update)
    var backup = copy cell.backups[each(0, 1)]
    before = copy backup
    for earlier in updates[..at + 1] { expect backup.apply(earlier) == :repeated }
    expect backup == before
  }
}

test "an update is refused until the one before it has come" {
  var cell = NumberedCell.new(2)
  first = cell.tables[0].put(1, [1, 1, 1])
  second = cell.tables[0].put(2, [2, 2, 2])
  before = copy cell
  expect cell.backups[0].apply(second) fails :out_of_order(1)
  expect cell == before
  cell.deliver(first)
  cell.deliver(second)
}

test "a controller that restarts with an empty table isn't told that its update is a repeat" {
  var cell = NumberedCell.new(2)
  cell.put(0, 1, [1, 1, 1])
  before = copy cell

  var restarted = Table<Int, 3>.new(0, 2, nonce: 999)
  for key in 0..3 {
    expect cell.backups[0].apply(restarted.put(key, [9, 9, 9])) fails :unknown_table
  }

  expect cell == before
}

test "an update from a controller outside the cell is refused" {
  var cell = NumberedCell.new(2), stranger = Table<Int, 3>.new(2, 3, nonce: 102)
  expect cell.backups[0].apply(stranger.put(1, [9, 9, 9])) fails :unknown_table
}

test "freeing spare room leaves a backup as it was" {
  var cell = NumberedCell.new(2)
  for key in 0..20 { cell.put(0, key, [1, 2, u8(key)]) }
  for key in 0..17 { cell.remove(0, key) }
  cell.backups[1].shrink_to_fit()
  expect cell.backups[1] == Backup.new(:weighted, cell.tables)
}

test "a backup doesn't grow with the number of updates" {
  var cell = NumberedCell.new(2)
  cell.put(0, 1, [0, 0, 0])
  at_first = bytes.encode(cell.backups[0]).size
  for round in 0..1000 { cell.put(0, 1, [u8(round % 256), 0, 0]) }

  // The count and the digest are written in as many bytes as they need.
  expect bytes.encode(cell.backups[0]).size <= at_first + 16
}

test "a put of the value that a key already has is still an update" {
  var cell = cell_with_two_keys()
  again = cell.tables[0].put("a", [1])
  expect again.number == 2
  cell.without([1]).expect_no_recovery(:disagreement(0))
  cell.deliver(again)
  expect after_losing(cell, [1]) == ["b=02"]
}
