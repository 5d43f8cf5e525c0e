// The tests that need the package's private names. The others are in tests/.
import ./tests/cells { backups_of }

test "a backup holds each slot's weighted sum, and each controller's keys" {
  var tables = List.filled_by(3, controller => Table<Int, 1>.new(controller, 3, nonce: 7))
  _ = tables[0].put(10, [0x01])
  _ = tables[1].put(20, [0x80])
  _ = tables[1].put(21, [0x03])
  _ = tables[2].put(30, [0x04])

  expect Backup.new(:plain, tables).slots == [[0x01 ^ 0x80 ^ 0x04], [0x03]]
  weighted = Backup.new(:weighted, tables)
  expect weighted.slots == [[0x01 ^ 0x1d ^ 0x0c], [0x06]]
  expect weighted.indexes.map(index => index.keys) == [[10], [20, 21], [30]]
  expect weighted.slot_count() == 2
  expect weighted.history(1) == tables[1].history and weighted.history(3) is none
}

test "a backup needs the whole cell, in order" {
  tables = List.filled_by(3, controller => Table<Int, 1>.new(controller, 3, nonce: 7))
  expect Backup.new(:plain, tables[..0]) fails NotAWholeCell {}
  expect Backup.new(:plain, tables[..2]) fails NotAWholeCell {}
  expect Backup.new(:plain, tables.reversed()) fails NotAWholeCell {}
}

test "an update of a slot that its table doesn't have is refused" {
  var tables = List.filled_by(2, controller => Table<Int, 1>.new(controller, 2, nonce: 7))
  _ = tables[1].put(20, [1])
  var backup = Backup.new(:plain, tables)
  before = copy backup

  changed = Difference { slot: 0, bytes: [u8(9)] }
  change = each(Change<Int, 1>.overwrite(changed), Change<Int, 1>.remove(changed, [9]))
  expect backup.apply(tables[0].next_update(change, digest: 1)) fails :damaged
  expect backup == before
}

test "a survivor with the right history but the wrong key or value is damaged" {
  var tables = List.filled_by(2, controller => Table<Int, 1>.new(controller, 2, nonce: 7))
  _ = tables[0].put(0, [1])
  var twin = copy tables[0]
  _ = tables[0].put(5, [1])
  _ = twin.put(each(5, 6, 0), [2])
  twin.history = tables[0].history

  var backups = backups_of(tables)
  var survivors: List<Table<Int, 1>> = [twin]
  expect recover(edit survivors, edit backups) fails :damaged
}

test "backups with the same history but different keys for a lost table are damaged" {
  var tables = List.filled_by(2, controller => Table<Int, 1>.new(controller, 2, nonce: 7))
  _ = tables[1].put(0, [1])
  var twins = copy tables
  _ = tables[1].put(5, [1])
  _ = twins[1].put(each(0, 6), [1])
  twins[1].history = tables[1].history

  var backups: List<Backup<Int, 1>> = [Backup.new(:plain, tables), Backup.new(:weighted, twins)]
  tables.truncate(each(0, 1))
  expect recover(edit tables, edit backups) fails :damaged
}

test "a stepwise recovery finds wrong keys as they're handed in, and wrong values as it finishes" {
  var tables = List.filled_by(2, controller => Table<Int, 1>.new(controller, 2, nonce: 7))
  var twins = copy tables
  key = each(5, 6)
  _ = tables[0].put(5, [1])
  _ = twins[0].put(key, [2])
  twins[0].history = tables[0].history

  var recovery = Recovery.begin(2, [1], [Backup.new(:plain, tables), Backup.new(:weighted, twins)])
  before = copy recovery
  if key == 5 {
    recovery.hand_in(tables[0])
    expect recovery.finish() fails RecoveryRefused.damaged
  } else {
    expect recovery.hand_in(tables[0]) fails :damaged
    expect recovery == before
  }
}

test "a newcomer that counts no changes, but has an entry or a digest, isn't admitted" {
  var backup = Backup.new(:plain, [Table<Int, 1>.new(0, 1, nonce: 7)])
  var damaged = Table<Int, 1>.new(1, 2, nonce: 8)
  if each(true, false) { damaged.entries[5] = [1] } else { damaged.history.digest = 1 }
  expect backup.admit(damaged) fails :not_one_cell
}
