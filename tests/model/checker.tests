// What the model is checked against. It watches from outside, so it's never lost or restarted, and
// no machine decides anything by it.
import fusion { Backup, Recovery, Table, Update }
import ../cells { Value }

pub type Checker {
  // By controller.
  records: List<TableRecord>,
  // The size of the largest table that the latest stepwise recovery has known of.
  largest: Int = 0,
}

// `versions` has the table's contents after each of its updates, kept by plain mirroring.
data TableRecord { versions: List<Map<Int, Value>>, acknowledged: Int = 0 }

pub fn Checker.new() -> Checker { Checker { records: [] } }

pub fn Checker.add_controller(edit self) { @records.push(TableRecord { versions: [Map()] }) }

pub fn Checker.drop_last_controller(edit self) { _ = @records.pop() }

// No value means a removal.
pub fn Checker.note_change(edit self, controller: Int, key: Int, value: Value?) {
  edit versions = @records[controller].versions
  var mirror = copy versions[versions.size - 1]
  if value is some(stored) { mirror[key] = stored } else { mirror.swap_remove(key) }
  versions.push(mirror)
}

pub fn Checker.note_acknowledged(edit self, update: Update<Int, 3>) {
  edit record = @records[update.controller]
  record.acknowledged = max(record.acknowledged, update.number)
}

// A table that goes into use has every acknowledged update, and just the contents that it had at
// its count. Any later updates are gone for good.
pub fn Checker.expect_current_table(edit self, used: Table<Int, 3>) {
  edit record = @records[used.controller]
  count = used.history.count
  expect count >= record.acknowledged and used.entries == record.versions[count]
  record.versions.truncate(count + 1)
}

// A backup that goes into use has every acknowledged update.
pub fn Checker.expect_current_backup(self, used: Backup<Int, 3>) {
  for controller, record in @records {
    expect used.history(controller) is some(history) and history.count >= record.acknowledged
  }
}

// Every update has been acknowledged, and the backups are those of the tables.
pub fn Checker.expect_settled(self, tables: [Table<Int, 3>], backups: [Backup<Int, 3>]) {
  for controller, record in @records {
    // A rebuilt table may have updates whose senders were lost before they were acknowledged.
    inherited = tables[controller].history.rebuilt_at.last() else 0
    expect max(record.acknowledged, inherited) == record.versions.size - 1
  }

  for backup in backups { expect backup == Backup.new(backup.parity, tables) }
}

// The rest check a stepwise recovery's size against the largest table that it has known of.

pub fn Checker.note_copies(edit self, copies: [Backup<Int, 3>]) {
  @largest = copies.map(each => each.slot_count()).max() else 0
}

// The recovery now knows of a table as it was after this many updates.
pub fn Checker.note_known(edit self, controller: Int, count: Int) {
  @largest = max(@largest, @records[controller].versions[count].size)
}

pub fn Checker.expect_small(self, recovery: Recovery<Int, 3>) {
  expect recovery.slot_count() <= 2 * @largest
}
