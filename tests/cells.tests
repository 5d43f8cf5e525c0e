// Helpers for the other tests.
import fusion { Backup, RecoveryRefused, Table, Update }

pub type Value = [u8; 3]

pub data Cell { tables: List<Table<Int, 3>>, backups: List<Backup<Int, 3>> }

pub fn Cell.new(size: Int) -> Cell {
  tables = List.filled_by(size, at => Table<Int, 3>.new(at, size, nonce: u64(100 + at)))
  Cell { backups: [Backup.new(:plain, tables), Backup.new(:weighted, tables)], tables }
}

pub fn Cell.deliver(edit self, update: Update<Int, 3>) {
  for edit backup in @backups { expect backup.apply(update) == :applied }
}

pub fn Cell.put(edit self, controller: Int, key: Int, value: Value) {
  @deliver(@tables[controller].put(key, value))
}

pub fn Cell.remove(edit self, controller: Int, key: Int) {
  if @tables[controller].remove(key) is some(update) { @deliver(update) }
}

// The cell's parts are numbered with the tables first, and then the two backups.
pub fn Cell.without(self, lost: [Int]) -> Cell {
  var left = Cell { tables: [], backups: [] }
  for at, each in @tables {
    if not lost.has(at) { left.tables.push(each) }
  }

  for at, backup in @backups {
    if not lost.has(@tables.size + at) { left.backups.push(backup) }
  }

  left
}

pub fn Cell.recover(edit self) { fusion.recover(edit @tables, edit @backups) }

pub fn expect_refusal(survivors: Cell, reason: RecoveryRefused) {
  var cell = copy survivors
  cell.recover() catch refusal {
    expect refusal == reason
    expect cell == survivors
    return
  }

  panic("recovery should have been refused")
}

// With few controllers and keys, generated steps often meet.
pub type OneOfFour = Int where 0 <= it < 4
pub type SmallKey = Int where 0 <= it < 5
pub type Step = put(OneOfFour, SmallKey, Value) | remove(OneOfFour, SmallKey)

pub fn Cell.take_step(edit self, step: Step) {
  match step {
    :put(controller, key, value) => @put(controller, key, value)
    :remove(controller, key) => @remove(controller, key)
  }
}
