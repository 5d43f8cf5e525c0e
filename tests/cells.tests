// Helpers for the other tests.
import bytes
import fusion { Backup, Controller, Recovery, RecoveryRefused, Table, Update }

pub type Value = [u8; 3]

pub data Cell { tables: List<Table<Int, 3>>, backups: List<Backup<Int, 3>> }

pub fn Cell.new(size: Int) -> Cell {
  tables = List.filled_by(size, at => Table<Int, 3>.new(at, size, nonce: u64(100 + at)))
  Cell { backups: [Backup.new(:plain, tables), Backup.new(:weighted, tables)], tables }
}

pub fn Cell.deliver(edit self, update: Update<Int, 3>) {
  for edit backup in @backups { expect backup.apply(update) == :applied }
}

pub fn Cell.put(edit self, controller: Int, key: Int, value: Value) {
  @deliver(@tables[controller].put(key, value))
}

pub fn Cell.remove(edit self, controller: Int, key: Int) {
  if @tables[controller].remove(key) is some(update) { @deliver(update) }
}

// The cell's parts are numbered with the tables first, and then the two backups.
pub fn Cell.without(self, lost: [Int]) -> Cell {
  var left = Cell { tables: [], backups: [] }
  for at, each in @tables {
    if not lost.has(at) { left.tables.push(each) }
  }

  for at, backup in @backups {
    if not lost.has(@tables.size + at) { left.backups.push(backup) }
  }

  left
}

pub fn Cell.recover(edit self) { fusion.recover(edit @tables, edit @backups) }

// Does what `recover` does, with a stepwise recovery that's saved and read back at each step.
pub fn Cell.recovered_stepwise(self, size: Int) -> Cell {
  var lost = List<Controller>()
  for at in 0..size {
    if not @tables.any(each => each.controller == at) { lost.push(at) }
  }

  var recovery = Recovery.begin(size, lost, @backups)
  for each in @tables {
    recovery.hand_in(each)
    recovery = bytes.try_decode<Recovery<Int, 3>>(bytes.encode(recovery)) else panic("a recovery")
  }

  rebuilt = recovery.finish()
  var cell = copy self
  for edit backup in cell.backups {
    _ = backup.accept(rebuilt.notice) catch _ { panic("nothing has changed since the copies") }
  }

  cell.tables.append(rebuilt.tables)
  cell.tables.sort_by(each => each.controller)
  cell.backups.append(rebuilt.backups)
  cell.backups.sort_by(backup => Int(backup.parity))
  cell
}

pub fn Cell.has_same_bytes_as(self, other: Cell) -> Bool {
  bytes.encode(@tables) == bytes.encode(other.tables)
    and bytes.encode(@backups) == bytes.encode(other.backups)
}

pub fn expect_refusal(survivors: Cell, reason: RecoveryRefused) {
  var cell = copy survivors
  cell.recover() catch refusal {
    expect refusal == reason
    expect cell == survivors
    return
  }

  panic("recovery should have been refused")
}

// With few controllers and keys, generated steps often meet.
pub type OneOfFour = Int where 0 <= it < 4
pub type SmallKey = Int where 0 <= it < 5
pub type Step = put(OneOfFour, SmallKey, Value) | remove(OneOfFour, SmallKey)

pub fn Cell.take_step(edit self, step: Step) {
  match step {
    :put(controller, key, value) => @put(controller, key, value)
    :remove(controller, key) => @remove(controller, key)
  }
}
