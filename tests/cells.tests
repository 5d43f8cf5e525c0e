// Helpers for the other tests: a cell that has all of its parts in one place.
import bytes { Bytes }
import fusion { Backup, Controller, Rebuilt, Recovery, RecoveryRefused, Table, Update }

// Places in a whole cell's `backups`.
pub const plain = 0
pub const weighted = 1

pub data Cell<K: Key + Copy + Owned, n> { tables: List<Table<K, n>>, backups: List<Backup<K, n>> }

// Most tests use one of these, or else lettered.tests's.
pub type NumberedCell = Cell<Int, 3>
pub type Value = [u8; 3]

// Its tables are empty.
pub fn Cell.new(size: Int) -> Cell<K, n> {
  Cell.of(List.filled_by(size, at => Table<K, n>.new(at, size, nonce: u64(100 + at))))
}

pub fn Cell.of(take tables: List<Table<K, n>>) -> Cell<K, n> {
  Cell { backups: backups_of(tables), tables }
}

pub fn backups_of<K: Key + Copy + Owned, n>(tables: [Table<K, n>]) -> List<Backup<K, n>> {
  [Backup.new(:plain, tables), Backup.new(:weighted, tables)]
}

pub fn Cell.deliver(edit self, update: Update<K, n>) {
  for edit backup in @backups { expect backup.apply(update) == :applied }
}

pub fn Cell.put<K: Bytes<bytes.Anywhere> + Key + Copy + Owned, n>(
  edit self,
  controller: Int,
  key: K,
  value: [u8; n],
) {
  @deliver(@tables[controller].put(key, value))
}

pub fn Cell.remove(edit self, controller: Int, key: K) {
  if @tables[controller].remove(key) is some(update) { @deliver(update) }
}

// The cell's parts are numbered with the tables first, and then the two backups.
pub fn Cell.without(self, lost: [Int]) -> Cell<K, n> {
  var left = Cell<K, n> { tables: [], backups: [] }
  for at, each in @tables {
    if not lost.has(at) { left.tables.push(each) }
  }

  for at, backup in @backups {
    if not lost.has(@tables.size + at) { left.backups.push(backup) }
  }

  left
}

pub fn Cell.recover(edit self) { fusion.recover(edit @tables, edit @backups) }

// Returns what `recover` makes of the cell without these tables.
pub fn Cell.recovered_at_once(self, lost: [Controller]) -> Cell<K, n> {
  var cell = copy self
  cell.tables.retain(each => not lost.has(each.controller))
  cell.recover()
  cell
}

// Does what `recover` does, with a stepwise recovery that's saved and read back at each step.
pub fn Cell.recovered_stepwise<K: Bytes<bytes.Anywhere> + Key + Copy + Owned, n>(
  self,
  size: Int,
) -> Cell<K, n> {
  var lost = List<Controller>()
  for at in 0..size {
    if not @tables.any(each => each.controller == at) { lost.push(at) }
  }

  var recovery = Recovery.begin(size, lost, @backups)
  for each in @tables {
    recovery.hand_in(each)
    recovery = sent(recovery)
  }

  rebuilt = recovery.finish()
  var cell = copy self
  for edit backup in cell.backups {
    _ = backup.accept(rebuilt.notice) catch _ { panic("nothing has changed since the copies") }
  }

  cell.tables.append(rebuilt.tables)
  cell.tables.sort_by(each => each.controller)
  cell.backups.append(rebuilt.backups)
  cell.backups.sort_by(backup => Int(backup.parity))
  cell
}

// This, `finish` and `install` are a stepwise recovery's stages, for a test to act in between.
pub fn Cell.begin(self, lost: [Controller]) -> Recovery<K, n> {
  Recovery.begin(@tables.size, lost, @backups)
}

// Hands in the tables that are awaited, and finishes.
pub fn Cell.finish(self, take recovery: Recovery<K, n>) -> Rebuilt<K, n> {
  for controller in recovery.awaited() { recovery.hand_in(@tables[controller]) }
  recovery.finish()
}

// Gives the backups the notice, and puts the rebuilt tables into use.
pub fn Cell.install(edit self, rebuilt: Rebuilt<K, n>) {
  for edit backup in @backups { expect backup.accept(sent(rebuilt.notice)) == :applied }
  for each in rebuilt.tables { @tables[each.controller] = each }
}

pub fn Cell.has_same_bytes_as<K: Bytes<bytes.Anywhere> + Key + Copy + Owned, n>(
  self,
  other: Cell<K, n>,
) -> Bool {
  bytes.encode(@tables) == bytes.encode(other.tables)
    and bytes.encode(@backups) == bytes.encode(other.backups)
}

// Returns the value as it reads back from its bytes.
pub fn sent<T: Bytes<bytes.Anywhere> + Owned>(value: T) -> T {
  bytes.try_decode<T>(bytes.encode(value)) else panic("it should read back")
}

// Makes the call on a copy of the cell. It has to be refused for this reason, and change nothing.
pub fn Cell.expect_refusal<K: Bytes<bytes.Anywhere> + Key + Copy + Owned, n>(
  self,
  reason: RecoveryRefused,
  call: fn(edit Cell<K, n>) fails RecoveryRefused,
) {
  var cell = copy self
  call(edit cell) catch refusal {
    expect refusal == reason
    expect cell == self and cell.has_same_bytes_as(self)
    return
  }

  panic("the call should have been refused")
}

pub fn Cell.expect_no_recovery<K: Bytes<bytes.Anywhere> + Key + Copy + Owned, n>(
  self,
  reason: RecoveryRefused,
) {
  @expect_refusal(reason, cell => cell.recover())
}

// With few controllers and keys, generated steps often meet.
pub type OneOfFour = Int where 0 <= it < 4
pub type SmallKey = Int where 0 <= it < 5
pub type Step = put(OneOfFour, SmallKey, Value) | remove(OneOfFour, SmallKey)

pub fn Step.apply_to(self, edit cell: NumberedCell) {
  match self {
    :put(controller, key, value) => cell.put(controller, key, value)
    :remove(controller, key) => cell.remove(controller, key)
  }
}
