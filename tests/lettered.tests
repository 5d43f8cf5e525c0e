// Helpers for other tests: a cell with letters for keys, and values of a byte.
import bytes { Bytes }
import fusion { Backup, Controller, Rebuilt, Recovery, Table, Update }

pub const plain = 0
pub const weighted = 1

pub data Cell { tables: List<Table<Text, 1>>, backups: List<Backup<Text, 1>> }

pub fn Cell.new(size: Int = 4) -> Cell {
  tables = List.filled_by(size, at => Table<Text, 1>.new(at, size, nonce: u64(100 + at)))
  var cell = Cell { backups: [Backup.new(:plain, tables), Backup.new(:weighted, tables)], tables }
  _ = cell.put(0, "a", 1)
  _ = cell.put(0, "e", 5)
  _ = cell.put(1, "b", 2)
  _ = cell.put(2, "c", 3)
  _ = cell.put(3, "d", 4)
  _ = cell.put(3, "f", 6)
  cell
}

pub fn Cell.deliver(edit self, update: Update<Text, 1>) {
  for edit backup in @backups { expect backup.apply(update) == :applied }
}

// The backups apply the update that's returned.
pub fn Cell.put(edit self, controller: Int, key: Text, value: u8) -> Update<Text, 1> {
  update = @tables[controller].put(key, [value])
  @deliver(update)
  update
}

pub fn Cell.begin(self, lost: [Controller]) -> Recovery<Text, 1> {
  Recovery.begin(@tables.size, lost, @backups)
}

// Hands in the tables that are awaited, and finishes.
pub fn Cell.finish(self, take recovery: Recovery<Text, 1>) -> Rebuilt<Text, 1> {
  for controller in recovery.awaited() { recovery.hand_in(@tables[controller]) }
  recovery.finish()
}

// Gives the backups the notice, and puts the rebuilt tables into use.
pub fn Cell.install(edit self, rebuilt: Rebuilt<Text, 1>) {
  for edit backup in @backups { expect backup.accept(sent(rebuilt.notice)) == :applied }
  for each in rebuilt.tables { @tables[each.controller] = each }
}

// Returns what `recover` makes of the cell without these tables.
pub fn Cell.recovered_at_once(self, lost: [Controller]) -> Cell {
  var cell = copy self
  cell.tables.retain(each => not lost.has(each.controller))
  fusion.recover(edit cell.tables, edit cell.backups)
  cell
}

// Returns the lost tables' contents, which both kinds of recovery have to agree on.
pub fn Cell.after_losing(self, lost: [Controller]) -> List<Text> {
  at_once = @recovered_at_once(lost)
  tables = @finish(@begin(lost)).tables
  expect tables == lost.map(controller => at_once.tables[controller])
  contents(tables)
}

pub fn contents(tables: [Table<Text, 1>]) -> List<Text> {
  tables.map(each => each.entries.map((key, value) => "{key}={value[0].hex(2)}").join(" "))
}

pub fn sent<T: Bytes<bytes.Anywhere> + Owned>(value: T) -> T {
  bytes.try_decode<T>(bytes.encode(value)) else panic("it should read back")
}
