// Helpers for other tests: sample cells with letters for keys, and values of a byte.
import fusion { Controller, Table }
import ./cells { Cell }

pub type LetteredCell = Cell<Text, 1>

pub fn cell_with_two_keys() -> LetteredCell {
  var cell = LetteredCell.new(4)
  cell.put(0, "a", [1])
  cell.put(1, "b", [2])
  cell
}

pub fn cell_with_six_keys(size: Int = 4) -> LetteredCell {
  var cell = LetteredCell.new(size)
  cell.put(0, "a", [1])
  cell.put(0, "e", [5])
  cell.put(1, "b", [2])
  cell.put(2, "c", [3])
  cell.put(3, "d", [4])
  cell.put(3, "f", [6])
  cell
}

// Returns the lost tables' contents, which both kinds of recovery have to agree on.
pub fn after_losing(cell: LetteredCell, lost: [Controller]) -> List<Text> {
  at_once = cell.recovered_at_once(lost)
  tables = cell.finish(cell.begin(lost)).tables
  expect tables == lost.map(controller => at_once.tables[controller])
  contents(tables)
}

pub fn contents(tables: [Table<Text, 1>]) -> List<Text> {
  tables.map(each => each.entries.map((key, value) => "{key}={value[0].hex(2)}").join(" "))
}
