// A table is told a wrong size for its cell, and that's corrected.
import bytes
import fusion { Backup, CellTooSmall, Table }
import ./lettered { Cell, plain, weighted }

// Controllers 0 and 1 have each had one put acknowledged.
fn four_controllers() -> Cell {
  var tables = List.filled_by(4, at => Table<Text, 1>.new(at, 4, nonce: u64(100 + at)))
  _ = tables[0].put("a", [1])
  _ = tables[1].put("b", [2])
  Cell { backups: [Backup.new(:plain, tables), Backup.new(:weighted, tables)], tables }
}

test "a wrong size stops a recovery until it's corrected" {
  var cell = four_controllers(), never_told = four_controllers()
  cell.tables[3].grow_cell_to(50)
  expect bytes.encode(cell.put(3, "d", 4)) == bytes.encode(never_told.put(3, "d", 4))
  cell.tables[3].grow_cell_to(4)
  expect cell.tables[3].controller_count == 50

  var recovery = cell.begin([0, 1])
  expect cell.recovered_at_once([0, 1]) fails :not_one_cell
  expect recovery.hand_in(cell.tables[3]) fails :not_one_cell

  size = cell.backups[each(plain, weighted)].controller_count()
  expect size == 4
  cell.tables[3].correct_cell_size(size)
  expect bytes.encode(cell.tables[3]) == bytes.encode(never_told.tables[3])
  expect cell.after_losing([0, 1]) == ["a=01", "b=02"]

  // The recovery that refused the table needn't begin again.
  expect cell.finish(recovery).tables == cell.recovered_at_once([0, 1]).tables[..2]
}

test "a correction can't leave a table outside its own cell, and makes no update" {
  var cell = four_controllers()
  right = bytes.encode(cell.tables[3])
  cell.tables[3].grow_cell_to(50)
  wrong = bytes.encode(cell.tables[3])
  expect cell.tables[3].correct_cell_size(3) fails CellTooSmall {
    controller: 3,
    controller_count: 3,
  }

  expect bytes.encode(cell.tables[3]) == wrong

  for _ in 0..2 {
    cell.tables[3].correct_cell_size(4)
    expect bytes.encode(cell.tables[3]) == right
  }

  expect cell.put(3, "d", 4).number == 1
}

test "a correction that's wrong too can be corrected, whether it's too small or too large" {
  var cell = four_controllers()
  cell.tables[2].correct_cell_size(each(3, 255))
  expect cell.recovered_at_once([0, 1]) fails :not_one_cell
  cell.tables[2].correct_cell_size(4)
  expect cell.after_losing([0, 1]) == ["a=01", "b=02"]
}
