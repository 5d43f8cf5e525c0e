// A table is told a wrong size for its cell, and that's corrected.
import bytes
import fusion { CellTooSmall }
import ./cells { plain, weighted }
import ./lettered { after_losing, cell_with_two_keys }

test "a wrong size stops a recovery until it's corrected" {
  var cell = cell_with_two_keys(), never_told = cell_with_two_keys()
  cell.tables[3].grow_cell_to(50)
  update = cell.tables[3].put("d", [4])
  expect bytes.encode(update) == bytes.encode(never_told.tables[3].put("d", [4]))
  cell.deliver(update)
  cell.tables[3].grow_cell_to(4)
  expect cell.tables[3].controller_count == 50

  var recovery = cell.begin([0, 1])
  expect cell.recovered_at_once([0, 1]) fails :not_one_cell
  expect recovery.hand_in(cell.tables[3]) fails :not_one_cell

  size = cell.backups[each(plain, weighted)].controller_count()
  expect size == 4
  cell.tables[3].correct_cell_size(size)
  expect bytes.encode(cell.tables[3]) == bytes.encode(never_told.tables[3])
  expect after_losing(cell, [0, 1]) == ["a=01", "b=02"]

  // The recovery that refused the table needn't begin again.
  expect cell.finish(recovery).tables == cell.recovered_at_once([0, 1]).tables[..2]
}

test "a correction can't leave a table outside its own cell, and makes no update" {
  var cell = cell_with_two_keys()
  right = bytes.encode(cell.tables[3])
  cell.tables[3].grow_cell_to(50)
  wrong = bytes.encode(cell.tables[3])
  expect cell.tables[3].correct_cell_size(3) fails CellTooSmall {
    controller: 3,
    controller_count: 3,
  }

  expect bytes.encode(cell.tables[3]) == wrong

  for _ in 0..2 {
    cell.tables[3].correct_cell_size(4)
    expect bytes.encode(cell.tables[3]) == right
  }

  update = cell.tables[3].put("d", [4])
  expect update.number == 1
  cell.deliver(update)
}

test "a correction that's wrong too can be corrected, whether it's too small or too large" {
  var cell = cell_with_two_keys()
  cell.tables[2].correct_cell_size(each(3, 255))
  expect cell.recovered_at_once([0, 1]) fails :not_one_cell
  cell.tables[2].correct_cell_size(4)
  expect after_losing(cell, [0, 1]) == ["a=01", "b=02"]
}
