// Pins the words that refusals print.
import fusion { Backup }
import ./cells { plain }
import ./lettered { cell_with_two_keys }

test "a refused correction says what the cell would lack" {
  var cell = cell_with_two_keys(), words = ""
  cell.tables[3].correct_cell_size(2) catch refusal { words = "{refusal}" }
  expect words == "a cell of 2 has no controller 3"
}

test "a recovery that can't finish says whose table it awaits" {
  var words = ""
  _ = cell_with_two_keys().begin([0, 1]).finish() catch refusal { words = "{refusal}" }
  expect words == "controller 2's table hasn't been handed in"
}

test "a refused backup says what it needs" {
  var words = ""
  _ = Backup.new(:plain, cell_with_two_keys().tables[..3]) catch refusal { words = "{refusal}" }
  expect words == "a backup needs one table from each controller, in order"
}

test "an update that leaves a gap is told which one comes first" {
  var cell = cell_with_two_keys(), words = ""
  _ = cell.tables[0].put("a", [2])
  third = cell.tables[0].put("a", [3])
  _ = cell.backups[plain].apply(third) catch refusal { words = "{refusal}" }
  expect words == "update 2 has to be applied first"
}

test "a recovery without three tables says that too many are lost" {
  var words = ""
  _ = cell_with_two_keys().recovered_at_once([0, 1, 2]) catch refusal { words = "{refusal}" }
  expect words == "more than two tables and backups are lost"
}
