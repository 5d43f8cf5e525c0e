// Controller 0 goes back to a table that it saved earlier, and uses it without comparing histories.
import fusion { Table, Update }
import ./cells { NumberedCell, Value, sent }

// Each controller has one key.
const a = 10
const b = 11
const c = 12

// Returns a cell that holds a=1, b=2 and c=3, and controller 0's table as it reads back from bytes.
fn cell_and_saved_table() -> (NumberedCell, Table<Int, 3>) {
  var cell = NumberedCell.new(3)
  for at, key in [a, b, c] { cell.put(at, key, [u8(at + 1); 3]) }
  saved = sent(cell.tables[0])
  (cell, saved)
}

// Controller 0 saves its table, puts each of these in a, and goes back to what it saved.
fn restarted_after(puts: [u8]) -> NumberedCell {
  var (cell, saved) = cell_and_saved_table()
  for byte in puts { cell.put(0, a, [byte; 3]) }
  cell.tables[0] = saved
  cell
}

fn put_a(edit cell: NumberedCell, byte: u8) -> Update<Int, 3> { cell.tables[0].put(a, [byte; 3]) }

fn expect_diverged(edit cell: NumberedCell, update: Update<Int, 3>) {
  before = copy cell
  for edit backup in cell.backups { expect backup.apply(update) fails :diverged }
  expect cell == before
}

fn expect_repeat(edit cell: NumberedCell, update: Update<Int, 3>) {
  before = copy cell
  for edit backup in cell.backups { expect backup.apply(update) == :repeated }
  expect cell == before
}

fn expect_recovers_a(survivors: NumberedCell, byte: u8) {
  var cell = copy survivors
  cell.recover()
  expected: List<(Int, Value)> = [(a, [byte; 3]), (b, [2; 3]), (c, [3; 3])]
  expect cell.tables.map(each => each.entries) == expected.map(entry => Map.of_pairs([entry]))
}

test "a different update with the latest number is refused, and so is a recovery with its table" {
  var cell = restarted_after([9])
  update = put_a(edit cell, 7)
  expect_diverged(edit cell, update)
  cell.without([1, 2]).expect_no_recovery(:disagreement(0))
}

test "an update that follows a different one is refused, and its table can be rebuilt" {
  var cell = restarted_after([9])
  for update in [put_a(edit cell, 7), put_a(edit cell, 5)] { expect_diverged(edit cell, update) }
  expect_recovers_a(cell.without([0]), 9)
}

test "a different update with an older number passes for a repeat, but the table is caught later" {
  var cell = restarted_after([9, 8])
  older = put_a(edit cell, 7)
  expect_repeat(edit cell, older)
  latest = put_a(edit cell, 6)
  expect_diverged(edit cell, latest)
  cell.without([1, 2]).expect_no_recovery(:disagreement(0))

  removal = cell.tables[0].remove(a) else panic("the key was just put")
  expect_diverged(edit cell, removal)
  expect_recovers_a(cell.without([0, 1]), 8)
}

test "backups that applied different updates with one number are refused" {
  var (cell, saved) = cell_and_saved_table()
  first = put_a(edit cell, 9)
  expect cell.backups[0].apply(first) == :applied
  cell.tables[0] = saved
  second = put_a(edit cell, 7)
  expect cell.backups[1].apply(second) == :applied
  cell.without([0, 1]).expect_no_recovery(:disagreement(0))
}

test "a saved table that makes the same changes again carries on" {
  var cell = restarted_after([9])
  again = put_a(edit cell, 9)
  expect_repeat(edit cell, again)
  cell.put(0, a, [5; 3])
  expect_recovers_a(cell.without([0, 1]), 5)
}

test "a saved table that's up to date carries on" {
  var cell = restarted_after([]), at_first = NumberedCell.new(3)
  for backup in cell.backups { expect backup.history(0) == cell.tables[0].history }
  cell.put(0, a, [7; 3])
  expect_repeat(edit cell, put_a(edit at_first, 1))
  expect_recovers_a(cell.without([1, 2]), 7)
}

test "changes that differ only in a new key are told apart, even once it's been removed" {
  var (cell, saved) = cell_and_saved_table()
  cell.put(0, 20, [9; 3])
  cell.remove(0, 20)
  _ = saved.put(21, [9; 3])
  expect_diverged(edit cell, saved.remove(21) else panic("the key was just put"))
}

test "a table that was saved before a rebuild can't pass off its own update as the latest" {
  var (cell, saved) = cell_and_saved_table()
  latest = put_a(edit cell, 9)
  cell.deliver(latest)
  cell = cell.without([0])
  cell.recover()
  expect_diverged(edit cell, saved.put(a, [7; 3]))
  expect_repeat(edit cell, latest)
}
