// A new controller joins a running cell.
import fusion { RecoveryRefused, Table, max_controllers }
import ./cells { plain, sent, weighted }
import ./lettered { LetteredCell, after_losing, cell_with_six_keys, cell_with_two_keys, contents }

fn newcomer(controller: Int) -> Table<Text, 1> {
  Table.new(controller, controller + 1, nonce: u64(100 + controller))
}

// Takes both steps.
fn join(edit cell: LetteredCell) {
  empty = newcomer(cell.tables.size)
  for edit backup in cell.backups { expect backup.admit(sent(empty)) == :applied }
  for edit older in cell.tables { older.grow_cell_to(empty.controller_count) }
  cell.tables.push(empty)
}

fn put_three(edit cell: LetteredCell) {
  cell.put(4, "x", [7])
  cell.put(4, "y", [8])
  cell.put(4, "z", [9])
}

fn slot_counts(cell: LetteredCell) -> List<Size> { cell.backups.map(backup => backup.slot_count()) }

fn expect_not_admitted(cell: LetteredCell, stranger: Table<Text, 1>, reason: RecoveryRefused) {
  for at in [plain, weighted] {
    cell.expect_refusal(reason, tried => { _ = tried.backups[at].admit(stranger) })
  }
}

test "after a join, a cell is as if the newcomer had been there from the start" {
  var cell = cell_with_six_keys(), always_five = cell_with_six_keys(size: 5)
  join(edit cell)
  expect slot_counts(cell) == [2, 2] and cell.has_same_bytes_as(always_five)

  put_three(edit cell)
  put_three(edit always_five)
  expect slot_counts(cell) == [3, 3] and cell.has_same_bytes_as(always_five)
  expect after_losing(cell, [0, 4]) == ["a=01 e=05", "x=07 y=08 z=09"]
}

test "the older tables keep changing between the steps of a join" {
  var cell = cell_with_six_keys()
  expect cell.backups[plain].admit(newcomer(4)) == :applied
  cell.put(2, "c", [9])
  expect cell.backups[weighted].admit(newcomer(4)) == :applied
  cell.tables[3].grow_cell_to(5)
  cell.deliver(cell.tables[3].remove("d") else panic("the key was put"))
  for at in 0..3 { cell.tables[at].grow_cell_to(5) }
  cell.tables.push(newcomer(4))
  expect after_losing(cell, [2, 3]) == ["c=09", "f=06"]
}

test "an admission is a repeat however late, and a disagreement with another nonce" {
  var cell = cell_with_six_keys()
  join(edit cell)
  put_three(edit cell)
  if each(false, true) { cell = cell.recovered_at_once([4]) }
  if each(false, true) { join(edit cell) }

  before = copy cell
  for edit backup in cell.backups { expect backup.admit(newcomer(4)) == :repeated }
  expect cell.has_same_bytes_as(before)
  expect_not_admitted(cell, Table.new(4, 5, nonce: 7), :disagreement(4))
}

test "a table that skips a number, isn't its cell's last or has changed isn't admitted" {
  var cell = cell_with_six_keys(), used = newcomer(4)
  put = used.put("x", [7])
  _ = used.remove("x")
  for stranger in [newcomer(5), Table<Text, 1>.new(4, 6, nonce: 104), used] {
    expect_not_admitted(cell, stranger, :not_one_cell)
  }

  for edit backup in cell.backups { expect backup.apply(put) fails :unknown_table }
}

test "a table that has been rebuilt isn't admitted, though it never changed" {
  rebuilt = cell_with_six_keys(size: 5).recovered_at_once([4]).tables[4]
  expect_not_admitted(cell_with_six_keys(), rebuilt, :not_one_cell)
}

test "a table that isn't of one cell is refused before its number is looked up" {
  cell = cell_with_six_keys(size: 5)
  nonce: u64 = each(104, 7)
  var used = Table<Text, 1>.new(4, 5, nonce)
  _ = used.put("x", [7])
  for stranger in [used, Table<Text, 1>.new(4, 6, nonce), cell.recovered_at_once([4]).tables[4]] {
    expect_not_admitted(cell, stranger, :not_one_cell)
  }
}

test "a backup gives its cell's size, counting a newcomer once it has admitted it" {
  var cell = cell_with_six_keys()
  _ = cell.backups[plain].admit(newcomer(4))
  expect cell.backups.map(backup => backup.controller_count()) == [5, 4]
}

test "a table's cell only grows, and that makes no update" {
  before = cell_with_six_keys().tables[0]
  var told = copy before
  for size in [5, 4, 5] {
    told.grow_cell_to(size)
    expect told.controller_count == 5
    expect told.entries == before.entries and told.history == before.history
  }

  expect told.put("a", [9]).number == 3
}

test "a cell grows from one controller to 255" {
  var cell = LetteredCell.new(1)
  cell.put(0, "k", [0xff])
  for controller in 1..max_controllers {
    join(edit cell)
    cell.put(controller, "k", [u8(controller)])
  }

  expect slot_counts(cell) == [1, 1] and cell.backups[plain].controller_count() == 255
  expect after_losing(cell, [0, 254]) == ["k=ff", "k=fe"]
}

test "a notice from before a join is still a repeat" {
  var cell = cell_with_six_keys()
  rebuilt = cell.finish(cell.begin([0, 1]))
  cell.install(rebuilt)
  for controller in 4..6 {
    join(edit cell)
    cell.put(controller, "x", [7])
    before = copy cell
    for edit backup in cell.backups { expect backup.accept(rebuilt.notice) == :repeated }
    expect cell.has_same_bytes_as(before)
  }
}

test "a stepwise recovery that a join overtakes is refused, and can begin again" {
  var cell = cell_with_six_keys(), recovery = cell.begin([0, 1])
  notice = cell.finish(recovery).notice
  join(edit cell)
  put_three(edit cell)

  before = copy cell
  expect recovery.hand_in(cell.tables[each(2, 4)]) fails :not_one_cell
  for edit backup in cell.backups { expect backup.accept(notice) fails :not_one_cell }
  expect cell.has_same_bytes_as(before)
  expect after_losing(cell, [0, 1]) == ["a=01 e=05", "b=02"]
}

test "the survivors can finish a join without the newcomer, and then recover" {
  var cell = cell_with_six_keys()
  _ = cell.backups[plain].admit(newcomer(4))
  expect cell.recovered_at_once([0]) fails :not_one_cell

  history = cell.backups[plain].history(4) else panic("it was admitted")
  expect cell.backups[weighted].admit(Table.new(4, 5, history.nonce)) == :applied
  expect cell.recovered_at_once([0]) fails :not_one_cell

  for at in 1..4 { cell.tables[at].grow_cell_to(5) }
  expect contents(cell.recovered_at_once([0]).tables)
    == ["a=01 e=05", "b=02", "c=03", "d=04 f=06", ""]
}

test "if the backups have admitted different newcomers, the second can be rebuilt" {
  var cell = cell_with_six_keys()
  _ = cell.backups[plain].admit(newcomer(4))
  _ = cell.backups[weighted].admit(Table.new(4, 5, nonce: 7))
  for edit older in cell.tables { older.grow_cell_to(5) }
  cell.tables.push(newcomer(4))
  expect cell.recovered_at_once([]) fails :disagreement(4)

  cell.backups.truncate(1)
  expect cell.recovered_at_once([]).has_same_bytes_as(cell_with_six_keys(size: 5))
}

test "admitting a controller that was always there is a repeat, if it's the last of its own cell" {
  var cell = cell_with_two_keys()
  before = copy cell
  nonces = cell.tables.map(each => each.history.nonce)
  for edit backup in cell.backups {
    expect backup.admit(Table.new(3, 4, nonces[3])) == :repeated
    expect backup.admit(Table.new(1, 2, nonces[1])) == :repeated
  }

  expect cell.has_same_bytes_as(before)
  expect_not_admitted(cell, Table.new(1, 4, nonces[1]), :not_one_cell)
}
