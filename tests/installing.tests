// A recovery's results go to several machines, so installing them can be cut short.
import ./cells { Cell, NumberedCell, backups_of }

// Returns a cell in which each controller has one key, and that cell with two tables rebuilt.
fn before_and_after_recovery() -> (NumberedCell, NumberedCell) {
  var before = NumberedCell.new(4)
  for at in 0..4 { before.put(at, 10 + at, [u8(at + 1); 3]) }
  var after = before.without([0, 1])
  after.recover()
  (before, after)
}

fn recovered(survivors: NumberedCell, original: NumberedCell) -> NumberedCell {
  var cell = copy survivors
  cell.recover()
  expect cell.tables.map(each => each.entries) == original.tables.map(each => each.entries)
  expect cell.backups == backups_of(cell.tables)
  cell
}

test "two lost tables come back although only one backup of their last recovery was installed" {
  var (before, after) = before_and_after_recovery()
  behind = each(0, 1)
  after.backups[behind] = before.backups[behind]
  var cell = recovered(after.without([0, 1]), before)

  // Neither the lost table nor the first one to be rebuilt can pass for the second.
  for late in [before.tables[0].put(10, [8; 3]), after.tables[0].put(10, [8; 3])] {
    for edit backup in cell.backups { expect backup.apply(late) fails :superseded }
  }

  cell.put(0, 10, [9; 3])
}

test "two other tables come back although a recovery's tables were installed before its backups" {
  (before, after) = before_and_after_recovery()
  cell = recovered(Cell { tables: after.tables, backups: before.backups }.without([2, 3]), before)
  expect cell.tables[..2] == after.tables[..2]
}

test "a table that has been replaced is refused, even if just one backup knows it" {
  var (before, after) = before_and_after_recovery()
  behind = each(0, 1)
  after.backups[behind] = before.backups[behind]
  after.tables[0] = before.tables[0]
  after.expect_no_recovery(:disagreement(0))
}

test "a backup that missed a rebuild is refused once it has applied the lost table's late update" {
  var (before, after) = before_and_after_recovery()
  before.put(0, 10, [8; 3])

  // That holds even if the rebuilt table then makes the very same change.
  if each(true, false) { after.put(0, 10, [8; 3]) }
  behind = each(0, 1)
  after.backups[behind] = before.backups[behind]
  after.without([0, 1]).expect_no_recovery(:disagreement(0))
}
