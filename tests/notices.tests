// What a surviving backup does with a stepwise recovery's notice.
import bytes
import fusion { Controller, Notice, Table }
import ./cells { plain, weighted }
import ./lettered { LetteredCell, after_losing, cell_with_six_keys, cell_with_two_keys, contents }

fn expect_not_accepted(cell: LetteredCell, notice: Notice, named: Controller) {
  for at in 0..cell.backups.size {
    cell.expect_refusal(:disagreement(named), tried => { _ = tried.backups[at].accept(notice) })
  }
}

test "a notice is refused for good if a lost table's late update arrives first" {
  var cell = cell_with_six_keys()
  late = cell.tables[0].put("a", [9])
  first = cell.finish(cell.begin([0, 1]))
  expect contents(first.tables) == ["a=01 e=05", "b=02"]
  cell.deliver(late)
  expect_not_accepted(cell, first.notice, named: 0)

  second = cell.finish(cell.begin([0, 1]))
  expect contents(second.tables) == ["a=09 e=05", "b=02"]
  cell.install(second)
  expect_not_accepted(cell, first.notice, named: 0)
}

test "a notice shuts out a lost table's late update, and is a repeat from then on" {
  var cell = cell_with_six_keys()
  late = cell.tables[0].put("a", [9])
  rebuilt = cell.finish(cell.begin([0, 1]))
  cell.install(rebuilt)
  for edit backup in cell.backups { expect backup.apply(late) fails :superseded }

  for _ in 0..2 {
    cell.put(0, "a", [7])
    before = copy cell.backups
    for edit backup in cell.backups { expect backup.accept(rebuilt.notice) == :repeated }
    expect cell.backups == before
    expect after_losing(cell, [0, 2]) == ["a=07 e=05", "c=03"]
    cell.install(cell.finish(cell.begin([0, 2])))
  }
}

test "a backup that lacks a lost table's update accepts the notice once it has caught up" {
  var cell = cell_with_six_keys()
  late = cell.tables[1].put("b", [9])
  _ = cell.backups[plain].apply(late)
  var recovery = cell.begin([0, 1])
  _ = recovery.apply(late)
  rebuilt = cell.finish(recovery)
  expect_not_accepted(cell.without([4 + plain]), rebuilt.notice, named: 1)
  _ = cell.backups[weighted].apply(late)
  cell.install(rebuilt)
}

test "a backup that's behind a survivor accepts the notice, and still takes the update" {
  var cell = cell_with_six_keys(), recovery = cell.begin([0, 1])
  update = cell.tables[2].put("c", [9])
  _ = recovery.apply(update)
  cell.install(cell.finish(recovery))
  cell.deliver(update)
  expect after_losing(cell, [1, 2]) == ["b=02", "c=09"]
}

test "a notice is refused if the lost table's updates are as many, but different" {
  var cell = cell_with_six_keys(), twin = cell_with_six_keys()
  cell.put(1, "b", [8])
  twin.put(1, "b", [9])
  if each(true, false) { cell = cell.recovered_at_once([0, 1]) }
  expect_not_accepted(cell, twin.finish(twin.begin([0, 1])).notice, named: 1)
}

test "a notice tells a backup of a rebuild that it missed, unless it has taken a late update" {
  var cell = cell_with_six_keys(), replaced = copy cell.tables[2]
  late = replaced.put("c", [9])
  cell.tables = cell.recovered_at_once([2]).tables
  rebuilt = cell.finish(cell.begin([0, 1]))

  var spoiled = copy cell
  spoiled.deliver(late)
  expect_not_accepted(spoiled, rebuilt.notice, named: 2)

  cell.install(rebuilt)
  for edit backup in cell.backups { expect backup.apply(late) fails :superseded }
  cell.put(2, "c", [8])
}

test "an abandoned notice is refused once one of its tables has changed or been replaced" {
  var cell = cell_with_six_keys()
  abandoned = cell.finish(cell.begin([0, 1])).notice
  cell = cell.recovered_at_once([1])
  if each(true, false) { cell.put(1, "b", [9]) } else { cell = cell.recovered_at_once([1]) }
  expect_not_accepted(cell, abandoned, named: 1)
}

test "a notice of no rebuilds is a repeat from the start" {
  var cell = cell_with_six_keys()
  cell.backups.truncate(1)
  rebuilt = cell.finish(cell.begin([]))
  expect cell.backups[plain].accept(rebuilt.notice) == :repeated
}

test "another cell's backup refuses the notice" {
  cell = cell_with_six_keys()
  notice = cell.finish(cell.begin([2])).notice
  size = each(3, 4, 5)
  var other = LetteredCell.of(List.filled_by(size, at => Table<Text, 1>.new(at, size, 7)))
  if size == 4 {
    expect_not_accepted(other, notice, named: 2)
  } else {
    expect other.backups[plain].accept(notice) fails :not_one_cell
  }
}

test "a notice doesn't grow with the tables" {
  var cell = cell_with_six_keys()
  for key in 0..400 { cell.put(key % 4, "joint {key}", [1]) }
  expect bytes.encode(cell.finish(cell.begin([0, 1])).notice).size < 100
}

test "a recovery whose notice is refused can take the late update, and finish again" {
  var cell = cell_with_two_keys()
  late = cell.tables[0].put("a", [9])
  var recovery = cell.begin([0, 1])
  for controller in [2, 3] { recovery.hand_in(cell.tables[controller]) }
  first = recovery.finish()
  expect contents(first.tables) == ["a=01", "b=02"]
  cell.deliver(late)
  expect_not_accepted(cell, first.notice, named: 0)

  expect recovery.apply(late) == :applied
  second = recovery.finish()
  expect contents(second.tables) == ["a=09", "b=02"]
  cell.install(second)
}
