import fusion
import ./cells { Cell, NumberedCell, Step, Value, backups_of }

test "any two lost parts come back as a mirror would have them" (steps: List<Step>) {
  var cell = NumberedCell.new(4), mirrors = List.filled(4, Map<Int, Value>())
  for step in steps {
    step.apply_to(edit cell)
    match step {
      :put(controller, key, value) => mirrors[controller][key] = value
      :remove(controller, key) => _ = mirrors[controller].swap_remove(key)
    }
  }

  // A pair that names one part twice loses just that part, and there's no part 6.
  for first in 0..7 {
    for second in first..7 {
      var left = cell.without([first, second])
      if (first + second) % 2 == 1 {
        left.tables.reverse()
        left.backups.reverse()
      }

      stepwise = left.recovered_stepwise(4)
      left.recover()
      expect stepwise.has_same_bytes_as(left)
      expect left.tables.map(each => each.entries) == mirrors
      expect_recovered(left, cell, [first, second])
    }
  }
}

test "a cell of one or two controllers comes back from its backups alone" {
  size = each(1, 2)
  var cell = NumberedCell.new(size)
  cell.put(size - 1, 7, [1, 2, 3])
  var left = cell.without([0, size - 1])
  stepwise = left.recovered_stepwise(size)
  left.recover()
  expect stepwise.has_same_bytes_as(left)
  expect_recovered(left, cell, [0, size - 1])
}

// All that differs from the original is that each lost table's history records its rebuild.
fn expect_recovered(cell: NumberedCell, original: NumberedCell, lost: [Int]) {
  expect cell.tables.size == original.tables.size
  for at, before in original.tables {
    after = cell.tables[at]
    rebuilt_at: List<Size> = if lost.has(at) { [before.history.count] } else { [] }
    expect after.controller == at and after.controller_count == before.controller_count
    expect after.entries.entry_list() == before.entries.entry_list()
    expect after.history == fusion.History { ..before.history, rebuilt_at }
  }

  expect cell.backups == backups_of(cell.tables)
}

// Three tables, of 1, 2 and 3 entries.
fn sample_cell() -> NumberedCell {
  var cell = NumberedCell.new(3)
  for controller in 0..3 {
    for key in 0..=controller { cell.put(controller, key, [u8(controller), u8(key), 0xff]) }
  }

  cell
}

test "three lost parts are too many" {
  sample_cell().without([0, 1, 2]).expect_no_recovery(:too_many_lost)
  sample_cell().without([0, 1, each(3, 4)]).expect_no_recovery(:too_many_lost)
  sample_cell().without([2, 3, 4]).expect_no_recovery(:too_many_lost)
  NumberedCell { tables: [], backups: [] }.expect_no_recovery(:too_many_lost)
}

test "a part can't be given twice, or come from a cell of another size" {
  Cell { tables, backups } = sample_cell()
  larger = NumberedCell.new(4)
  Cell { tables: [tables[0], tables[0]], backups }.expect_no_recovery(:not_one_cell)
  Cell { tables: [tables[0], larger.tables[3]], backups }.expect_no_recovery(:not_one_cell)
  Cell { tables, backups: [backups[0], backups[0]] }.expect_no_recovery(:not_one_cell)
  Cell { tables, backups: backups + [backups[0]] }.expect_no_recovery(:not_one_cell)
  Cell { tables, backups: [backups[0], larger.backups[1]] }.expect_no_recovery(:not_one_cell)
}

test "a survivor that's ahead of a backup is refused until the backup catches up" {
  var cell = sample_cell()
  update = cell.tables[2].put(0, [9, 9, 9])
  for at in 0..2 {
    cell.without([0]).expect_no_recovery(:disagreement(2))
    _ = cell.backups[at].apply(update)
  }

  var left = cell.without([0])
  left.recover()
  expect left.tables[0].entries == cell.tables[0].entries
}

test "a survivor that's behind the backups is refused" {
  var cell = sample_cell()
  stale = copy cell.tables[1]
  cell.remove(1, 0)
  cell.tables[1] = stale
  cell.without([0, each(2, 3, 4)]).expect_no_recovery(:disagreement(1))
}

test "backups that disagree on a lost table are refused, but either one will do alone" {
  var cell = sample_cell()
  _ = cell.backups[0].apply(cell.tables[1].put(0, [9, 9, 9]))
  cell.without([1, each(0, 1)]).expect_no_recovery(:disagreement(1))

  var acknowledged = cell.without([1, 3]), latest = cell.without([1, 4])
  acknowledged.recover()
  latest.recover()
  expect acknowledged.tables[1].entries.get(0) == [1, 0, 0xff]
  expect latest.tables[1].entries.get(0) == [9, 9, 9]
}

test "a survivor with the right count but the wrong key or value is refused" {
  var cell = sample_cell(), twin = copy cell.tables[1]
  cell.put(1, 5, [1, 1, 1])
  _ = twin.put(each(5, 6, 0), [2, 2, 2])
  cell.tables[1] = twin
  cell.without([2]).expect_no_recovery(:disagreement(1))
}

test "a lost table's late update can't take the place of its successor's" {
  var cell = sample_cell()
  delivered = cell.tables[1].put(0, [7, 7, 7])
  cell.deliver(delivered)
  late = cell.tables[1].put(0, [8, 8, 8])

  for round in 0..3 {
    cell = cell.without([1, each(0, 3)])
    cell.recover()
    for key in 0..2 {
      for edit backup in cell.backups {
        expect backup.apply(late) fails :superseded
        expect backup.apply(delivered) == :repeated
      }

      cell.put(1, key, [u8(round), 9, 9])
    }
  }

  expect cell.backups == backups_of(cell.tables)
}

test "a backup that was left out of a recovery refuses the rebuilt table's updates" {
  var cell = sample_cell(), left = cell.without([1])
  left.recover()
  expect cell.backups[0].apply(left.tables[1].put(0, [9, 9, 9])) fails :unknown_table
}

test "backups with the same counts but different keys for a lost table are refused" {
  var cell = sample_cell(), twin = copy cell.tables[2]
  _ = cell.backups[0].apply(cell.tables[2].put(5, [1, 1, 1]))
  _ = cell.backups[1].apply(twin.put(each(0, 6), [1, 1, 1]))
  cell.without([2, each(0, 2)]).expect_no_recovery(:disagreement(2))
}

test "a recovery that's run twice can't tell its two tables apart, but their changes are caught" {
  var first = sample_cell().without([1]), second = copy first
  first.recover()
  late = first.tables[1].put(0, [8, 8, 8])

  // The first recovery's backups were never installed, and its table is lost in turn.
  second.recover()
  second.deliver(late)
  update = second.tables[1].put(0, [9, 9, 9])
  for edit backup in second.backups { expect backup.apply(update) fails :diverged }
  second.without([0, 2]).expect_no_recovery(:disagreement(1))
}
