// Beginning a stepwise recovery, handing in its tables and finishing.
import bytes
import fusion { Recovery, Table, TableAwaited }
import ./cells { plain, sent, weighted }
import ./lettered { LetteredCell, after_losing, cell_with_six_keys, cell_with_two_keys, contents }

test "two lost tables come back from survivors that are handed in one at a time" {
  var cell = cell_with_six_keys()
  var recovery = cell.begin(each([0, 1], [1, 0]))
  expect recovery.awaited() == [2, 3]
  expect recovery.finish() fails TableAwaited { controller: 2 }
  recovery.hand_in(cell.tables[3])
  expect recovery.awaited() == [2]
  expect recovery.finish() fails TableAwaited { controller: 2 }

  before = bytes.encode(recovery)
  for stranger in [cell.tables[3], cell.tables[0], Table<Text, 1>.new(2, 5, nonce: 102)] {
    expect recovery.hand_in(stranger) fails :not_one_cell
    expect bytes.encode(recovery) == before
  }

  recovery = sent(recovery)
  recovery.hand_in(cell.tables[2])
  rebuilt = recovery.finish()
  expect contents(rebuilt.tables) == ["a=01 e=05", "b=02"] and rebuilt.backups.is_empty()

  at_once = cell.recovered_at_once([0, 1])
  cell.install(rebuilt)
  expect cell.has_same_bytes_as(at_once)
}

test "three lost parts are too many to begin with" {
  cell = cell_with_six_keys()
  expect cell.begin([0, 1, 2]) fails :too_many_lost
  expect Recovery.begin(4, [0, 1], [cell.backups[each(plain, weighted)]]) fails :too_many_lost
  expect Recovery<Text, 1>.begin(4, [0], []) fails :too_many_lost
}

test "a recovery begins only with different parts of one cell" {
  cell = cell_with_six_keys()
  expect cell.begin([1, each(1, 4)]) fails :not_one_cell
  expect Recovery.begin(each(3, 5), [0], cell.backups) fails :not_one_cell
  expect Recovery.begin(4, [0], [cell.backups[plain], cell.backups[plain]]) fails :not_one_cell
  expect Recovery.begin(4, [0], cell.backups + [cell.backups[plain]]) fails :not_one_cell
}

test "two lost backups come back with the same bytes" {
  cell = cell_with_six_keys()
  var recovery = Recovery<Text, 1>.begin(4, [], [])
  expect recovery.awaited() == [0, 1, 2, 3]
  for controller in [3, 1, 0, 2] { recovery.hand_in(cell.tables[controller]) }
  rebuilt = recovery.finish()
  expect rebuilt.tables.is_empty() and bytes.encode(rebuilt.backups) == bytes.encode(cell.backups)
}

test "a rebuilt backup has a table as it was handed in, and takes its later update" {
  var cell = cell_with_six_keys()
  _ = cell.backups.remove(each(weighted, plain))
  var recovery = cell.begin([0])
  recovery.hand_in(cell.tables[1])
  update = cell.tables[1].put("b", [0x0a])
  cell.deliver(update)
  var rebuilt = cell.finish(recovery)
  expect contents(rebuilt.tables) == ["a=01 e=05"]
  expect rebuilt.backups.map(backup => backup.slot_count()) == [2]

  cell.install(rebuilt)
  expect rebuilt.backups[0].apply(update) == :applied
  cell.backups.append(rebuilt.backups)
  expect after_losing(cell, [0, 1]) == ["a=01 e=05", "b=0a"]
}

test "a table that's ahead of either copy, or behind it, is refused" {
  var cell = cell_with_six_keys()
  stale = copy cell.tables[2]
  _ = cell.backups[each(plain, weighted)].apply(cell.tables[2].put("c", [9]))
  var recovery = cell.begin([0, 1])
  expect recovery.hand_in(each(stale, cell.tables[2])) fails :disagreement(2)
  expect recovery == cell.begin([0, 1])
}

test "a table with other changes, or one that was replaced, is refused, and the right one taken" {
  var cell = cell_with_six_keys(), twin = copy cell.tables[2]
  _ = twin.put("c", [8])
  cell.put(2, "c", [9])
  expect cell.begin([0, 1]).hand_in(twin) fails :disagreement(2)

  later = cell.recovered_at_once([2])
  var recovery = later.begin([0, 1])
  expect recovery.hand_in(cell.tables[2]) fails :disagreement(2)
  expect contents(later.finish(recovery).tables) == ["a=01 e=05", "b=02"]
}

test "copies from two cells of one size are only refused once a table is handed in" {
  cell = cell_with_two_keys()
  other = LetteredCell.of(List.filled_by(4, at => Table<Text, 1>.new(at, 4, nonce: 7)))
  var recovery = Recovery.begin(4, [0, 1], [cell.backups[plain], other.backups[weighted]])
  expect recovery.awaited() == [2, 3]
  for survivor in [cell.tables[2], other.tables[2]] {
    expect recovery.hand_in(survivor) fails :disagreement(2)
    expect recovery.awaited() == [2, 3]
  }
}
