// The updates that a stepwise recovery takes, so that its copies can catch up.
import bytes
import fusion { Recovery, RecoveryRefused, Table }
import ./cells { plain, weighted }
import ./lettered { after_losing, cell_with_six_keys, cell_with_two_keys, contents }

test "a table that has changed is taken once the recovery has its update" {
  var cell = cell_with_six_keys(), recovery = cell.begin([0, 1])
  update = cell.tables[2].put("c", [9])
  cell.deliver(update)
  expect recovery.hand_in(cell.tables[2]) fails :disagreement(2)
  expect recovery.apply(update) == :applied
  recovery.hand_in(cell.tables[2])

  before = copy recovery
  later = cell.tables[2].put("g", [7])
  cell.deliver(later)
  expect recovery.apply(later) == :not_needed
  expect recovery == before
  removal = cell.tables[3].remove("d") else panic("it has d")
  cell.deliver(removal)
  expect recovery.apply(removal) == :applied
  rebuilt = cell.finish(recovery)
  expect contents(rebuilt.tables) == ["a=01 e=05", "b=02"]

  cell.install(rebuilt)
  expect after_losing(cell, [2, 3]) == ["c=09 g=07", "f=06"]
}

test "copies from different moments catch up from the earliest update that either lacks" {
  var cell = cell_with_six_keys()
  updates = [u8(9), 8, 7].map(value => cell.tables[2].put("c", [value]))
  ahead = each(plain, weighted)
  for update in updates[..each(1, 2)] { _ = cell.backups[ahead].apply(update) }

  var recovery = cell.begin([0, 1])
  before = bytes.encode(recovery)
  expect recovery.apply(updates[2]) fails :out_of_order(2)
  expect bytes.encode(recovery) == before
  for update in updates { expect recovery.apply(update) == :applied }
  expect recovery.apply(updates[1]) == :repeated
  rebuilt = cell.finish(recovery)
  expect contents(rebuilt.tables) == ["a=01 e=05", "b=02"]
}

test "copies that disagree on a lost table can't finish until they have the same updates" {
  var cell = cell_with_six_keys()
  update = cell.tables[1].put("b", [9])
  _ = cell.backups[each(plain, weighted)].apply(update)
  var recovery = cell.begin([0, 1])
  for controller in [2, 3] { recovery.hand_in(cell.tables[controller]) }
  expect recovery.finish() fails RecoveryRefused.disagreement(1)
  expect recovery.apply(update) == :applied
  expect contents(recovery.finish().tables) == ["a=01 e=05", "b=09"]
}

test "an update that one copy refuses isn't applied to the other, nor put down to its gap" {
  var cell = cell_with_six_keys(), twin = copy cell.tables[2]
  diverged = each(plain, weighted)
  for value in [u8(8), 9] {
    _ = cell.backups[diverged].apply(twin.put("x", [value]))
    var recovery = cell.begin([0, 1])
    expect recovery.apply(cell.tables[2].put("c", [value])) fails :diverged
    expect recovery == cell.begin([0, 1])
  }
}

test "a recovery refuses a stranger's update, and one that either copy has shut out" {
  var cell = cell_with_six_keys()
  informed = each(plain, weighted)
  cell.backups[informed] = cell.recovered_at_once([0]).backups[informed]
  var recovery = cell.begin([0, 1]), stranger = Table<Text, 1>.new(each(2, 4), 5, nonce: 7)
  expect recovery.apply(stranger.put("x", [1])) fails :unknown_table
  expect recovery.apply(cell.tables[0].put("a", [9])) fails :superseded
  expect recovery == cell.begin([0, 1])
}

test "with no copies, no update is needed" {
  var cell = cell_with_six_keys(), recovery = Recovery<Text, 1>.begin(4, [], [])
  before = copy recovery
  update = cell.tables[2].put("c", [9])
  cell.deliver(update)
  expect recovery.apply(update) == :not_needed
  expect recovery == before
  expect cell.finish(recovery).backups == cell.backups
}

test "if the copies refuse an update for different reasons, the plain one's is given" {
  var cell = cell_with_two_keys(), twin = copy cell.tables[0]
  five = cell.tables[0].put("a", [5])
  nine = twin.put("a", [9])
  notice = cell.finish(cell.begin([0])).notice
  (informed, updated) = each((plain, weighted), (weighted, plain))
  expect cell.backups[informed].accept(notice) == :applied
  expect cell.backups[updated].apply(five) == :applied

  var recovery = cell.begin([0])
  if informed == plain {
    expect recovery.apply(nine) fails :superseded
  } else {
    expect recovery.apply(nine) fails :diverged
  }
}
