// Machines restart with only what README.md tells them to save, and follow its steps.
import random
import ./machines { Running }
import ./model/network { first, second }

// Controllers 0 and 1 have each had one put acknowledged.
fn four_controllers() -> Running {
  var cell = Running.new(4)
  put(edit cell, 0, 'a', 1)
  put(edit cell, 1, 'b', 2)
  cell
}

fn put(edit cell: Running, controller: Int, key: u8, byte: u8) {
  cell.change(controller, key, [byte; 3])
  cell.deliver_kept()
}

fn contents(cell: Running, controller: Int) -> Text {
  live = cell.live_table(controller) else return "lost"
  live.entries.map((key, value) => "{Char(u8(key))}={value[0].hex(2)}").join(" ")
}

fn after_losing(take cell: Running, lost: [Int], edit rng: random.Rng) -> List<Text> {
  for controller in lost { cell.lose(controller) }
  cell.settle(edit rng)
  lost.map(controller => contents(cell, controller))
}

test "a saved recovery that's finished again doesn't bring its old table back" {
  var cell = four_controllers(), rng = random.new(1)
  cell.lose(0)
  cell.settle(edit rng)
  put(edit cell, 0, 'a', 5)
  put(edit cell, 0, 'a', 6)

  cell.lose(0)
  cell.restart_recovery()
  cell.end_recovery(edit rng)
  expect cell.parts_kept_out == 1 and contents(cell, 0) == "lost"

  cell.settle(edit rng)
  expect contents(cell, 0) == "a=06"
  put(edit cell, 0, 'z', 9)
  expect cell.live_table(0)?.history.count == 4
  expect after_losing(cell, [0, 1], edit rng) == ["a=06 z=09", "b=02"]
}

test "a table that's finished again isn't spoiled by what it sent the first time" {
  var cell = four_controllers(), rng = random.new(1)
  cell.lose(0)
  cell.settle(edit rng)
  for byte in [u8(5), 6] { cell.change(0, 'a', [byte; 3]) }

  cell.lose(0)
  cell.restart_recovery()
  cell.end_recovery(edit rng)
  cell.deliver_all()
  put(edit cell, 0, 'z', 9)
  expect after_losing(cell, [0, 1], edit rng) == ["a=01 z=09", "b=02"]
}

test "a saved recovery that's finished again doesn't bring its old backups back" {
  var cell = four_controllers(), rng = random.new(1)
  lost = [second, first].first_items(each(1, 2))
  for place in lost { cell.lose(4 + place) }
  cell.settle(edit rng)
  put(edit cell, 0, 'a', 5)

  for place in lost { cell.lose(4 + place) }
  cell.restart_recovery()
  cell.end_recovery(edit rng)
  expect cell.parts_kept_out == lost.size

  cell.settle(edit rng)
  expect after_losing(cell, [0, 1], edit rng) == ["a=05", "b=02"]
}

test "a newcomer that's admitted again doesn't carry on with its empty table" {
  var cell = four_controllers(), rng = random.new(1)
  cell.begin_join(nonce: 104)
  cell.settle(edit rng)
  put(edit cell, 4, 'x', 7)
  put(edit cell, 4, 'y', 8)

  cell.restart_controller(4)
  expect contents(cell, 4) == "lost"

  cell.settle(edit rng)
  put(edit cell, 4, 'z', 9)
  expect cell.live_table(4)?.history.count == 3
  expect after_losing(cell, [0, 4], edit rng) == ["a=01", "x=07 y=08 z=09"]
}

test "two tables come back although the first backup restarted before passing an update on" {
  var cell = four_controllers(), rng = random.new(1)
  cell.recovers_at_once = each(true, false)
  cell.change(0, 'e', [9; 3])
  cell.deliver_kept_to(first)
  cell.restart_backup(first)
  expect after_losing(cell, [0, 1], edit rng) == ["a=01 e=09", "b=02"]
}

// Tables 0 and 1 are lost with a=09 on its way. `recover` has run, and nothing is installed yet.
fn recovered_before_an_update(edit rng: random.Rng) -> Running {
  var cell = four_controllers()
  cell.change(0, 'a', [9; 3])
  for controller in [0, 1] { cell.lose(controller) }
  cell.recovers_at_once = true
  cell.take_step(edit rng)
  cell
}

test "two tables come back after half an install, restarts and a late update" (seed: u32) {
  var rng = random.new(seed), cell = recovered_before_an_update(edit rng)
  before = copy cell.chain
  while cell.chain == before { cell.take_step(edit rng) }
  cell.restart_recovery()
  for place in [first, second] { cell.restart_backup(place) }
  cell.deliver_all()

  cell.recovers_at_once = each(true, false)
  expect after_losing(cell, [0, 1], edit rng) == ["a=01", "b=02"]
}

test "an install doesn't undo an update that the backups applied after they restarted" {
  var rng = random.new(1), cell = recovered_before_an_update(edit rng)
  for place in [first, second] { cell.restart_backup(place) }
  cell.deliver_all()
  cell.end_recovery(edit rng)

  cell.recovers_at_once = each(true, false)
  expect after_losing(cell, [0, 1], edit rng) == ["a=09", "b=02"]
}

test "no acknowledged update is lost, whichever machines restart at any step" (seed: u32) {
  var cell = Running.new(), rng = random.new(seed)
  share_at_once = each(0.0, 0.5, 1.0)
  for _ in 0..400 {
    cell.recovers_at_once = rng.chance(share_at_once)
    if rng.chance(0.02) { cell.begin_join(nonce: rng.next()) }
    while rng.chance(0.15) { cell.restart_at_random(edit rng) }
    if rng.chance(0.05) { cell.deliver_all() }
    cell.take_random_turn(edit rng)
  }

  cell.settle(edit rng)
}
