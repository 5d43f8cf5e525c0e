// Machines restart with only what README.md tells them to save, and follow its steps.
import random
import ./model/network { first, second }
import ./model/simulation { Simulation }

// Controllers 0 and 1 have each had one put acknowledged.
fn four_controllers() -> Simulation {
  var model = Simulation.new(4)
  put(edit model, 0, 'a', 1)
  put(edit model, 1, 'b', 2)
  model
}

fn put(edit model: Simulation, controller: Int, key: u8, byte: u8) {
  model.cell.change(controller, key, [byte; 3])
  model.cell.deliver_kept()
}

fn contents(model: Simulation, controller: Int) -> Text {
  live = model.cell.controllers[controller].live else return "lost"
  live.entries.map((key, value) => "{Char(u8(key))}={value[0].hex(2)}").join(" ")
}

fn after_losing(take model: Simulation, lost: [Int], edit rng: random.Rng) -> List<Text> {
  for controller in lost { model.lose(controller) }
  model.settle(edit rng)
  lost.map(controller => contents(model, controller))
}

test "a saved recovery that's finished again doesn't bring its old table back" {
  var model = four_controllers(), rng = random.new(1)
  model.lose(0)
  model.settle(edit rng)
  put(edit model, 0, 'a', 5)
  put(edit model, 0, 'a', 6)

  model.lose(0)
  model.restart_recovery()
  model.end_recovery(edit rng)
  expect model.recovery.parts_kept_out == 1 and contents(model, 0) == "lost"

  model.settle(edit rng)
  expect contents(model, 0) == "a=06"
  put(edit model, 0, 'z', 9)
  expect model.cell.controllers[0].live?.history.count == 4
  expect after_losing(model, [0, 1], edit rng) == ["a=06 z=09", "b=02"]
}

test "a table that's finished again isn't spoiled by what it sent the first time" {
  var model = four_controllers(), rng = random.new(1)
  model.lose(0)
  model.settle(edit rng)
  for byte in [u8(5), 6] { model.cell.change(0, 'a', [byte; 3]) }

  model.lose(0)
  model.restart_recovery()
  model.end_recovery(edit rng)
  model.cell.deliver_all()
  put(edit model, 0, 'z', 9)
  expect after_losing(model, [0, 1], edit rng) == ["a=01 z=09", "b=02"]
}

test "a saved recovery that's finished again doesn't bring its old backups back" {
  var model = four_controllers(), rng = random.new(1)
  lost = [second, first].first_items(each(1, 2))
  for place in lost { model.lose(4 + place) }
  model.settle(edit rng)
  put(edit model, 0, 'a', 5)

  for place in lost { model.lose(4 + place) }
  model.restart_recovery()
  model.end_recovery(edit rng)
  expect model.recovery.parts_kept_out == lost.size

  model.settle(edit rng)
  expect after_losing(model, [0, 1], edit rng) == ["a=05", "b=02"]
}

test "a newcomer that's admitted again doesn't carry on with its empty table" {
  var model = four_controllers(), rng = random.new(1)
  model.begin_join(nonce: 104)
  model.settle(edit rng)
  put(edit model, 4, 'x', 7)
  put(edit model, 4, 'y', 8)

  model.restart_controller(4)
  expect contents(model, 4) == "lost"

  model.settle(edit rng)
  put(edit model, 4, 'z', 9)
  expect model.cell.controllers[4].live?.history.count == 3
  expect after_losing(model, [0, 4], edit rng) == ["a=01", "x=07 y=08 z=09"]
}

test "two tables come back although the first backup restarted before passing an update on" {
  var model = four_controllers(), rng = random.new(1)
  model.recovery.is_at_once = each(true, false)
  model.cell.change(0, 'e', [9; 3])
  model.cell.deliver_kept_to(first)
  model.cell.restart_backup(first)
  expect after_losing(model, [0, 1], edit rng) == ["a=01 e=09", "b=02"]
}

// Tables 0 and 1 are lost with a=09 on its way. `recover` has run, and nothing is installed yet.
fn recovered_before_an_update(edit rng: random.Rng) -> Simulation {
  var model = four_controllers()
  model.cell.change(0, 'a', [9; 3])
  for controller in [0, 1] { model.lose(controller) }
  model.recovery.is_at_once = true
  model.take_step(edit rng)
  model
}

test "two tables come back after half an install, restarts and a late update" (seed: u32) {
  var rng = random.new(seed), model = recovered_before_an_update(edit rng)
  before = copy model.cell.chain
  while model.cell.chain == before { model.take_step(edit rng) }
  model.restart_recovery()
  for place in [first, second] { model.cell.restart_backup(place) }
  model.cell.deliver_all()

  model.recovery.is_at_once = each(true, false)
  expect after_losing(model, [0, 1], edit rng) == ["a=01", "b=02"]
}

test "an install doesn't undo an update that the backups applied after they restarted" {
  var rng = random.new(1), model = recovered_before_an_update(edit rng)
  for place in [first, second] { model.cell.restart_backup(place) }
  model.cell.deliver_all()
  model.end_recovery(edit rng)

  model.recovery.is_at_once = each(true, false)
  expect after_losing(model, [0, 1], edit rng) == ["a=09", "b=02"]
}

test "no acknowledged update is lost, whichever machines restart at any step" (seed: u32) {
  var model = Simulation.new(), rng = random.new(seed)
  share_at_once = each(0.0, 0.5, 1.0)
  for _ in 0..400 {
    model.recovery.is_at_once = rng.chance(share_at_once)
    if rng.chance(0.02) { model.begin_join(nonce: rng.next()) }
    while rng.chance(0.15) { model.restart_at_random(edit rng) }
    if rng.chance(0.05) { model.cell.deliver_all() }
    model.take_random_turn(edit rng)
  }

  model.settle(edit rng)
}
