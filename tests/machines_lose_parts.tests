// Follows README.md's steps for a stepwise recovery and for a join. Between any two steps, tables
// may change, another part may be lost, or the recovery may be abandoned.
import random
import ./model/simulation { Simulation }

test "a stepwise recovery loses no acknowledged update, whatever happens meanwhile" (seed: u32) {
  var model = Simulation.new(), rng = random.new(seed)
  for _ in 0..400 { model.take_random_turn(edit rng) }
  model.settle(edit rng)
  expect model.recovery.parts_kept_out == 0
}

test "a join loses no acknowledged update, whatever happens meanwhile" (seed: u32) {
  var model = Simulation.new(), rng = random.new(seed)
  for _ in 0..400 {
    if rng.chance(0.1) { model.begin_join(nonce: rng.next()) }
    model.take_random_turn(edit rng)
  }

  model.settle(edit rng)
  expect model.recovery.parts_kept_out == 0
}
