// Follows README.md's steps for a stepwise recovery and for a join. Between any two steps, tables
// may change, another part may be lost, or the recovery may be abandoned.
import random
import ./machines { Running }

test "a stepwise recovery loses no acknowledged update, whatever happens meanwhile" (seed: u32) {
  var running = Running.new(), rng = random.new(seed)
  for _ in 0..400 { running.take_random_turn(edit rng) }
  running.settle(edit rng)
  expect running.parts_kept_out == 0
}

test "a join loses no acknowledged update, whatever happens meanwhile" (seed: u32) {
  var running = Running.new(), rng = random.new(seed)
  for _ in 0..400 {
    if rng.chance(0.1) { running.begin_join(nonce: rng.next()) }
    running.take_random_turn(edit rng)
  }

  running.settle(edit rng)
  expect running.parts_kept_out == 0
}
