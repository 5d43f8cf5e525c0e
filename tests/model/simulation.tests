// A model of a cell whose machines follow README.md's steps, on a bad network. Tests start here.
//
// This file decides who acts next, and what goes wrong. Apart from network.tests and checker.tests,
// each of the others names the section of README.md that it follows.
import random
import ./join { Join }
import ./network { first, second }
import ./recovery_machine { RecoveryMachine }
import ./running_cell { RunningCell }

pub data Simulation {
  cell: RunningCell,
  recovery: RecoveryMachine = RecoveryMachine {},
  join: Join = :done,
}

pub fn Simulation.new(size: Int = 3) -> Simulation { Simulation { cell: RunningCell.new(size) } }

fn Simulation.is_whole(self) -> Bool { @cell.losses() == 0 and @join == :done }

pub fn Simulation.begin_join(edit self, nonce: u64) {
  if @is_whole() { @join = join.begin(edit @cell, nonce) }
}

// A join is finished on the survivors before any recovery begins.
pub fn Simulation.take_step(edit self, edit rng: random.Rng) {
  match @join {
    :admitting(to) => @join = join.admit(edit @cell, to, edit rng)
    :telling => @join = join.tell_a_table(edit @cell, edit rng)
    :done => @recovery.take_step(edit @cell, edit rng)
  }
}

// Takes the rest of the steps of the recovery that's under way.
pub fn Simulation.end_recovery(edit self, edit rng: random.Rng) {
  while @recovery.stage is not :idle { @take_step(edit rng) }
}

// Once the network behaves, any join or recovery ends, and every update is acknowledged.
pub fn Simulation.settle(edit self, edit rng: random.Rng) {
  for _ in 0..200 {
    @cell.deliver_kept()
    if @is_whole() { break }
    @take_step(edit rng)
  }

  expect @is_whole()
  @cell.checker.expect_settled(@cell.live_tables(), @cell.chain)
}

// Parts are numbered with the tables first, and then the backups. A third is never lost.
pub fn Simulation.lose(edit self, part: Int) {
  if @cell.losses() == 2 or part >= @cell.controllers.size + @cell.chain.size { return }
  @recovery.abandon()
  if @join is :admitting(_) { @join = :admitting(first) }
  @cell.lose(part)
}

pub fn Simulation.restart_controller(edit self, controller: Int) {
  machine = @cell.controllers[controller]
  if machine.saved is none { return }
  if not machine.saves_each_change {
    if @cell.losses() == 2 { return }  // This could be a third loss.
    @recovery.abandon()
  }

  @cell.restart_controller(controller)
}

pub fn Simulation.restart_recovery(edit self) { @recovery.restart(edit @cell) }

pub fn Simulation.take_random_turn(edit self, edit rng: random.Rng) {
  controller = rng.below(@cell.controllers.size)
  match rng.below(50) {
    0 => @recovery.abandon()
    1..=3 => @lose(rng.below(@cell.controllers.size + 2))
    4..=6 => @cell.change(controller, rng.below(4), none)
    7..=13 => @cell.change(controller, rng.below(4), [u8(rng.below(256)), 0, 1])
    14 => @cell.deliver_kept()
    15..=31 => @take_step(edit rng)
    else => @cell.deliver_one(edit rng)
  }
}

pub fn Simulation.restart_at_random(edit self, edit rng: random.Rng) {
  controller = rng.below(@cell.controllers.size)
  match rng.below(6) {
    0 => {
      @cell.controllers[controller].saves_each_change = rng.chance(0.5)
      @cell.controllers[controller].save()
    }
    1 => @restart_recovery()
    2 => @cell.restart_backup(first)
    3 => @cell.restart_backup(second)
    else => @restart_controller(controller)
  }
}
