// The machine that runs one recovery at a time, of either kind.
import fusion { Backup, Rebuilt, Recovery }
import random
import ../cells { NumberedCell }
import ./at_once
import ./network { first }
import ./rule
import ./running_cell { RunningCell }
import ./step_by_step

pub type Stage =
  | idle
  // A stepwise recovery goes through these three. The last has the place of the backup that's to
  // accept the notice next.
  | copying(List<Backup<Int, 3>>)
  | visiting(Recovery<Int, 3>)
  | notifying(Rebuilt<Int, 3>, Int)
  // After `recover`, this has what's still to replace the surviving backups, and the rebuilt parts.
  | replacing(List<Backup<Int, 3>>, NumberedCell)
  // Both kinds end with this, which has the rebuilt parts that aren't yet in use.
  | installing(NumberedCell)

pub data RecoveryMachine {
  stage: Stage = :idle,
  // Whether the next recovery has the whole cell on one machine.
  is_at_once: Bool = false,
  // The latest recovery as it was just before it finished, unless it was abandoned.
  saved: Recovery<Int, 3>? = none,
  // How many of the parts that it rebuilt were found to be outdated.
  parts_kept_out: Int = 0,
}

pub fn RecoveryMachine.take_step(edit self, edit cell: RunningCell, edit rng: random.Rng) {
  @stage = match replace(edit @stage, :idle) {
    :idle => {
      if cell.losses() == 0 { return }
      @saved = none
      if @is_at_once { at_once.recover(edit cell) } else { step_by_step.start_keeping(edit cell) }
    }
    :copying(copies) => step_by_step.copy_or_begin(edit cell, copies, edit rng)
    :visiting(recovery) => if rng.choice(recovery.awaited()) is some(controller) {
      step_by_step.visit(edit cell, recovery, controller)
    } else {
      @saved = recovery
      :notifying(recovery.finish(), first)
    }
    :notifying(rebuilt, to) => step_by_step.notify(edit cell, rebuilt, to, edit rng)
    :replacing(backups, rebuilt) => at_once.replace_a_backup(edit cell, backups, rebuilt, edit rng)
    :installing(rebuilt) => @install_a_part(edit cell, rebuilt, edit rng)
  }
}

fn RecoveryMachine.install_a_part(
  edit self,
  edit cell: RunningCell,
  take rebuilt: NumberedCell,
  edit rng: random.Rng,
) -> Stage {
  cell.is_paused = false
  if rng.chance(0.5) {
    if rebuilt.backups.pop() is some(backup) and not rule.use_backup(edit cell, backup) {
      @parts_kept_out += 1
    }
  } else if rebuilt.tables.pop() is some(each) {
    cell.controllers[each.controller].keeps_acknowledged = false
    cell.first_machine.keeps_acknowledged_from.retain(lost => lost != each.controller)
    if not rule.use_table(edit cell, each) { @parts_kept_out += 1 }
  }

  if rebuilt.tables.size + rebuilt.backups.size == 0 { :idle } else { :installing(rebuilt) }
}

pub fn RecoveryMachine.abandon(edit self) {
  if @stage is not :idle { @saved = none }
  @stage = :idle
}

// It doesn't know how far it had got, so it finishes again.
pub fn RecoveryMachine.restart(edit self, edit cell: RunningCell) {
  @stage = :idle
  recovery = @saved else return
  for controller in cell.lost_tables() { cell.network.close_connections(controller) }
  @stage = :visiting(recovery)
}
