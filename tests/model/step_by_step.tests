// The steps of README.md's "Recovering step by step", up to putting the rebuilt parts into use.
import fusion { Backup, Rebuilt, Recovery, Update }
import random
import ../cells { Cell }
import ./checker { Checker }
import ./network { Message, first }
import ./recovery_machine { Stage }
import ./rule { histories }
import ./running_cell { RunningCell }

// Step 1.
pub fn start_keeping(edit cell: RunningCell) -> Stage {
  for edit machine in cell.controllers {
    machine.keeps_acknowledged = true
    machine.save()
  }

  cell.first_machine.keeps_acknowledged_from = cell.lost_tables()
  :copying([])
}

// Step 2.
pub fn copy_or_begin(
  edit cell: RunningCell,
  copies: [Backup<Int, 3>],
  edit rng: random.Rng,
) -> Stage {
  uncopied = cell.chain.filter(backup => not copies.any(each => each.parity == backup.parity))
  if rng.choice(uncopied) is some(backup) { return :copying(copies + [backup]) }

  var recovery = Recovery.begin(cell.controllers.size, cell.lost_tables(), copies)
  cell.checker.note_copies(copies)
  for controller in cell.lost_tables() {
    catch_up(edit recovery, cell.first_machine.kept_from(controller), edit cell.checker)
  }

  :visiting(recovery)
}

// Step 3.
pub fn visit(edit cell: RunningCell, take recovery: Recovery<Int, 3>, controller: Int) -> Stage {
  edit machine = cell.controllers[controller]
  live = machine.live else panic("only survivors are awaited")
  catch_up(edit recovery, machine.kept, edit cell.checker)
  recovery.hand_in(live)
  cell.checker.note_known(controller, live.history.count)
  cell.checker.expect_small(recovery)
  machine.keeps_acknowledged = false
  :visiting(recovery)
}

fn catch_up(edit recovery: Recovery<Int, 3>, updates: [Update<Int, 3>], edit checker: Checker) {
  for update in updates {
    if recovery.apply(update) == :applied { checker.note_known(update.controller, update.number) }
    checker.expect_small(recovery)
  }
}

// The wait in step 4, and step 5.
pub fn notify(
  edit cell: RunningCell,
  rebuilt: Rebuilt<Int, 3>,
  to: Int,
  edit rng: random.Rng,
) -> Stage {
  if to == cell.chain.size {
    return :installing(Cell { tables: rebuilt.tables, backups: rebuilt.backups })
  }

  if rebuilt.backups.any(backup => is_behind(cell.chain[to], backup)) {
    return :notifying(rebuilt, to)
  }

  message = Message { to, content: :notice(rebuilt.notice, cell.controllers.size) }
  cell.network.send(message)
  if rng.chance(0.5) { return :notifying(rebuilt, to) }  // It's still on its way.
  if cell.receive(message) { return :notifying(rebuilt, to + 1) }
  if to == first { :idle } else { :notifying(rebuilt, to) }
}

fn is_behind(backup: Backup<Int, 3>, other: Backup<Int, 3>) -> Bool {
  for controller, held in histories(backup) {
    if other.history(controller) is some(history) and held.count < history.count { return true }
  }

  false
}
