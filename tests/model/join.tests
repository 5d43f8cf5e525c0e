// The steps of README.md's "Adding a controller".
import fusion { Table }
import random
import ./network { Message, first }
import ./running_cell { RunningCell }

pub type Join =
  | done
  // This has the place of the backup that's to admit the newcomer next.
  | admitting(Int)
  | telling

// Step 1.
pub fn begin(edit cell: RunningCell, nonce: u64) -> Join {
  size = cell.controllers.size
  cell.add_controller(Table.new(size, size + 1, nonce))
  :admitting(first)
}

// Step 2. If the newcomer is lost, its empty table is made again with a backup's nonce.
pub fn admit(edit cell: RunningCell, to: Int, edit rng: random.Rng) -> Join {
  if to == cell.chain.size {
    cell.admitted_count = cell.controllers.size
    return :telling
  }

  newcomer = cell.controllers.size - 1
  history = cell.controllers[newcomer].live?.history else cell.chain[first].history(newcomer) else {
    // No survivor knows of the lost newcomer, so the cell carries on at its old size.
    cell.controllers.truncate(newcomer)
    cell.checker.drop_last_controller()
    cell.network.drop_admissions(newcomer)
    return :done
  }

  message = Message { to, content: :admission(Table.new(newcomer, newcomer + 1, history.nonce)) }
  cell.network.send(message)
  :admitting(if rng.chance(0.5) and cell.receive(message) { to + 1 } else { to })
}

// Step 3.
pub fn tell_a_table(edit cell: RunningCell, edit rng: random.Rng) -> Join {
  size = cell.controllers.size
  edit told = cell.controllers[rng.below(size)]
  if edit told.live is some(live) { live.grow_cell_to(size) }
  told.save()
  if cell.live_tables().all(each => each.controller_count == size) { :done } else { :telling }
}
