// Compares a cell whose tables go back to earlier states with a model that keeps whole logs.
import fusion { Delivery, RecoveryRefused, Table, Update, UpdateRefused }
import random
import ./cells { NumberedCell, Value, sent }

const controllers = 3

// No value means a removal.
data Change { key: Int, value: Value? }

// Every change that a table has made, or that a backup has of it.
data ChangeLog { changes: List<Change> = [], rebuilt_at: List<Int> = [] }

fn ChangeLog.contents(self) -> Map<Int, Value> {
  var entries = Map<Int, Value>()
  for change in @changes {
    if change.value is some(value) {
      entries[change.key] = value
    } else {
      entries.swap_remove(change.key)
    }
  }

  entries
}

// Each has its table's log at the time.
data Saved { live: Table<Int, 3>, log: ChangeLog }
data Sent { update: Update<Int, 3>, log: ChangeLog }

data LoggedCell {
  cell: NumberedCell,
  table_logs: List<ChangeLog>,
  // By backup, and then by controller.
  backup_logs: List<List<ChangeLog>>,
  saved: List<Saved> = [],
  sent: List<Sent> = [],
}

fn LoggedCell.new() -> LoggedCell {
  logs = List.filled(controllers, ChangeLog {})
  LoggedCell { cell: NumberedCell.new(controllers), table_logs: logs, backup_logs: [logs, logs] }
}

// Saves the table, changes it, and delivers the update to some of the backups.
fn LoggedCell.change(edit self, controller: Int, change: Change, deliver_to: [Int]) {
  @saved.push(Saved { live: sent(@cell.tables[controller]), log: @table_logs[controller] })
  update = if change.value is some(value) {
    @cell.tables[controller].put(change.key, value)
  } else {
    @cell.tables[controller].remove(change.key) else return
  }

  @table_logs[controller].changes.push(change)
  sent = Sent { update, log: @table_logs[controller] }
  for to in deliver_to { @deliver(sent, to) }
  @sent.push(sent)
}

fn LoggedCell.restart(edit self, saved: Saved) {
  @table_logs[saved.live.controller] = saved.log
  @cell.tables[saved.live.controller] = saved.live
}

type Answer = accepted(Delivery) | refused(UpdateRefused)

// What a backup with the log `held` should say to the last update in `made`.
fn right_answer(held: ChangeLog, made: ChangeLog) -> Answer {
  number = made.changes.size
  latest = held.changes.size
  if made.rebuilt_at.size > held.rebuilt_at.size { return :refused(:unknown_table) }
  if held.rebuilt_at.get(made.rebuilt_at.size) is some(kept) and number > kept {
    return :refused(:superseded)
  }

  if made.changes[..number - 1] == held.changes { return :accepted(:applied) }
  if made.changes == held.changes or number < latest { return :accepted(:repeated) }
  :refused(if number > latest + 1 { :out_of_order(latest + 1) } else { :diverged })
}

fn LoggedCell.deliver(edit self, sent: Sent, to: Int) {
  edit backup = @cell.backups[to]
  edit held = @backup_logs[to][sent.update.controller]
  before = copy backup
  answer = Answer.accepted(backup.apply(sent.update)) catch refusal { Answer.refused(refusal) }
  expect answer == right_answer(held, sent.log)
  if answer is :accepted(:applied) {
    held.changes = sent.log.changes
  } else {
    expect backup == before
  }
}

// The log that the survivors agree on, if any. A backup may lack rebuilds that no change followed.
fn LoggedCell.agreed_log(self, controller: Int, lost: [Int]) -> ChangeLog? {
  held = [0, 1].filter(at => not lost.has(controllers + at)).map(at => @backup_logs[at][controller])
  newest = if lost.has(controller) {
    try held.max_by(log => log.rebuilt_at.size)
  } else {
    @table_logs[controller]
  }

  var older = copy newest, allowed: List<ChangeLog> = [newest]
  while older.rebuilt_at.pop() == older.changes.size { allowed.push(older) }
  if held.all(log => allowed.has(log)) { newest } else { none }
}

// The backups in `not_installed` are left as they were.
fn LoggedCell.lose_and_recover(edit self, lost: [Int], not_installed: [Int]) {
  agreed = List.filled_by(controllers, controller => @agreed_log(controller, lost))
  var left = @cell.without(lost)
  left.recover() catch refusal {
    expect refusal is :disagreement(controller) and agreed[controller] is none
    expect left.recovered_stepwise(controllers) fails RecoveryRefused.disagreement(_)
    return
  }

  expect @cell.without(lost).recovered_stepwise(controllers).has_same_bytes_as(left)
  for controller, agreed_log in agreed {
    var log = agreed_log else panic("recovery should have been refused")
    expect left.tables[controller].entries == log.contents()
    if lost.has(controller) { log.rebuilt_at.push(log.changes.size) }
    @table_logs[controller] = log
  }

  @cell.tables = left.tables
  for at, backup in left.backups {
    if not_installed.has(at) { continue }
    @cell.backups[at] = backup
    @backup_logs[at] = @table_logs
  }
}

test "backups and recovery answer as if they had whole logs, however tables go back" (seed: u32) {
  var logged = LoggedCell.new(), rng = random.new(seed)
  for _ in 0..80 {
    match rng.below(10) {
      0..=1 => {
        lost = [rng.below(controllers + 2), rng.below(controllers + 2)]
        logged.lose_and_recover(lost, not_installed: [0, 1].filter(_ => rng.chance(0.2)))
      }
      2..=3 => if rng.choice(logged.saved.last_items(4)) is some(saved) { logged.restart(saved) }
      4 => if rng.choice(logged.sent) is some(sent) { logged.deliver(sent, rng.below(2)) }
      else => {
        // With so few keys and values, a change is often made again, or differs in just one way.
        value: Value? = if rng.chance(0.3) { none } else { [0, 0, u8(rng.below(2))] }
        change = Change { key: rng.below(2), value }
        logged.change(rng.below(controllers), change, [0, 1].filter(_ => rng.chance(0.9)))
      }
    }
  }
}
