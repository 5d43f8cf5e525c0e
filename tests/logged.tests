// Compares a cell whose tables go back to earlier states with a model that keeps whole logs.
import bytes
import fusion { Delivery, Table, Update, UpdateRefused }
import random
import ./cells { Cell, Value }

const controllers = 3

// No value means a removal.
data Change { key: Int, value: Value? }

// Every change that a table has made, or that a backup has of it.
data ChangeLog { changes: List<Change> = [], rebuilt_at: List<Int> = [] }

fn ChangeLog.contents(self) -> Map<Int, Value> {
  var entries = Map<Int, Value>()
  for change in @changes {
    if change.value is some(value) {
      entries[change.key] = value
    } else {
      entries.swap_remove(change.key)
    }
  }

  entries
}

// Each has its table's log at the time.
data Saved { encoded: List<u8>, log: ChangeLog }
data Sent { update: Update<Int, 3>, log: ChangeLog }

data LoggedCell {
  cell: Cell,
  table_logs: List<ChangeLog>,
  // By backup, and then by controller.
  backup_logs: List<List<ChangeLog>>,
  saved: List<Saved> = [],
  sent: List<Sent> = [],
}

fn LoggedCell.new() -> LoggedCell {
  logs = List.filled(controllers, ChangeLog {})
  LoggedCell { cell: Cell.new(controllers), table_logs: logs, backup_logs: [logs, logs] }
}

// Saves the table, changes it, and delivers the update to some of the backups.
fn LoggedCell.change(edit self, controller: Int, change: Change, deliver_to: [Int]) {
  @saved.push(Saved {
    encoded: bytes.encode(@cell.tables[controller]),
    log: @table_logs[controller],
  })

  update = if change.value is some(value) {
    @cell.tables[controller].put(change.key, value)
  } else {
    @cell.tables[controller].remove(change.key) else return
  }

  @table_logs[controller].changes.push(change)
  sent = Sent { update, log: @table_logs[controller] }
  for to in deliver_to { @deliver(sent, to) }
  @sent.push(sent)
}

fn LoggedCell.restart(edit self, saved: Saved) {
  restarted = bytes.try_decode<Table<Int, 3>>(saved.encoded) else panic("a table should read back")
  @table_logs[restarted.controller] = saved.log
  @cell.tables[restarted.controller] = restarted
}

type Answer = accepted(Delivery) | refused(UpdateRefused)

// What a backup with the log `held` should say to the last update in `made`.
fn right_answer(held: ChangeLog, made: ChangeLog) -> Answer {
  number = made.changes.size
  latest = held.changes.size
  if made.rebuilt_at.size > held.rebuilt_at.size { return :refused(:unknown_table) }
  if held.rebuilt_at.get(made.rebuilt_at.size) is some(kept) and number > kept {
    return :refused(:superseded)
  }

  if made.changes[..number - 1] == held.changes { return :accepted(:applied) }
  if made.changes == held.changes or number < latest { return :accepted(:repeated) }
  :refused(if number > latest + 1 { :out_of_order(latest + 1) } else { :diverged })
}

fn LoggedCell.deliver(edit self, sent: Sent, to: Int) {
  edit backup = @cell.backups[to]
  edit held = @backup_logs[to][sent.update.controller]
  before = copy backup
  answer = Answer.accepted(backup.apply(sent.update)) catch refusal { Answer.refused(refusal) }
  expect answer == right_answer(held, sent.log)
  if answer is :accepted(:applied) {
    held.changes = sent.log.changes
  } else {
    expect backup == before
  }
}

fn LoggedCell.surviving_logs(self, controller: Int, lost: [Int]) -> List<ChangeLog> {
  var logs = List<ChangeLog>()
  if not lost.has(controller) { logs.push(@table_logs[controller]) }
  for at, held in @backup_logs {
    if not lost.has(controllers + at) { logs.push_unique(held[controller]) }
  }

  logs
}

fn LoggedCell.lose_and_recover(edit self, lost: [Int]) {
  versions = List.filled_by(controllers, controller => @surviving_logs(controller, lost))
  var left = @cell.without(lost)
  left.recover() catch refusal {
    expect refusal is :disagreement(controller) and versions[controller].size > 1
    return
  }

  for controller, logs in versions {
    expect logs.size == 1
    var log = logs[0]
    expect left.tables[controller].entries == log.contents()
    if lost.has(controller) { log.rebuilt_at.push(log.changes.size) }
    @table_logs[controller] = log
  }

  @backup_logs = [@table_logs, @table_logs]
  @cell = left
}

test "backups and recovery answer as if they had whole logs, however tables go back" (seed: u32) {
  var logged = LoggedCell.new(), rng = random.new(seed)
  for _ in 0..80 {
    match rng.below(10) {
      0..=1 => logged.lose_and_recover([rng.below(controllers + 2), rng.below(controllers + 2)])
      2..=3 => if rng.choice(logged.saved.last_items(4)) is some(saved) { logged.restart(saved) }
      4 => if rng.choice(logged.sent) is some(sent) { logged.deliver(sent, rng.below(2)) }
      else => {
        // With so few keys and values, a change is often made again, or differs in just one way.
        value: Value? = if rng.chance(0.3) { none } else { [0, 0, u8(rng.below(2))] }
        change = Change { key: rng.below(2), value }
        logged.change(rng.below(controllers), change, [0, 1].filter(_ => rng.chance(0.9)))
      }
    }
  }
}
