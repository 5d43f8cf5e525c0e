// Helpers for other tests: a cell whose machines follow README.md's steps, on a network that loses,
// repeats, delays and reorders messages.
import fusion { Backup, Controller, Rebuilt, Recovery, Table, Update }
import random
import ./cells { Cell, NumberedCell, Value }
import ./model/checker { Checker }
import ./model/network { Message, Network, first, read_update, second, update_message }

data Machine {
  live: Table<Int, 3>?,
  // Its updates that it has kept, and those that the first backup has.
  kept: List<Update<Int, 3>> = [],
  kept_by_backup: List<Update<Int, 3>> = [],
  keeps_acknowledged: Bool = false,
  saved: Saved?,
  saved_by_backup: List<Update<Int, 3>> = [],
  saves_each_change: Bool = false,
}

// What a controller has after a restart.
data Saved {
  live: Table<Int, 3>,
  kept: List<Update<Int, 3>> = [],
  keeps_acknowledged: Bool = false,
}

fn Machine.new(empty: Table<Int, 3>) -> Machine {
  Machine { live: empty, saved: Saved { live: empty } }
}

fn Machine.save(edit self) {
  @saved = @live.map(live => Saved { live, kept: @kept, keeps_acknowledged: @keeps_acknowledged })
}

fn Machine.drop_table(edit self) {
  @live = none
  @kept.clear()
  @save()
}

type Stage =
  | idle
  | copying(List<Backup<Int, 3>>)
  | visiting(Recovery<Int, 3>)
  // This has the place of the backup that's to accept the notice next.
  | notifying(Rebuilt<Int, 3>, Int)
  // After `recover`, this has what's still to replace the surviving backups, and the rebuilt parts.
  | replacing(List<Backup<Int, 3>>, NumberedCell)
  | installing(NumberedCell)

type Join =
  | done
  // This has the place of the backup that's to admit the newcomer next.
  | admitting(Int)
  | telling

pub type Running {
  machines: List<Machine>,
  pub readonly chain: List<Backup<Int, 3>>,
  network: Network = Network.new(),
  checker: Checker = Checker.new(),
  stage: Stage = :idle,
  // Whether the next recovery has the whole cell on one machine.
  pub recovers_at_once: Bool = false,
  is_paused: Bool = false,
  // The latest recovery as it was just before it finished, unless it was abandoned.
  saved_recovery: Recovery<Int, 3>? = none,
  join: Join = :done,
  // The size of the largest table that this recovery has known of.
  largest: Int = 0,
  // How many of the parts that recoveries rebuilt were found to be outdated.
  pub readonly parts_kept_out: Int = 0,
}

pub fn Running.new(size: Int = 3) -> Running {
  cell = NumberedCell.new(size)
  var running = Running { machines: [], chain: cell.backups }
  for empty in cell.tables { running.add_controller(empty) }
  running
}

fn Running.add_controller(edit self, empty: Table<Int, 3>) {
  @machines.push(Machine.new(empty))
  @checker.add_controller()
}

pub fn Running.live_table(self, controller: Int) -> Table<Int, 3>? { @machines[controller].live }

pub fn Running.change(edit self, controller: Int, key: Int, value: Value?) {
  if @is_paused or (controller == @machines.size - 1 and @join is :admitting(_)) { return }
  edit machine = @machines[controller]
  edit live = machine.live else return
  update = if value is some(stored) { live.put(key, stored) } else { live.remove(key) else return }
  @checker.note_change(controller, key, value)
  machine.kept.push(update)
  if machine.saves_each_change { machine.save() }
  @network.send(update_message(first, update))
}

// Returns whether a backup took the message.
fn Running.receive(edit self, message: Message) -> Bool {
  edit backup = @chain.get(message.to) else return false
  match message.content {
    :install(newer) => return @use_backup(newer)
    :admission(empty) => _ = backup.admit(empty)
    :notice(notice, size) => _ = backup.accept(notice) catch refusal {
      has_grown = backup.history(size) is not none
      expect if has_grown { refusal is :not_one_cell } else { refusal is :disagreement(_) }
      return false
    }
    :update(encoded) => {
      if @is_paused { return false }
      update = read_update(encoded)
      _ = backup.apply(update) catch refusal {
        expect refusal is :out_of_order(_) | :superseded
        return false
      }

      edit machine = @machines[update.controller]
      if message.to == first {
        machine.kept_by_backup.push_unique(update)
        @save_first_backup()
      } else {
        @checker.note_acknowledged(update)
        machine.acknowledge(update.number)
      }
    }
  }

  if message.to == first { @network.send(Message { ..message, to: second }) }
  true
}

fn Machine.acknowledge(edit self, number: Int) {
  if @keeps_acknowledged { return }
  @kept.retain(update => update.number > number)
  @kept_by_backup.retain(update => update.number > number)
}

fn Running.lost_tables(self) -> List<Controller> {
  List.filled_by(@machines.size, at => Controller(at)).filter(at => @machines[at].live is none)
}

fn Running.losses(self) -> Int { @lost_tables().size + 2 - @chain.size }

// Parts are numbered with the tables first, and then the backups.
pub fn Running.lose(edit self, part: Int) {
  controllers = @machines.size
  if @losses() == 2 or part >= controllers + @chain.size { return }
  @abandon_recovery()
  if @join is :admitting(_) { @join = :admitting(first) }
  if part < controllers {
    @machines[part].drop_table()
    return
  }

  _ = @chain.remove(part - controllers)
  if part - controllers == first {
    for edit machine in @machines { machine.kept_by_backup.clear() }
    @save_first_backup()
    @network.lose_first_backup()
  }
}

fn Running.abandon_recovery(edit self) {
  if @stage is not :idle { @saved_recovery = none }
  @stage = :idle
}

pub fn Running.restart_controller(edit self, controller: Int) {
  saved = @machines[controller].saved else return
  saves_each_change = @machines[controller].saves_each_change
  if not saves_each_change {
    if @losses() == 2 { return }  // This could be a third loss.
    @abandon_recovery()
    @network.close_connections(controller)
  }

  edit machine = @machines[controller]
  machine.live = none
  machine.kept = saved.kept
  machine.keeps_acknowledged = saved.keeps_acknowledged
  if saved.live == Table<Int, 3>.new(controller, controller + 1, saved.live.history.nonce) {
    for edit backup in @chain { _ = backup.admit(saved.live) }
  }

  @deliver_kept()
  if not @use_table(saved.live) {
    expect not saves_each_change
    @machines[controller].drop_table()
  }
}

// A backup is saved before each answer, so only the updates that go with it need a second copy
// here.
fn Running.save_first_backup(edit self) {
  for edit machine in @machines { machine.saved_by_backup = machine.kept_by_backup }
}

pub fn Running.restart_backup(edit self, place: Int) {
  @is_paused = false
  if place == first {
    for edit machine in @machines { machine.kept_by_backup = machine.saved_by_backup }
  }
}

// The recovery's machine doesn't know how far it had got, so it finishes again.
pub fn Running.restart_recovery(edit self) {
  @stage = :idle
  recovery = @saved_recovery else return
  for controller in @lost_tables() { @network.close_connections(controller) }
  @stage = :visiting(recovery)
}

// A join is finished on the survivors before any recovery begins.
pub fn Running.take_step(edit self, edit rng: random.Rng) {
  match @join {
    :admitting(to) => @join = @admit(to, edit rng)
    :telling => @join = @tell_a_table(edit rng)
    :done => @take_recovery_step(edit rng)
  }
}

fn Running.is_whole(self) -> Bool { @losses() == 0 and @join == :done }

pub fn Running.begin_join(edit self, nonce: u64) {
  if not @is_whole() { return }
  size = @machines.size
  @add_controller(Table.new(size, size + 1, nonce))
  @join = :admitting(first)
}

fn Running.admit(edit self, to: Int, edit rng: random.Rng) -> Join {
  if to == @chain.size { return :telling }

  newcomer = @machines.size - 1
  history = @machines[newcomer].live?.history else @chain[first].history(newcomer) else {
    // No survivor knows of the lost newcomer, and we wait until no admission can still arrive.
    @machines.truncate(newcomer)
    @checker.drop_last_controller()
    @network.drop_admissions(newcomer)
    return :done
  }

  message = Message { to, content: :admission(Table.new(newcomer, newcomer + 1, history.nonce)) }
  @network.send(message)
  :admitting(if rng.chance(0.5) and @receive(message) { to + 1 } else { to })
}

fn Running.tell_a_table(edit self, edit rng: random.Rng) -> Join {
  size = @machines.size
  edit told = @machines[rng.below(size)]
  if edit told.live is some(live) { live.grow_cell_to(size) }
  told.save()
  tables = @machines.filter_map(machine => machine.live)
  if tables.all(each => each.controller_count == size) { :done } else { :telling }
}

fn Running.take_recovery_step(edit self, edit rng: random.Rng) {
  @stage = match replace(edit @stage, :idle) {
    :idle => {
      if @losses() == 0 { return }
      @saved_recovery = none
      if @recovers_at_once {
        @stage = @recover_at_once()
        return
      }

      for edit machine in @machines {
        machine.keeps_acknowledged = true
        machine.save()
      }

      :copying([])
    }
    :copying(copies) => @copy_or_begin(copies, edit rng)
    :visiting(recovery) => @visit_or_finish(recovery, edit rng)
    :notifying(rebuilt, to) => @notify(rebuilt, to, edit rng)
    :replacing(backups, rebuilt) => @replace_a_backup(backups, rebuilt, edit rng)
    :installing(rebuilt) => @install_a_part(rebuilt, edit rng)
  }
}

fn Running.copy_or_begin(edit self, copies: [Backup<Int, 3>], edit rng: random.Rng) -> Stage {
  uncopied = @chain.filter(backup => not copies.any(each => each.parity == backup.parity))
  if rng.choice(uncopied) is some(backup) { return :copying(copies + [backup]) }

  var recovery = Recovery.begin(@machines.size, @lost_tables(), copies)
  @checker.note_copies(copies)
  for controller in @lost_tables() {
    @catch_up(edit recovery, @machines[controller].kept_by_backup)
  }

  :visiting(recovery)
}

fn Running.catch_up(edit self, edit recovery: Recovery<Int, 3>, updates: [Update<Int, 3>]) {
  for update in updates {
    if recovery.apply(update) == :applied { @checker.note_known(update.controller, update.number) }
    @checker.expect_small(recovery)
  }
}

fn Running.visit_or_finish(
  edit self,
  take recovery: Recovery<Int, 3>,
  edit rng: random.Rng,
) -> Stage {
  controller = rng.choice(recovery.awaited()) else {
    @saved_recovery = recovery
    return :notifying(recovery.finish(), first)
  }

  @catch_up(edit recovery, @machines[controller].kept)
  edit machine = @machines[controller]
  live = machine.live else panic("only survivors are awaited")
  recovery.hand_in(live)
  @checker.note_known(controller, live.history.count)
  @checker.expect_small(recovery)
  machine.keeps_acknowledged = false
  :visiting(recovery)
}

fn is_behind(backup: Backup<Int, 3>, other: Backup<Int, 3>, controllers: Int) -> Bool {
  for controller in 0..controllers {
    count = backup.history(controller)?.count else panic("it's in the cell")
    if other.history(controller) is some(history) and count < history.count { return true }
  }

  false
}

fn Running.notify(edit self, rebuilt: Rebuilt<Int, 3>, to: Int, edit rng: random.Rng) -> Stage {
  if to == @chain.size {
    return :installing(Cell { tables: rebuilt.tables, backups: rebuilt.backups })
  }

  if rebuilt.backups.any(backup => is_behind(@chain[to], backup, @machines.size)) {
    return :notifying(rebuilt, to)
  }

  message = Message { to, content: :notice(rebuilt.notice, @machines.size) }
  @network.send(message)
  if rng.chance(0.5) { return :notifying(rebuilt, to) }  // It's still on its way.
  if @receive(message) { return :notifying(rebuilt, to + 1) }
  if to == first { :idle } else { :notifying(rebuilt, to) }
}

fn Running.recover_at_once(edit self) -> Stage {
  @is_paused = false
  @deliver_kept()
  @is_paused = true

  var cell = Cell { tables: @machines.filter_map(machine => machine.live), backups: @chain }
  cell.recover()
  survivors = @chain.map(backup => cell.backups[Int(backup.parity)])
  cell.tables.retain(each => @live_table(each.controller) is none)
  cell.backups.retain(backup => not survivors.has(backup))
  :replacing(survivors, cell)
}

fn Running.replace_a_backup(
  edit self,
  backups: [Backup<Int, 3>],
  rebuilt: NumberedCell,
  edit rng: random.Rng,
) -> Stage {
  newer = backups.first() else return :installing(rebuilt)
  message = Message { to: @chain.size - backups.size, content: :install(newer) }
  @network.send(message)
  if rng.chance(0.5) { return :replacing(backups, rebuilt) }  // It's still on its way.
  if @receive(message) { :replacing(backups[1..], rebuilt) } else { :idle }
}

fn Running.install_a_part(edit self, take rebuilt: NumberedCell, edit rng: random.Rng) -> Stage {
  @is_paused = false
  if rng.chance(0.5) {
    if rebuilt.backups.pop() is some(backup) and not @use_backup(backup) { @parts_kept_out += 1 }
  } else if rebuilt.tables.pop() is some(each) {
    @machines[each.controller].keeps_acknowledged = false
    if not @use_table(each) { @parts_kept_out += 1 }
  }

  if rebuilt.tables.size + rebuilt.backups.size == 0 { :idle } else { :installing(rebuilt) }
}

// This and `use_backup` are README.md's rule. They return whether the part went into use.
fn Running.use_table(edit self, take offered: Table<Int, 3>) -> Bool {
  controller = offered.controller
  if @chain.any(backup => backup.history(controller) != offered.history) { return false }
  if @live_table(controller) is some(live) and live.history != offered.history { return false }

  if @join is not :admitting(_) { offered.grow_cell_to(@machines.size) }
  edit machine = @machines[controller]
  @checker.expect_current_table(offered)
  machine.live = offered
  machine.save()
  true
}

fn Running.use_backup(edit self, take offered: Backup<Int, 3>) -> Bool {
  is_alone = @chain.is_empty()
  replaced = @chain.find_where(backup => backup.parity == offered.parity)
  for controller, machine in @machines {
    for update in if is_alone { machine.kept } else { machine.kept_by_backup } {
      _ = offered.apply(update) catch _ { return false }
    }

    history = offered.history(controller) else return false
    if is_alone and machine.live?.history != history { return false }
    for backup in @chain {
      var held = backup.history(controller) else return false
      if replaced is not none { held.rebuilt_at.grow_to(history.rebuilt_at.size, held.count) }
      if held != history { return false }
    }
  }

  @checker.expect_current_backup(offered)
  for edit machine in @machines {
    if is_alone { machine.kept_by_backup = machine.kept }
  }

  if replaced is some(at) {
    @chain[at] = offered
  } else {
    @chain.push(offered)
    if is_alone { @save_first_backup() }
  }

  true
}

// Takes the rest of the steps of the recovery that's under way.
pub fn Running.end_recovery(edit self, edit rng: random.Rng) {
  while @stage is not :idle { @take_step(edit rng) }
}

// Each sender sends again what it has kept, and this time it arrives.
pub fn Running.deliver_kept(edit self) {
  for to in [first, second] { @deliver_kept_to(to) }
}

pub fn Running.deliver_kept_to(edit self, to: Int) {
  kept = @machines.flat_map(each => if to == first { each.kept } else { each.kept_by_backup })
  for update in kept { _ = @receive(update_message(to, update)) }
}

// Every message that was ever sent arrives, and so does whatever that makes a backup pass on.
pub fn Running.deliver_all(edit self) {
  for to in [first, second] {
    for message in @network.messages_to(to) { _ = @receive(message) }
  }
}

// Once the network behaves, any join or recovery ends, and every update is acknowledged.
pub fn Running.settle(edit self, edit rng: random.Rng) {
  for _ in 0..200 {
    @deliver_kept()
    if @is_whole() { break }
    @take_step(edit rng)
  }

  expect @is_whole()
  @checker.expect_settled(@machines.filter_map(machine => machine.live), @chain)
}

pub fn Running.take_random_turn(edit self, edit rng: random.Rng) {
  controller = rng.below(@machines.size)
  match rng.below(50) {
    0 => @abandon_recovery()
    1..=3 => @lose(rng.below(@machines.size + 2))
    4..=6 => @change(controller, rng.below(4), none)
    7..=13 => @change(controller, rng.below(4), [u8(rng.below(256)), 0, 1])
    14 => @deliver_kept()
    15..=31 => @take_step(edit rng)
    else => if @network.pick(edit rng) is some(message) { _ = @receive(message) }
  }
}

pub fn Running.restart_at_random(edit self, edit rng: random.Rng) {
  controller = rng.below(@machines.size)
  match rng.below(6) {
    0 => {
      @machines[controller].saves_each_change = rng.chance(0.5)
      @machines[controller].save()
    }
    1 => @restart_recovery()
    2 => @restart_backup(first)
    3 => @restart_backup(second)
    else => @restart_controller(controller)
  }
}
