// Helpers for other tests: a cell whose machines follow README.md's steps, on a network that loses,
// repeats, delays and reorders messages.
import fusion { Backup, Controller, History, Rebuilt, Recovery, Table, Update }
import random
import ./cells { Cell, NumberedCell, Value }
import ./model/checker { Checker }
import ./model/machines { ControllerMachine, FirstBackupMachine }
import ./model/network { Message, Network, first, read_update, second, update_message }

type Stage =
  | idle
  | copying(List<Backup<Int, 3>>)
  | visiting(Recovery<Int, 3>)
  // This has the place of the backup that's to accept the notice next.
  | notifying(Rebuilt<Int, 3>, Int)
  // After `recover`, this has what's still to replace the surviving backups, and the rebuilt parts.
  | replacing(List<Backup<Int, 3>>, NumberedCell)
  | installing(NumberedCell)

type Join =
  | done
  // This has the place of the backup that's to admit the newcomer next.
  | admitting(Int)
  | telling

pub type Running {
  controllers: List<ControllerMachine>,
  first_machine: FirstBackupMachine = FirstBackupMachine {},
  pub readonly chain: List<Backup<Int, 3>>,
  network: Network = Network.new(),
  checker: Checker = Checker.new(),
  stage: Stage = :idle,
  // Whether the next recovery has the whole cell on one machine.
  pub recovers_at_once: Bool = false,
  is_paused: Bool = false,
  // The latest recovery as it was just before it finished, unless it was abandoned.
  saved_recovery: Recovery<Int, 3>? = none,
  join: Join = :done,
  // How many of the parts that recoveries rebuilt were found to be outdated.
  pub readonly parts_kept_out: Int = 0,
}

pub fn Running.new(size: Int = 3) -> Running {
  cell = NumberedCell.new(size)
  var running = Running { controllers: [], chain: cell.backups }
  for empty in cell.tables { running.add_controller(empty) }
  running
}

fn Running.add_controller(edit self, empty: Table<Int, 3>) {
  @controllers.push(ControllerMachine.new(empty))
  @checker.add_controller()
}

pub fn Running.live_table(self, controller: Int) -> Table<Int, 3>? { @controllers[controller].live }

pub fn Running.change(edit self, controller: Int, key: Int, value: Value?) {
  if @is_paused or (controller == @controllers.size - 1 and @join is :admitting(_)) { return }
  edit machine = @controllers[controller]
  edit live = machine.live else return
  update = if value is some(stored) { live.put(key, stored) } else { live.remove(key) else return }
  @checker.note_change(controller, key, value)
  machine.keep(update)
  @network.send(update_message(first, update))
}

// Returns whether a backup took the message.
fn Running.receive(edit self, message: Message) -> Bool {
  edit backup = @chain.get(message.to) else return false
  match message.content {
    :install(newer) => return @use_backup(newer)
    :admission(empty) => _ = backup.admit(empty)
    :notice(notice, size) => _ = backup.accept(notice) catch refusal {
      has_grown = backup.history(size) is not none
      expect if has_grown { refusal is :not_one_cell } else { refusal is :disagreement(_) }
      return false
    }
    :update(encoded) => {
      if @is_paused { return false }
      update = read_update(encoded)
      _ = backup.apply(update) catch refusal {
        expect refusal is :out_of_order(_) | :superseded
        return false
      }

      edit machine = @controllers[update.controller]
      if message.to == first {
        @first_machine.keep(update)
      } else {
        @checker.note_acknowledged(update)
        machine.hear_acknowledged(update)
        if not machine.keeps_acknowledged { @first_machine.hear_acknowledged(update) }
      }
    }
  }

  if message.to == first { @network.send(Message { ..message, to: second }) }
  true
}

fn Running.lost_tables(self) -> List<Controller> {
  List
    .filled_by(@controllers.size, at => Controller(at))
    .filter(at => @controllers[at].live is none)
}

fn Running.losses(self) -> Int { @lost_tables().size + 2 - @chain.size }

// Parts are numbered with the tables first, and then the backups.
pub fn Running.lose(edit self, part: Int) {
  controllers = @controllers.size
  if @losses() == 2 or part >= controllers + @chain.size { return }
  @abandon_recovery()
  if @join is :admitting(_) { @join = :admitting(first) }
  if part < controllers {
    @controllers[part].drop_table()
    return
  }

  _ = @chain.remove(part - controllers)
  if part - controllers == first {
    @first_machine = FirstBackupMachine {}
    @network.lose_first_backup()
  }
}

fn Running.abandon_recovery(edit self) {
  if @stage is not :idle { @saved_recovery = none }
  @stage = :idle
}

pub fn Running.restart_controller(edit self, controller: Int) {
  if @controllers[controller].saved is none { return }
  saves_each_change = @controllers[controller].saves_each_change
  if not saves_each_change {
    if @losses() == 2 { return }  // This could be a third loss.
    @abandon_recovery()
    @network.close_connections(controller)
  }

  saved = @controllers[controller].restart()
  if saved == Table<Int, 3>.new(controller, controller + 1, saved.history.nonce) {
    for edit backup in @chain { _ = backup.admit(saved) }
  }

  @deliver_kept()
  if not @use_table(saved) {
    expect not saves_each_change
    @controllers[controller].drop_table()
  }
}

pub fn Running.restart_backup(edit self, place: Int) {
  @is_paused = false
  if place == first { @first_machine.restart() }
}

// The recovery's machine doesn't know how far it had got, so it finishes again.
pub fn Running.restart_recovery(edit self) {
  @stage = :idle
  recovery = @saved_recovery else return
  for controller in @lost_tables() { @network.close_connections(controller) }
  @stage = :visiting(recovery)
}

// A join is finished on the survivors before any recovery begins.
pub fn Running.take_step(edit self, edit rng: random.Rng) {
  match @join {
    :admitting(to) => @join = @admit(to, edit rng)
    :telling => @join = @tell_a_table(edit rng)
    :done => @take_recovery_step(edit rng)
  }
}

fn Running.is_whole(self) -> Bool { @losses() == 0 and @join == :done }

pub fn Running.begin_join(edit self, nonce: u64) {
  if not @is_whole() { return }
  size = @controllers.size
  @add_controller(Table.new(size, size + 1, nonce))
  @join = :admitting(first)
}

fn Running.admit(edit self, to: Int, edit rng: random.Rng) -> Join {
  if to == @chain.size { return :telling }

  newcomer = @controllers.size - 1
  history = @controllers[newcomer].live?.history else @chain[first].history(newcomer) else {
    // No survivor knows of the lost newcomer, and we wait until no admission can still arrive.
    @controllers.truncate(newcomer)
    @checker.drop_last_controller()
    @network.drop_admissions(newcomer)
    return :done
  }

  message = Message { to, content: :admission(Table.new(newcomer, newcomer + 1, history.nonce)) }
  @network.send(message)
  :admitting(if rng.chance(0.5) and @receive(message) { to + 1 } else { to })
}

fn Running.tell_a_table(edit self, edit rng: random.Rng) -> Join {
  size = @controllers.size
  edit told = @controllers[rng.below(size)]
  if edit told.live is some(live) { live.grow_cell_to(size) }
  told.save()
  tables = @controllers.filter_map(machine => machine.live)
  if tables.all(each => each.controller_count == size) { :done } else { :telling }
}

fn Running.take_recovery_step(edit self, edit rng: random.Rng) {
  @stage = match replace(edit @stage, :idle) {
    :idle => {
      if @losses() == 0 { return }
      @saved_recovery = none
      if @recovers_at_once {
        @stage = @recover_at_once()
        return
      }

      for edit machine in @controllers {
        machine.keeps_acknowledged = true
        machine.save()
      }

      :copying([])
    }
    :copying(copies) => @copy_or_begin(copies, edit rng)
    :visiting(recovery) => @visit_or_finish(recovery, edit rng)
    :notifying(rebuilt, to) => @notify(rebuilt, to, edit rng)
    :replacing(backups, rebuilt) => @replace_a_backup(backups, rebuilt, edit rng)
    :installing(rebuilt) => @install_a_part(rebuilt, edit rng)
  }
}

fn Running.copy_or_begin(edit self, copies: [Backup<Int, 3>], edit rng: random.Rng) -> Stage {
  uncopied = @chain.filter(backup => not copies.any(each => each.parity == backup.parity))
  if rng.choice(uncopied) is some(backup) { return :copying(copies + [backup]) }

  var recovery = Recovery.begin(@controllers.size, @lost_tables(), copies)
  @checker.note_copies(copies)
  for controller in @lost_tables() {
    @catch_up(edit recovery, @first_machine.kept_from(controller))
  }

  :visiting(recovery)
}

fn Running.catch_up(edit self, edit recovery: Recovery<Int, 3>, updates: [Update<Int, 3>]) {
  for update in updates {
    if recovery.apply(update) == :applied { @checker.note_known(update.controller, update.number) }
    @checker.expect_small(recovery)
  }
}

fn Running.visit_or_finish(
  edit self,
  take recovery: Recovery<Int, 3>,
  edit rng: random.Rng,
) -> Stage {
  controller = rng.choice(recovery.awaited()) else {
    @saved_recovery = recovery
    return :notifying(recovery.finish(), first)
  }

  @catch_up(edit recovery, @controllers[controller].kept)
  edit machine = @controllers[controller]
  live = machine.live else panic("only survivors are awaited")
  recovery.hand_in(live)
  @checker.note_known(controller, live.history.count)
  @checker.expect_small(recovery)
  machine.keeps_acknowledged = false
  :visiting(recovery)
}

fn is_behind(backup: Backup<Int, 3>, other: Backup<Int, 3>, controllers: Int) -> Bool {
  for controller in 0..controllers {
    count = backup.history(controller)?.count else panic("it's in the cell")
    if other.history(controller) is some(history) and count < history.count { return true }
  }

  false
}

fn Running.notify(edit self, rebuilt: Rebuilt<Int, 3>, to: Int, edit rng: random.Rng) -> Stage {
  if to == @chain.size {
    return :installing(Cell { tables: rebuilt.tables, backups: rebuilt.backups })
  }

  if rebuilt.backups.any(backup => is_behind(@chain[to], backup, @controllers.size)) {
    return :notifying(rebuilt, to)
  }

  message = Message { to, content: :notice(rebuilt.notice, @controllers.size) }
  @network.send(message)
  if rng.chance(0.5) { return :notifying(rebuilt, to) }  // It's still on its way.
  if @receive(message) { return :notifying(rebuilt, to + 1) }
  if to == first { :idle } else { :notifying(rebuilt, to) }
}

fn Running.recover_at_once(edit self) -> Stage {
  @is_paused = false
  @deliver_kept()
  @is_paused = true

  var cell = Cell { tables: @controllers.filter_map(machine => machine.live), backups: @chain }
  cell.recover()
  survivors = @chain.map(backup => cell.backups[Int(backup.parity)])
  cell.tables.retain(each => @live_table(each.controller) is none)
  cell.backups.retain(backup => not survivors.has(backup))
  :replacing(survivors, cell)
}

fn Running.replace_a_backup(
  edit self,
  backups: [Backup<Int, 3>],
  rebuilt: NumberedCell,
  edit rng: random.Rng,
) -> Stage {
  newer = backups.first() else return :installing(rebuilt)
  message = Message { to: @chain.size - backups.size, content: :install(newer) }
  @network.send(message)
  if rng.chance(0.5) { return :replacing(backups, rebuilt) }  // It's still on its way.
  if @receive(message) { :replacing(backups[1..], rebuilt) } else { :idle }
}

fn Running.install_a_part(edit self, take rebuilt: NumberedCell, edit rng: random.Rng) -> Stage {
  @is_paused = false
  if rng.chance(0.5) {
    if rebuilt.backups.pop() is some(backup) and not @use_backup(backup) { @parts_kept_out += 1 }
  } else if rebuilt.tables.pop() is some(each) {
    @controllers[each.controller].keeps_acknowledged = false
    if not @use_table(each) { @parts_kept_out += 1 }
  }

  if rebuilt.tables.size + rebuilt.backups.size == 0 { :idle } else { :installing(rebuilt) }
}

// This and `use_backup` are README.md's rule. They return whether the part went into use.
fn Running.use_table(edit self, take offered: Table<Int, 3>) -> Bool {
  controller = offered.controller
  if @chain.any(backup => backup.history(controller) != offered.history) { return false }
  if @live_table(controller) is some(live) and live.history != offered.history { return false }

  if @join is not :admitting(_) { offered.grow_cell_to(@controllers.size) }
  edit machine = @controllers[controller]
  @checker.expect_current_table(offered)
  machine.live = offered
  machine.save()
  true
}

fn Running.use_backup(edit self, take offered: Backup<Int, 3>) -> Bool {
  // One from before a join has no history for the newcomer.
  if offered.controller_count() != @controllers.size { return false }

  if @chain.is_empty() { return @start_chain(offered) }
  if not catches_up(edit offered, @first_machine.kept) { return false }
  place =
    @chain.find_where(each => each.parity == offered.parity) else return @extend_chain(offered)
  @replace_backup(place, offered)
}

// With no backup in use, the controllers send their own updates and histories.
fn Running.start_chain(edit self, take offered: Backup<Int, 3>) -> Bool {
  kept = @controllers.flat_map(machine => machine.kept)
  if not catches_up(edit offered, kept) { return false }
  if histories(offered) != @controllers.filter_map(machine => machine.live?.history) {
    return false
  }

  @checker.expect_current_backup(offered)
  @chain.push(offered)
  for update in kept { @first_machine.keep(update) }
  true
}

fn Running.extend_chain(edit self, offered: Backup<Int, 3>) -> Bool {
  if histories(offered) != histories(@chain[first]) { return false }

  @checker.expect_current_backup(offered)
  @chain.push(offered)
  true
}

fn Running.replace_backup(edit self, place: Int, offered: Backup<Int, 3>) -> Bool {
  if not @chain.all(backup => adds_only_rebuilds(offered, backup)) { return false }

  @checker.expect_current_backup(offered)
  @chain[place] = offered
  true
}

// Their histories are equal, except that `newer` may have more at the end of a `rebuilt_at`.
fn adds_only_rebuilds(newer: Backup<Int, 3>, older: Backup<Int, 3>) -> Bool {
  wanted = histories(newer)
  var held = histories(older)
  if held.size != wanted.size { return false }
  for controller, edit history in held {
    history.rebuilt_at.grow_to(wanted[controller].rebuilt_at.size, history.count)
  }

  held == wanted
}

fn catches_up(edit backup: Backup<Int, 3>, updates: [Update<Int, 3>]) -> Bool {
  for update in updates {
    _ = backup.apply(update) catch _ { return false }
  }

  true
}

fn histories(backup: Backup<Int, 3>) -> List<History> {
  List.filled_by(backup.controller_count(), at => backup.history(at) else panic("it's in the cell"))
}

// Takes the rest of the steps of the recovery that's under way.
pub fn Running.end_recovery(edit self, edit rng: random.Rng) {
  while @stage is not :idle { @take_step(edit rng) }
}

// Each sender sends again what it has kept, and this time it arrives.
pub fn Running.deliver_kept(edit self) {
  for to in [first, second] { @deliver_kept_to(to) }
}

pub fn Running.deliver_kept_to(edit self, to: Int) {
  kept = if to == first { @controllers.flat_map(each => each.kept) } else { @first_machine.kept }
  for update in kept { _ = @receive(update_message(to, update)) }
}

// Every message that was ever sent arrives, and so does whatever that makes a backup pass on.
pub fn Running.deliver_all(edit self) {
  for to in [first, second] {
    for message in @network.messages_to(to) { _ = @receive(message) }
  }
}

// Once the network behaves, any join or recovery ends, and every update is acknowledged.
pub fn Running.settle(edit self, edit rng: random.Rng) {
  for _ in 0..200 {
    @deliver_kept()
    if @is_whole() { break }
    @take_step(edit rng)
  }

  expect @is_whole()
  @checker.expect_settled(@controllers.filter_map(machine => machine.live), @chain)
}

pub fn Running.take_random_turn(edit self, edit rng: random.Rng) {
  controller = rng.below(@controllers.size)
  match rng.below(50) {
    0 => @abandon_recovery()
    1..=3 => @lose(rng.below(@controllers.size + 2))
    4..=6 => @change(controller, rng.below(4), none)
    7..=13 => @change(controller, rng.below(4), [u8(rng.below(256)), 0, 1])
    14 => @deliver_kept()
    15..=31 => @take_step(edit rng)
    else => if @network.pick(edit rng) is some(message) { _ = @receive(message) }
  }
}

pub fn Running.restart_at_random(edit self, edit rng: random.Rng) {
  controller = rng.below(@controllers.size)
  match rng.below(6) {
    0 => {
      @controllers[controller].saves_each_change = rng.chance(0.5)
      @controllers[controller].save()
    }
    1 => @restart_recovery()
    2 => @restart_backup(first)
    3 => @restart_backup(second)
    else => @restart_controller(controller)
  }
}
