// A cell's machines, which follow README.md's "Sending updates" and "Saving and restarting".
import fusion { Backup, Controller, Table, Update }
import random
import ../cells { NumberedCell, Value }
import ./checker { Checker }
import ./machines { ControllerMachine, FirstBackupMachine }
import ./network { Message, Network, first, read_update, second, update_message }
import ./rule

pub data RunningCell {
  controllers: List<ControllerMachine> = [],
  // This leaves out a newcomer until step 2 of its join is over.
  admitted_count: Int,
  chain: List<Backup<Int, 3>>,
  first_machine: FirstBackupMachine = FirstBackupMachine {},
  is_paused: Bool = false,
  network: Network = Network.new(),
  checker: Checker = Checker.new(),
}

pub fn RunningCell.new(size: Int) -> RunningCell {
  parts = NumberedCell.new(size)
  var cell = RunningCell { admitted_count: size, chain: parts.backups }
  for empty in parts.tables { cell.add_controller(empty) }
  cell
}

pub fn RunningCell.add_controller(edit self, empty: Table<Int, 3>) {
  @controllers.push(ControllerMachine.new(empty))
  @checker.add_controller()
}

pub fn RunningCell.live_tables(self) -> List<Table<Int, 3>> {
  @controllers.filter_map(machine => machine.live)
}

pub fn RunningCell.lost_tables(self) -> List<Controller> {
  all = List.filled_by(@controllers.size, at => Controller(at))
  all.filter(controller => @controllers[controller].live is none)
}

pub fn RunningCell.losses(self) -> Int { @lost_tables().size + 2 - @chain.size }

// No value means a removal.
pub fn RunningCell.change(edit self, controller: Int, key: Int, value: Value?) {
  if @is_paused or controller >= @admitted_count { return }
  edit machine = @controllers[controller]
  edit live = machine.live else return
  update = if value is some(stored) { live.put(key, stored) } else { live.remove(key) else return }
  @checker.note_change(controller, key, value)
  machine.keep(update)
  @network.send(update_message(first, update))
}

// Returns whether a backup took the message. The first passes on just what it takes.
pub fn RunningCell.receive(edit self, message: Message) -> Bool {
  edit backup = @chain.get(message.to) else return false
  match message.content {
    :install(newer) => return rule.use_backup(edit self, newer)
    :admission(empty) => _ = backup.admit(empty)
    :notice(notice, size) => _ = backup.accept(notice) catch refusal {
      has_grown = backup.history(size) is not none
      expect if has_grown { refusal is :not_one_cell } else { refusal is :disagreement(_) }
      return false
    }
    :update(encoded) => if not @receive_update(message.to, read_update(encoded)) { return false }
  }

  if message.to == first { @network.send(Message { ..message, to: second }) }
  true
}

fn RunningCell.receive_update(edit self, place: Int, update: Update<Int, 3>) -> Bool {
  if @is_paused { return false }
  _ = @chain[place].apply(update) catch refusal {
    expect refusal is :out_of_order(_) | :superseded
    return false
  }

  if place == first { @first_machine.keep(update) } else { @acknowledge(update) }
  true
}

fn RunningCell.acknowledge(edit self, update: Update<Int, 3>) {
  @checker.note_acknowledged(update)
  @controllers[update.controller].hear_acknowledged(update)
  @first_machine.hear_acknowledged(update)
}

pub fn RunningCell.deliver_one(edit self, edit rng: random.Rng) {
  if @network.pick(edit rng) is some(message) { _ = @receive(message) }
}

// Each sender sends again what it has kept, and this time it arrives.
pub fn RunningCell.deliver_kept(edit self) {
  for to in [first, second] { @deliver_kept_to(to) }
}

pub fn RunningCell.deliver_kept_to(edit self, to: Int) {
  for update in @kept_for(to) { _ = @receive(update_message(to, update)) }
}

pub fn RunningCell.kept_for(self, to: Int) -> List<Update<Int, 3>> {
  if to == first { @controllers.flat_map(machine => machine.kept) } else { @first_machine.kept }
}

// Every message that was ever sent arrives, and so does whatever that makes a backup pass on.
pub fn RunningCell.deliver_all(edit self) {
  for to in [first, second] {
    for message in @network.messages_to(to) { _ = @receive(message) }
  }
}

// Parts are numbered with the tables first, and then the backups that are in the chain.
pub fn RunningCell.lose(edit self, part: Int) {
  if part < @controllers.size {
    @controllers[part].drop_table()
    return
  }

  place = part - @controllers.size
  _ = @chain.remove(place)
  if place == first {
    @first_machine = FirstBackupMachine {}
    @network.lose_first_backup()
  }
}

pub fn RunningCell.restart_controller(edit self, controller: Int) {
  saves_each_change = @controllers[controller].saves_each_change
  if not saves_each_change { @network.close_connections(controller) }

  saved = @controllers[controller].restart()
  if saved == Table<Int, 3>.new(controller, controller + 1, saved.history.nonce) {
    for edit backup in @chain { _ = backup.admit(saved) }
  }

  @deliver_kept()
  if not rule.use_table(edit self, saved) {
    expect not saves_each_change
    @controllers[controller].drop_table()
  }
}

pub fn RunningCell.restart_backup(edit self, place: Int) {
  @is_paused = false
  if place == first { @first_machine.restart() }
}
