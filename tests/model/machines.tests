// What each machine holds and saves, as README.md's "Saving and restarting" says. Both backups are
// saved before each answer, so they need no second copy, and the second's machine needs no type.
import fusion { Controller, Table, Update }

pub data ControllerMachine {
  live: Table<Int, 3>?,
  kept: List<Update<Int, 3>> = [],
  keeps_acknowledged: Bool = false,
  saved: ControllerSave?,
  saves_each_change: Bool = false,
}

pub data ControllerSave {
  live: Table<Int, 3>,
  kept: List<Update<Int, 3>> = [],
  keeps_acknowledged: Bool = false,
}

pub fn ControllerMachine.new(empty: Table<Int, 3>) -> ControllerMachine {
  ControllerMachine { live: empty, saved: ControllerSave { live: empty } }
}

pub fn ControllerMachine.keep(edit self, update: Update<Int, 3>) {
  @kept.push(update)
  if @saves_each_change { @save() }
}

pub fn ControllerMachine.hear_acknowledged(edit self, update: Update<Int, 3>) {
  if not @keeps_acknowledged { @kept.retain(each => each.number > update.number) }
}

pub fn ControllerMachine.save(edit self) {
  @saved =
    @live.map(live => ControllerSave { live, kept: @kept, keeps_acknowledged: @keeps_acknowledged })
}

// Returns the table that it saved, which isn't in use until it has passed the rule.
pub fn ControllerMachine.restart(edit self) -> Table<Int, 3> {
  saved = @saved else panic("a machine whose table is lost has nothing to restart from")
  @live = none
  @kept = saved.kept
  @keeps_acknowledged = saved.keeps_acknowledged
  saved.live
}

pub fn ControllerMachine.drop_table(edit self) {
  @live = none
  @kept.clear()
  @save()
}

pub data FirstBackupMachine {
  kept: List<Update<Int, 3>> = [],
  saved: List<Update<Int, 3>> = [],
  // The lost tables whose acknowledged updates a recovery has asked it to keep. Like its backup,
  // this is always saved.
  keeps_acknowledged_from: List<Controller> = [],
}

pub fn FirstBackupMachine.keep(edit self, update: Update<Int, 3>) {
  @kept.push_unique(update)
  @saved = @kept
}

pub fn FirstBackupMachine.kept_from(self, controller: Int) -> List<Update<Int, 3>> {
  @kept.filter(update => update.controller == controller)
}

pub fn FirstBackupMachine.hear_acknowledged(edit self, update: Update<Int, 3>) {
  if @keeps_acknowledged_from.has(update.controller) { return }
  @kept.retain(each => each.controller != update.controller or each.number > update.number)
}

pub fn FirstBackupMachine.restart(edit self) { @kept = @saved }
