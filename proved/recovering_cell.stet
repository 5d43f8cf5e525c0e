// The main promise again, for a stepwise recovery.

part of proved

// A Cell that goes on changing during a stepwise recovery. Each update goes to the surviving
// backups and to the recovery, even a late one from a lost table, which is never handed in.
pub type RecoveringCell {
  pub readonly tables: List<Table<Text, 16>>,
  backups: List<Backup<Text, 16>>,
  pub readonly recovery: Recovery<Text, 16>,
  // These two are only for the claims. A table is known as it was handed in, or else as it is now.
  known: List<Table<Text, 16>>,
  is_in: List<Bool>,
}
  claim fusion.is_whole_cell(@tables) and @backups.size <= 2
  claim every backup in @backups { backup.is_backup_of(@tables) }
  claim @recovery.is_level_with(@known) and @recovery.has_histories_of(@known)
  claim @is_in.size == @tables.size
    and every at, is_in in @is_in { is_in == @recovery.has_table(at) }
  claim @known.size == @tables.size and every at, each in @tables {
    each.history.nonce == @known[at].history.nonce
      and each.history.rebuilt_at == @known[at].history.rebuilt_at
      and (@recovery.has_table(at) or identical(each, @known[at]))
  }

pub fn Cell.begin_recovery(
  self,
  lost: [Controller],
  has_plain: Bool,
  has_weighted: Bool,
) -> RecoveringCell fails RecoveryRefused {
  spec backups_left = (if has_plain { 1 } else { 0 }) + (if has_weighted { 1 } else { 0 })

  claim succeeds
    == (lost.size <= backups_left
      and lost.all_distinct(each => each)
      and lost.all(each => each < @tables.size))
  claim if succeeds {
    identical(result.tables, @tables) and result.backups.size == backups_left
  }

  var backups = List<Backup<Text, 16>>()
  if has_plain { backups.push(@backups[0]) }
  if has_weighted { backups.push(@backups[1]) }
  recovery = Recovery.begin(@tables.size, lost, backups)
  RecoveringCell {
    tables: @tables,
    backups,
    recovery,
    known: @tables,
    is_in: List.filled(@tables.size, false),
  }
}

// No value means a removal.
pub fn RecoveringCell.change(edit self, controller: Controller, key: Text, value: Value?)
    fails UpdateRefused {
  require controller < @tables.size
  claim succeeds and differ_at_most_in(@tables, old @tables, controller, key)
  claim @tables[controller].entries.get(key) == value

  update = change_table(edit @tables, controller, key, value) else return
  for at, edit backup in @backups {
    invariant every done in 0..at { @backups[done].is_backup_of(@tables) }

    _ = backup.apply(update)
  }

  _ = @recovery.apply(update)
  if not @is_in[controller] { @known[controller] = @tables[controller] }
}

fn change_table(
  edit tables: List<Table<Text, 16>>,
  controller: Controller,
  key: Text,
  value: Value?,
) -> Update<Text, 16>? {
  proved require controller < tables.size
  claim differ_at_most_in(tables, old tables, controller, key)
  claim tables[controller].entries.get(key) == value
  claim identical(tables, (old tables).with_item_at(controller, tables[controller]))
  claim if result is some(update) {
    update.describes((old tables)[controller], tables[controller])
  } else {
    identical(tables, old tables)
  }

  put_or_remove(edit tables[controller], key, value)
}

pub fn RecoveringCell.hand_in(edit self, controller: Controller) fails RecoveryRefused {
  require controller < @tables.size
  claim succeeds == (old @recovery).awaits(controller) and not @recovery.awaits(controller)
  claim identical(@tables, old @tables)

  @recovery.hand_in(@tables[controller])
  @is_in[controller] = true
}

// Returns the tables with the rebuilt ones in their places, and the backups that survived.
pub fn RecoveringCell.finish(self) -> (List<Table<Text, 16>>, List<Backup<Text, 16>>)
    fails TableAwaited | RecoveryRefused {
  claim succeeds == @recovery.awaits_none()
  claim if succeeds {
    result.0.size == @tables.size and result.1.size == @backups.size
  }

  claim if succeeds {
    every at, each in result.0 { each.holds_same_as(@tables[at]) }
  }

  claim if succeeds {
    every backup in result.1 { backup.is_backup_of(result.0) }
  }

  // Otherwise those could hold because the lost tables were still there.
  claim if succeeds {
    every at, each in result.0 {
      each.history.rebuilt_at.size
        == @tables[at].history.rebuilt_at.size + if @recovery.has_table(at) { 0 } else { 1 }
    }
  }

  rebuilt = @recovery.finish()
  var tables = copy @tables, backups = copy @backups
  if rebuilt.tables.size > 0 { tables[rebuilt.tables[0].controller] = rebuilt.tables[0] }
  if rebuilt.tables.size > 1 { tables[rebuilt.tables[1].controller] = rebuilt.tables[1] }
  prove every at, each in tables {
    if @recovery.has_table(at) {
      identical(each, @tables[at])
    } else {
      any other in rebuilt.tables { identical(each, other) and other.controller == at }
    }
  } by {
    prove not @recovery.awaits(at)
  }

  prove every at, each in tables { each.holds_same_as(@tables[at]) }
  prove every backup in @backups { rebuilt.notice.brings_up(backup, @tables, tables) }
  for at, edit backup in backups {
    invariant every done in 0..at { backups[done].is_backup_of(tables) }

    _ = backup.accept(rebuilt.notice)
  }

  (tables, backups)
}
