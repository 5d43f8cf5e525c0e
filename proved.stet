// This file is only here for its proofs, and the package's users can't import it.

// This covers the package too.
must only panic explicitly

import bytes { Bytes }
import xxh
import ./fusion {
  Backup, CellTooSmall, Controller, ControllerCount, NotAWholeCell, Recovery, RecoveryRefused,
  Table, TableAwaited, Update, UpdateRefused,
}

type Value = [u8; 16]

// The package's main promise, in terms of its calls alone. A Cell delivers each update to both
// backups. After any run of changes, joins and recoveries, nothing has been refused, and each table
// holds just what was put in it.
pub type Cell { pub readonly tables: List<Table<Text, 16>>, backups: List<Backup<Text, 16>> }
  claim fusion.are_backups_of(@backups, @tables)

pub fn Cell.new(size: ControllerCount, nonce: u64) -> Cell fails NotAWholeCell {
  claim succeeds and result.tables.size == size
  claim if succeeds {
    every each in result.tables { each.entries.is_empty() }
  }

  var tables = List<Table<Text, 16>>()
  for at in 0..size {
    invariant tables.size == at

    tables.push(Table.new(at, size, nonce))
  }

  Cell { backups: [Backup.new(:plain, tables), Backup.new(:weighted, tables)], tables }
}

pub fn Cell.put(edit self, controller: Controller, key: Text, value: Value) fails UpdateRefused {
  require controller < @tables.size
  claim succeeds and differ_at_most_in(@tables, old @tables, controller, key)
  claim @tables[controller].entries.get(key) == value

  update = @tables[controller].put(key, value)
  _ = @backups[0].apply(update)
  _ = @backups[1].apply(update)
}

pub fn Cell.remove(edit self, controller: Controller, key: Text) fails UpdateRefused {
  require controller < @tables.size
  claim succeeds and differ_at_most_in(@tables, old @tables, controller, key)
  claim not @tables[controller].entries.has(key)

  update = @tables[controller].remove(key) else return
  _ = @backups[0].apply(update)
  _ = @backups[1].apply(update)
}

spec fn differ_at_most_in(
  after: [Table<Text, 16>],
  before: [Table<Text, 16>],
  controller: Controller,
  key: Text,
) -> Bool {
  after.size == before.size and every at, each in after {
    every other: Text {
      (at == controller and other == key)
        or each.entries.get(other) == before[at].entries.get(other)
    }
  }
}

// Takes both steps of a join.
pub fn Cell.join(edit self, nonce: u64) fails RecoveryRefused {
  require @tables.size < fusion.max_controllers
  claim succeeds and @tables.size == old @tables.size + 1
  claim every at, older in old @tables {
    identical(@tables[at].entries, older.entries) and identical(@tables[at].history, older.history)
  }

  claim identical(
    @tables[old @tables.size],
    Table<Text, 16>.new(old @tables.size, @tables.size, nonce),
  )

  newcomer = Table<Text, 16>.new(@tables.size, @tables.size + 1, nonce)
  _ = @backups[0].admit(newcomer)
  _ = @backups[1].admit(newcomer)
  for edit older in @tables { older.grow_cell_to(newcomer.controller_count) }
  @tables.push(newcomer)
}

// Nothing in a Cell's backups shows how it came by its tables, or when each of them joined.
pub proof fn tables_decide_the_backups(grown: Cell, other: Cell) {
  require identical(grown.tables, other.tables)
  claim identical(grown, other)
}

// A table ends up the same whether it's told its cell's size before a change or after it. So it's
// as if it had known from the start. No value means a removal.
pub fn told_before_and_after(
  start: Table<Text, 16>,
  size: ControllerCount,
  key: Text,
  value: Value?,
) -> (Table<Text, 16>, Table<Text, 16>) {
  claim identical(result.0, result.1)

  var early = copy start, late = copy start
  early.grow_cell_to(size)
  if value is some(stored) {
    _ = early.put(key, stored)
    _ = late.put(key, stored)
  } else {
    _ = early.remove(key)
    _ = late.remove(key)
  }

  late.grow_cell_to(size)
  (early, late)
}

// A table that's told any size, makes a change and is then corrected, is as if it had never been
// told. No value means a removal.
pub fn corrected_and_never_told(
  start: Table<Text, 16>,
  wrong_size: ControllerCount,
  key: Text,
  value: Value?,
) -> (Table<Text, 16>, Table<Text, 16>) fails CellTooSmall {
  claim succeeds and identical(result.0, result.1)

  var told = copy start, untold = copy start
  told.grow_cell_to(wrong_size)
  if value is some(stored) {
    _ = told.put(key, stored)
    _ = untold.put(key, stored)
  } else {
    _ = told.remove(key)
    _ = untold.remove(key)
  }

  told.correct_cell_size(start.controller_count)
  (told, untold)
}

// Parts are numbered with the tables first, and then the backups. `second` counts those that are
// left, and a number past the end loses nothing.
pub fn Cell.lose_and_recover(edit self, first: Size, second: Size) fails RecoveryRefused {
  claim succeeds and @tables.size == old @tables.size
  claim every at, each in @tables { each.entries == (old @tables)[at].entries }

  var tables = copy @tables, backups = copy @backups
  lose(edit tables, edit backups, first)
  lose(edit tables, edit backups, second)
  prove fusion.are_survivors_of(tables, backups, @tables)

  fusion.recover(edit tables, edit backups)
  self = Cell { tables, backups }
}

// The same, but the first recovery is only partly installed before any two parts are missing again.
// A surviving backup that it didn't reach is as it was.
pub fn Cell.recover_in_two_tries(
  edit self,
  lost: [Size; 2],
  is_reached: [Bool; 2],
  lost_next: [Size; 2],
) fails RecoveryRefused {
  claim succeeds and @tables.size == old @tables.size
  claim every at, each in @tables { each.entries == (old @tables)[at].entries }

  var tables = copy @tables, backups = copy @backups
  lose(edit tables, edit backups, lost[0])
  lose(edit tables, edit backups, lost[1])
  prove fusion.are_survivors_of(tables, backups, @tables)

  old_backups = copy backups
  fusion.recover(edit tables, edit backups)
  spec recovered = tables
  for backup in old_backups {
    // Old or new, both backups protect the recovered tables.
    invariant backups.size == 2 and backups[0].parity == :plain and backups[1].parity == :weighted
    invariant every each in backups { each.protects(recovered) }

    at = if backup.parity == :plain { 0 } else { 1 }
    if not is_reached[at] { backups[at] = backup }
  }

  lose(edit tables, edit backups, lost_next[0])
  lose(edit tables, edit backups, lost_next[1])
  prove fusion.are_survivors_of(tables, backups, recovered)

  fusion.recover(edit tables, edit backups)
  self = Cell { tables, backups }
}

fn lose(edit tables: List<Table<Text, 16>>, edit backups: List<Backup<Text, 16>>, part: Size) {
  // Otherwise the claims on recovering could hold because nothing was lost.
  claim tables.size == old tables.size - if part < old tables.size { 1 } else { 0 }
  claim backups.size
    == old backups.size - if 0 <= part - old tables.size < old backups.size { 1 } else { 0 }

  if part < tables.size {
    _ = tables.remove(part)
  } else if part - tables.size < backups.size {
    _ = backups.remove(part - tables.size)
  }
}

pub fn Cell.slot_count(self, is_weighted: Bool) -> Size {
  claim any each in @tables { each.entries.size == result }
  claim every each in @tables { each.entries.size <= result }

  @backups[if is_weighted { 1 } else { 0 }].slot_count()
}

// A Cell that goes on changing during a stepwise recovery. Each update goes to the surviving
// backups and to the recovery, even a late one from a lost table, which is never handed in.
pub type RecoveringCell {
  pub readonly tables: List<Table<Text, 16>>,
  backups: List<Backup<Text, 16>>,
  pub readonly recovery: Recovery<Text, 16>,
  // These two are only for the claims. A table is known as it was handed in, or else as it is now.
  known: List<Table<Text, 16>>,
  is_in: List<Bool>,
}
  claim fusion.is_whole_cell(@tables) and @backups.size <= 2
  claim every backup in @backups { backup.is_backup_of(@tables) }
  claim @recovery.is_level_with(@known) and @recovery.has_histories_of(@known)
  claim @is_in.size == @tables.size
    and every at, is_in in @is_in { is_in == @recovery.has_table(at) }
  claim @known.size == @tables.size and every at, each in @tables {
    each.history.nonce == @known[at].history.nonce
      and each.history.rebuilt_at == @known[at].history.rebuilt_at
      and (@recovery.has_table(at) or identical(each, @known[at]))
  }

pub fn Cell.begin_recovery(
  self,
  lost: [Controller],
  has_plain: Bool,
  has_weighted: Bool,
) -> RecoveringCell fails RecoveryRefused {
  spec backups_left = (if has_plain { 1 } else { 0 }) + (if has_weighted { 1 } else { 0 })

  claim succeeds
    == (lost.size <= backups_left
      and lost.all_distinct(each => each)
      and lost.all(each => each < @tables.size))
  claim if succeeds {
    identical(result.tables, @tables) and result.backups.size == backups_left
  }

  var backups = List<Backup<Text, 16>>()
  if has_plain { backups.push(@backups[0]) }
  if has_weighted { backups.push(@backups[1]) }
  recovery = Recovery.begin(@tables.size, lost, backups)
  RecoveringCell {
    tables: @tables,
    backups,
    recovery,
    known: @tables,
    is_in: List.filled(@tables.size, false),
  }
}

// No value means a removal.
pub fn RecoveringCell.change(edit self, controller: Controller, key: Text, value: Value?)
    fails UpdateRefused {
  require controller < @tables.size
  claim succeeds and differ_at_most_in(@tables, old @tables, controller, key)
  claim @tables[controller].entries.get(key) == value

  update = change_table(edit @tables, controller, key, value) else return
  for at, edit backup in @backups {
    invariant every done in 0..at { @backups[done].is_backup_of(@tables) }

    _ = backup.apply(update)
  }

  _ = @recovery.apply(update)
  if not @is_in[controller] { @known[controller] = @tables[controller] }
}

fn change_table(
  edit tables: List<Table<Text, 16>>,
  controller: Controller,
  key: Text,
  value: Value?,
) -> Update<Text, 16>? {
  proved require controller < tables.size
  claim differ_at_most_in(tables, old tables, controller, key)
  claim tables[controller].entries.get(key) == value
  claim identical(tables, (old tables).with_item_at(controller, tables[controller]))
  claim if result is some(update) {
    update.describes((old tables)[controller], tables[controller])
  } else {
    identical(tables, old tables)
  }

  if value is some(stored) {
    tables[controller].put(key, stored)
  } else {
    tables[controller].remove(key)
  }
}

pub fn RecoveringCell.hand_in(edit self, controller: Controller) fails RecoveryRefused {
  require controller < @tables.size
  claim succeeds == (old @recovery).awaits(controller) and not @recovery.awaits(controller)
  claim identical(@tables, old @tables)

  @recovery.hand_in(@tables[controller])
  @is_in[controller] = true
}

// Returns the tables with the rebuilt ones in their places, and the backups that survived.
pub fn RecoveringCell.finish(self) -> (List<Table<Text, 16>>, List<Backup<Text, 16>>)
    fails TableAwaited | RecoveryRefused {
  claim succeeds == @recovery.awaits_none()
  claim if succeeds {
    result.0.size == @tables.size and result.1.size == @backups.size
  }

  claim if succeeds {
    every at, each in result.0 { each.holds_same_as(@tables[at]) }
  }

  claim if succeeds {
    every backup in result.1 { backup.is_backup_of(result.0) }
  }

  // Otherwise those could hold because the lost tables were still there.
  claim if succeeds {
    every at, each in result.0 {
      each.history.rebuilt_at.size
        == @tables[at].history.rebuilt_at.size + if @recovery.has_table(at) { 0 } else { 1 }
    }
  }

  rebuilt = @recovery.finish()
  var tables = copy @tables, backups = copy @backups
  if rebuilt.tables.size > 0 { tables[rebuilt.tables[0].controller] = rebuilt.tables[0] }
  if rebuilt.tables.size > 1 { tables[rebuilt.tables[1].controller] = rebuilt.tables[1] }
  prove every at, each in tables {
    if @recovery.has_table(at) {
      identical(each, @tables[at])
    } else {
      any other in rebuilt.tables { identical(each, other) and other.controller == at }
    }
  } by {
    prove not @recovery.awaits(at)
  }

  prove every at, each in tables { each.holds_same_as(@tables[at]) }
  prove every backup in @backups { rebuilt.notice.brings_up(backup, @tables, tables) }
  for at, edit backup in backups {
    invariant every done in 0..at { backups[done].is_backup_of(tables) }

    _ = backup.accept(rebuilt.notice)
  }

  (tables, backups)
}

// However large the table is, `put` hashes just the value and the key.
//
// These claims can't go on `put`, or on any public function that encodes a key of its caller's
// type. That encoding may hash too, so `stet add` couldn't prove them, and would fail.
fn put_with_little_hashing<K: Bytes<bytes.Anywhere> + Key + Copy + Owned, n>(put: Put<K, n>) {
  claim xxh.xxh64.calls.size <= 2
  claim before xxh.xxh64(hashed, _) { hashed == put.value or hashed == bytes.encode(put.key) }

  var changed = copy put.target
  _ = changed.put(put.key, put.value)
}

pub data Put<K: Key + Copy + Owned, n> { target: Table<K, n>, key: K, value: [u8; n] }

// A generic function is only proved for the types that it's called with.
pub fn prove_little_hashing(
  small: Put<u32, 1>,
  large: Put<u32, 65_536>,
  number: Put<Int, 100>,
  text: Put<Text, 16>,
) {
  put_with_little_hashing(small)
  put_with_little_hashing(large)
  put_with_little_hashing(number)
  put_with_little_hashing(text)
}

// Proves that no public call can panic. The `must` line at the top only covers a generic function
// for the types that it's called with, and says nothing if one is never called.
//
// When you add a public call to the package, add a line for it here. test/every_call.sh fails until
// you do, and looks for the call's full name. The order and the answers don't matter, since this
// never runs, and each call is proved for all arguments.
fn make_every_call<K: Bytes<bytes.Anywhere> + Key + Copy + Owned, n>(key: K, value: [u8; n])
    fails CellTooSmall | NotAWholeCell | RecoveryRefused | TableAwaited | UpdateRefused {
  var live: Table<K, n> = Table.new(0, 1, nonce: 7)
  update = Table.put(edit live, key, value)
  _ = Table.remove(edit live, key)
  Table.grow_cell_to(edit live, 1)
  Table.correct_cell_size(edit live, 1)

  var backup = Backup.new(:plain, [live])
  _ = Backup.apply(edit backup, update)
  _ = Backup.admit(edit backup, live)
  _ = Backup.slot_count(backup)
  _ = Backup.controller_count(backup)
  _ = Backup.history(backup, 0)
  Backup.shrink_to_fit(edit backup)

  var recovery = Recovery.begin(1, [], [backup])
  _ = Recovery.awaited(recovery)
  _ = Recovery.slot_count(recovery)
  _ = Recovery.apply(edit recovery, update)
  Recovery.hand_in(edit recovery, live)
  var rebuilt = Recovery.finish(recovery)
  _ = Backup.accept(edit backup, rebuilt.notice)

  fusion.recover(edit rebuilt.tables, edit rebuilt.backups)
}

// These are the types that Stet picks when it checks the package by itself, and then a Cell's. Each
// new type has all of the package's claims proved again, which takes about half a minute.
pub fn prove_no_panics(number: Int, text: Text)
    fails CellTooSmall | NotAWholeCell | RecoveryRefused | TableAwaited | UpdateRefused {
  make_every_call(number, [0; 1])
  make_every_call(number, [0; 3])
  make_every_call(number, [0; 16])
  make_every_call(text, [0; 16])
}
