// This module is only here for its proofs, and the package's users can't import it. This file
// proves that no call can panic, and each part proves other promises by making the real calls.

part proved/cell, proved/recovering_cell, proved/size_changes, proved/hashing

// This covers the package too.
must only panic explicitly

import bytes { Bytes }
import xxh
import ./fusion {
  Backup, CellTooSmall, Controller, ControllerCount, NotAWholeCell, Recovery, RecoveryRefused,
  Table, TableAwaited, Update, UpdateRefused,
}

// Proves that no public call can panic. The `must` line at the top only covers a generic function
// for the types that it's called with, and says nothing if one is never called.
//
// When you add a public call to the package, add a line for it here. test/every_call.sh fails until
// you do, and looks for the call's full name. The order and the answers don't matter, since this
// never runs, and each call is proved for all arguments.
fn make_every_call<K: Bytes<bytes.Anywhere> + Key + Copy + Owned, n>(key: K, value: [u8; n])
    fails CellTooSmall | NotAWholeCell | RecoveryRefused | TableAwaited | UpdateRefused {
  var live: Table<K, n> = Table.new(0, 1, nonce: 7)
  update = Table.put(edit live, key, value)
  _ = Table.remove(edit live, key)
  Table.grow_cell_to(edit live, 1)
  Table.correct_cell_size(edit live, 1)

  var backup = Backup.new(:plain, [live])
  _ = Backup.apply(edit backup, update)
  _ = Backup.admit(edit backup, live)
  _ = Backup.slot_count(backup)
  _ = Backup.controller_count(backup)
  _ = Backup.history(backup, 0)
  Backup.shrink_to_fit(edit backup)

  var recovery = Recovery.begin(1, [], [backup])
  _ = Recovery.awaited(recovery)
  _ = Recovery.slot_count(recovery)
  _ = Recovery.apply(edit recovery, update)
  Recovery.hand_in(edit recovery, live)
  var rebuilt = Recovery.finish(recovery)
  _ = Backup.accept(edit backup, rebuilt.notice)

  fusion.recover(edit rebuilt.tables, edit rebuilt.backups)
}

// These are the types that Stet picks when it checks the package by itself, and then a Cell's. Each
// new type has all of the package's claims proved again, which takes about half a minute.
pub fn prove_no_panics(number: Int, text: Text)
    fails CellTooSmall | NotAWholeCell | RecoveryRefused | TableAwaited | UpdateRefused {
  make_every_call(number, [0; 1])
  make_every_call(number, [0; 3])
  make_every_call(number, [0; 16])
  make_every_call(text, [0; 16])
}

// The parts share these.

type Value = [u8; 16]

// No value means a removal.
fn put_or_remove(edit changed: Table<Text, 16>, key: Text, value: Value?) -> Update<Text, 16>? {
  if value is some(stored) { changed.put(key, stored) } else { changed.remove(key) }
}

spec fn differ_at_most_in(
  after: [Table<Text, 16>],
  before: [Table<Text, 16>],
  controller: Controller,
  key: Text,
) -> Bool {
  after.size == before.size and every at, each in after {
    every other: Text {
      (at == controller and other == key)
        or each.entries.get(other) == before[at].entries.get(other)
    }
  }
}
