// This file is only here for its proofs, and the package's users can't import it.

must only panic explicitly

import bytes { Bytes }
import xxh
import ./fusion {
  Backup, Controller, ControllerCount, NotAWholeCell, RecoveryRefused, Table, UpdateRefused,
}

type Value = [u8; 16]

// The package's main promise, in terms of its calls alone. A Cell delivers each update to both
// backups. After any run of changes and recoveries, nothing has been refused, and each table holds
// just what was put in it.
pub type Cell { pub readonly tables: List<Table<Text, 16>>, backups: List<Backup<Text, 16>> }
  claim fusion.are_backups_of(@backups, @tables)

pub fn Cell.new(size: ControllerCount, nonce: u64) -> Cell fails NotAWholeCell {
  claim succeeds and result.tables.size == size
  claim if succeeds {
    every each in result.tables { each.entries.is_empty() }
  }

  var tables = List<Table<Text, 16>>()
  for at in 0..size {
    invariant tables.size == at

    tables.push(Table.new(at, size, nonce))
  }

  Cell { backups: [Backup.new(:plain, tables), Backup.new(:weighted, tables)], tables }
}

pub fn Cell.put(edit self, controller: Controller, key: Text, value: Value) fails UpdateRefused {
  require controller < @tables.size
  claim succeeds and @differs_at_most_in(old self, controller, key)
  claim @tables[controller].entries.get(key) == value

  update = @tables[controller].put(key, value)
  _ = @backups[0].apply(update)
  _ = @backups[1].apply(update)
}

pub fn Cell.remove(edit self, controller: Controller, key: Text) fails UpdateRefused {
  require controller < @tables.size
  claim succeeds and @differs_at_most_in(old self, controller, key)
  claim not @tables[controller].entries.has(key)

  update = @tables[controller].remove(key) else return
  _ = @backups[0].apply(update)
  _ = @backups[1].apply(update)
}

spec fn Cell.differs_at_most_in(self, before: Cell, controller: Controller, key: Text) -> Bool {
  @tables.size == before.tables.size and every at, each in @tables {
    every other: Text {
      (at == controller and other == key)
        or each.entries.get(other) == before.tables[at].entries.get(other)
    }
  }
}

// Parts are numbered with the tables first, and then the backups. `second` counts those that are
// left, and a number past the end loses nothing.
pub fn Cell.lose_and_recover(edit self, first: Size, second: Size) fails RecoveryRefused {
  claim succeeds and @tables.size == old @tables.size
  claim every at, each in @tables { each.entries == (old @tables)[at].entries }

  var tables = copy @tables, backups = copy @backups
  lose(edit tables, edit backups, first)
  lose(edit tables, edit backups, second)
  prove fusion.are_survivors_of(tables, backups, @tables)

  fusion.recover(edit tables, edit backups)
  self = Cell { tables, backups }
}

// The same, but the first recovery is only partly installed before any two parts are missing again.
// A surviving backup that it didn't reach is as it was.
pub fn Cell.recover_in_two_tries(
  edit self,
  lost: [Size; 2],
  is_reached: [Bool; 2],
  lost_next: [Size; 2],
) fails RecoveryRefused {
  claim succeeds and @tables.size == old @tables.size
  claim every at, each in @tables { each.entries == (old @tables)[at].entries }

  var tables = copy @tables, backups = copy @backups
  lose(edit tables, edit backups, lost[0])
  lose(edit tables, edit backups, lost[1])
  prove fusion.are_survivors_of(tables, backups, @tables)

  old_backups = copy backups
  fusion.recover(edit tables, edit backups)
  spec recovered = tables
  for backup in old_backups {
    // Old or new, both backups protect the recovered tables.
    invariant backups.size == 2 and backups[0].parity == :plain and backups[1].parity == :weighted
    invariant every each in backups { each.protects(recovered) }

    at = if backup.parity == :plain { 0 } else { 1 }
    if not is_reached[at] { backups[at] = backup }
  }

  lose(edit tables, edit backups, lost_next[0])
  lose(edit tables, edit backups, lost_next[1])
  prove fusion.are_survivors_of(tables, backups, recovered)

  fusion.recover(edit tables, edit backups)
  self = Cell { tables, backups }
}

fn lose(edit tables: List<Table<Text, 16>>, edit backups: List<Backup<Text, 16>>, part: Size) {
  // Otherwise the claims on recovering could hold because nothing was lost.
  claim tables.size == old tables.size - if part < old tables.size { 1 } else { 0 }
  claim backups.size
    == old backups.size - if 0 <= part - old tables.size < old backups.size { 1 } else { 0 }

  if part < tables.size {
    _ = tables.remove(part)
  } else if part - tables.size < backups.size {
    _ = backups.remove(part - tables.size)
  }
}

pub fn Cell.slot_count(self, is_weighted: Bool) -> Size {
  claim any each in @tables { each.entries.size == result }
  claim every each in @tables { each.entries.size <= result }

  @backups[if is_weighted { 1 } else { 0 }].slot_count()
}

// However large the table is, `put` hashes just the value and the key.
//
// These claims can't go on `put`, or on any public function that encodes a key of its caller's
// type. That encoding may hash too, so `stet add` couldn't prove them, and would fail.
fn put_with_little_hashing<K: Bytes<bytes.Anywhere> + Key + Copy + Owned, n>(put: Put<K, n>) {
  claim xxh.xxh64.calls.size <= 2
  claim before xxh.xxh64(hashed, _) { hashed == put.value or hashed == bytes.encode(put.key) }

  var changed = copy put.target
  _ = changed.put(put.key, put.value)
}

pub data Put<K: Key + Copy + Owned, n> { target: Table<K, n>, key: K, value: [u8; n] }

// A generic function is only proved for the types that it's called with.
pub fn prove_little_hashing(
  small: Put<u32, 1>,
  large: Put<u32, 65_536>,
  number: Put<Int, 100>,
  text: Put<Text, 16>,
) {
  put_with_little_hashing(small)
  put_with_little_hashing(large)
  put_with_little_hashing(number)
  put_with_little_hashing(text)
}
