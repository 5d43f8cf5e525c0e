// The package's main promise, in terms of its calls alone. After any run of changes, joins and
// recoveries, nothing has been refused, and each table holds just what was put in it.

part of proved

// A Cell delivers each update to both backups.
pub type Cell { pub readonly tables: List<Table<Text, 16>>, backups: List<Backup<Text, 16>> }
  claim fusion.are_backups_of(@backups, @tables)

pub fn Cell.new(size: ControllerCount, nonce: u64) -> Cell fails NotAWholeCell {
  claim succeeds and result.tables.size == size
  claim if succeeds {
    every each in result.tables { each.entries.is_empty() }
  }

  var tables = List<Table<Text, 16>>()
  for at in 0..size {
    invariant tables.size == at

    tables.push(Table.new(at, size, nonce))
  }

  Cell { backups: [Backup.new(:plain, tables), Backup.new(:weighted, tables)], tables }
}

pub fn Cell.put(edit self, controller: Controller, key: Text, value: Value) fails UpdateRefused {
  require controller < @tables.size
  claim succeeds and differ_at_most_in(@tables, old @tables, controller, key)
  claim @tables[controller].entries.get(key) == value

  update = @tables[controller].put(key, value)
  _ = @backups[0].apply(update)
  _ = @backups[1].apply(update)
}

pub fn Cell.remove(edit self, controller: Controller, key: Text) fails UpdateRefused {
  require controller < @tables.size
  claim succeeds and differ_at_most_in(@tables, old @tables, controller, key)
  claim not @tables[controller].entries.has(key)

  update = @tables[controller].remove(key) else return
  _ = @backups[0].apply(update)
  _ = @backups[1].apply(update)
}

pub fn Cell.slot_count(self, is_weighted: Bool) -> Size {
  claim any each in @tables { each.entries.size == result }
  claim every each in @tables { each.entries.size <= result }

  @backups[if is_weighted { 1 } else { 0 }].slot_count()
}

// Takes both steps of a join.
pub fn Cell.join(edit self, nonce: u64) fails RecoveryRefused {
  require @tables.size < fusion.max_controllers
  claim succeeds and @tables.size == old @tables.size + 1
  claim every at, older in old @tables {
    identical(@tables[at].entries, older.entries) and identical(@tables[at].history, older.history)
  }

  claim identical(
    @tables[old @tables.size],
    Table<Text, 16>.new(old @tables.size, @tables.size, nonce),
  )

  newcomer = Table<Text, 16>.new(@tables.size, @tables.size + 1, nonce)
  _ = @backups[0].admit(newcomer)
  _ = @backups[1].admit(newcomer)
  for edit older in @tables { older.grow_cell_to(newcomer.controller_count) }
  @tables.push(newcomer)
}

// Parts are numbered with the tables first, and then the backups. `second` counts those that are
// left, and a number past the end loses nothing.
pub fn Cell.lose_and_recover(edit self, first: Size, second: Size) fails RecoveryRefused {
  claim succeeds and @tables.size == old @tables.size
  claim every at, each in @tables { each.entries == (old @tables)[at].entries }

  var tables = copy @tables, backups = copy @backups
  lose(edit tables, edit backups, first)
  lose(edit tables, edit backups, second)
  prove fusion.are_survivors_of(tables, backups, @tables)

  fusion.recover(edit tables, edit backups)
  self = Cell { tables, backups }
}

// The same, but the first recovery is only partly installed before any two parts are missing again.
// A surviving backup that it didn't reach is as it was.
pub fn Cell.recover_in_two_tries(
  edit self,
  lost: [Size; 2],
  is_reached: [Bool; 2],
  lost_next: [Size; 2],
) fails RecoveryRefused {
  claim succeeds and @tables.size == old @tables.size
  claim every at, each in @tables { each.entries == (old @tables)[at].entries }

  var tables = copy @tables, backups = copy @backups
  lose(edit tables, edit backups, lost[0])
  lose(edit tables, edit backups, lost[1])
  prove fusion.are_survivors_of(tables, backups, @tables)

  old_backups = copy backups
  fusion.recover(edit tables, edit backups)
  spec recovered = tables
  for backup in old_backups {
    // Old or new, both backups protect the recovered tables.
    invariant backups.size == 2 and backups[0].parity == :plain and backups[1].parity == :weighted
    invariant every each in backups { each.protects(recovered) }

    at = if backup.parity == :plain { 0 } else { 1 }
    if not is_reached[at] { backups[at] = backup }
  }

  lose(edit tables, edit backups, lost_next[0])
  lose(edit tables, edit backups, lost_next[1])
  prove fusion.are_survivors_of(tables, backups, recovered)

  fusion.recover(edit tables, edit backups)
  self = Cell { tables, backups }
}

fn lose(edit tables: List<Table<Text, 16>>, edit backups: List<Backup<Text, 16>>, part: Size) {
  // Otherwise the claims on recovering could hold because nothing was lost.
  claim tables.size == old tables.size - if part < old tables.size { 1 } else { 0 }
  claim backups.size
    == old backups.size - if 0 <= part - old tables.size < old backups.size { 1 } else { 0 }

  if part < tables.size {
    _ = tables.remove(part)
  } else if part - tables.size < backups.size {
    _ = backups.remove(part - tables.size)
  }
}

// Nothing in a Cell's backups shows how it came by its tables, or when each of them joined.
pub proof fn tables_decide_the_backups(grown: Cell, other: Cell) {
  require identical(grown.tables, other.tables)
  claim identical(grown, other)
}
