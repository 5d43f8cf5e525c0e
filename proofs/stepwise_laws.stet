// Why a stepwise recovery works: each step keeps its sums those of the right tables.

part of fusion

// One controller's table may be another, or may have been handed in.
proof fn partial_sum_with_one_changed<K: Key + Copy + Owned, n>(
  parity: Parity,
  cell: [Table<K, n>],
  is_in: [Bool],
  side: Bool,
  changed: Table<K, n>,
  is_now_in: Bool,
  count: Int,
  slot: Int,
  k: Int,
) {
  require changed.controller < cell.size, is_in.size == cell.size, 0 <= count <= cell.size
  decreases count

  spec at = changed.controller
  spec was = if at < count and is_in[at] == side { cell[at].share(parity, slot, k) } else { u8(0) }
  spec now = if at < count and is_now_in == side { changed.share(parity, slot, k) } else { u8(0) }
  claim partial_sum(
    parity,
    cell.with_item_at(at, changed),
    is_in.with_item_at(at, is_now_in),
    side,
    count,
    slot,
    k,
  ) == partial_sum(parity, cell, is_in, side, count, slot, k) ^ was ^ now

  if count > 0 {
    last = count - 1
    partial_sum_with_one_changed(parity, cell, is_in, side, changed, is_now_in, last, slot, k)
    rest = partial_sum(parity, cell, is_in, side, last, slot, k)
    field.adds(rest ^ was, now, cell[last].share(parity, slot, k))
    field.adds(rest, was, cell[last].share(parity, slot, k))
  }
}

// Past its last slot, the sum that a backup holds is 0.
proof fn partial_sum_ends<K: Key + Copy + Owned, n>(
  backup: Backup<K, n>,
  cell: [Table<K, n>],
  is_in: [Bool],
  side: Bool,
  count: Int,
  slot: Int,
  k: Int,
) {
  require backup.holds_side_of(cell, is_in, side), 0 <= count <= cell.size
  decreases count
  claim if slot >= backup.slots.size {
    partial_sum(backup.parity, cell, is_in, side, count, slot, k) == 0
  }

  unfold backup.holds_side_of(cell, is_in, side)
  if count > 0 {
    partial_sum_ends(backup, cell, is_in, side, count - 1, slot, k)
    field.identities(backup.parity.weight(cell[count - 1].controller))
  }
}

// Folding a table in moves it from a copy's side to a replacement's.
proof fn changes_sides<K: Key + Copy + Owned, n>(
  before: Backup<K, n>,
  after: Backup<K, n>,
  cell: [Table<K, n>],
  is_in: [Bool],
  side: Bool,
  source: Table<K, n>,
) {
  require before.holds_side_of(cell, is_in, side), after.has_folded_in(before, source)
  require source.controller_count == cell.size,
    is_in.size == cell.size,
    not is_in[source.controller]
  require side or identical(source, cell[source.controller])

  spec at = source.controller
  claim after.holds_side_of(cell.with_item_at(at, source), is_in.with_item_at(at, true), side)

  unfold before.holds_side_of(cell, is_in, side)
  now = cell.with_item_at(at, source)
  now_in = is_in.with_item_at(at, true)
  prove every slot in 0..after.slots.size {
    every k in 0..n {
      after.slots[slot][k] == partial_sum(after.parity, now, now_in, side, cell.size, slot, k)
    }
  } by {
    partial_sum_ends(before, cell, is_in, side, cell.size, slot, k)
    partial_sum_with_one_changed(after.parity, cell, is_in, side, source, true, cell.size, slot, k)
  }
}

// A table that isn't in has changed. A copy follows it by its update, and a replacement needs none.
proof fn follows_a_change<K: Key + Copy + Owned, n>(
  before: Backup<K, n>,
  after: Backup<K, n>,
  cell: [Table<K, n>],
  is_in: [Bool],
  side: Bool,
  update: Update<K, n>,
  changed: Table<K, n>,
) {
  require before.holds_side_of(cell, is_in, side), is_in.size == cell.size
  require update.controller < cell.size, not is_in[update.controller]
  require update.describes(cell[update.controller], changed)
  require if side {
    identical(after, before)
  } else {
    after.has_caught_up(before, update) and not before.refuses(update)
  }

  claim after.holds_side_of(cell.with_item_at(update.controller, changed), is_in, side)

  unfold before.holds_side_of(cell, is_in, side)
  at = update.controller
  now = cell.with_item_at(at, changed)
  parity = before.parity
  prove side or after.has_applied(before, update)
  prove identical(is_in.with_item_at(at, false), is_in)
  prove every slot in 0..after.slots.size {
    every k in 0..n {
      after.slots[slot][k] == partial_sum(parity, now, is_in, side, cell.size, slot, k)
    }
  } by {
    delta = update.change.delta(cell[at].entries.size, slot, k)
    partial_sum_ends(before, cell, is_in, side, cell.size, slot, k)
    partial_sum_with_one_changed(parity, cell, is_in, side, changed, false, cell.size, slot, k)
    field.distributes(parity.weight(at), cell[at].byte_at(slot, k), delta)
    field.adds(
      partial_sum(parity, cell, is_in, side, cell.size, slot, k),
      cell[at].share(parity, slot, k),
      field.product(parity.weight(at), delta),
    )
  }
}

// If every table is on one side, that side has the whole sum.
proof fn one_side_has_all<K: Key + Copy + Owned, n>(
  parity: Parity,
  cell: [Table<K, n>],
  is_in: [Bool],
  side: Bool,
  count: Int,
  slot: Int,
  k: Int,
) {
  require is_in.size == cell.size, 0 <= count <= cell.size, every flag in is_in { flag == side }
  decreases count
  claim partial_sum(parity, cell, is_in, side, count, slot, k)
    == weighted_sum(parity, cell[..count], slot, k)

  if count > 0 {
    one_side_has_all(parity, cell, is_in, side, count - 1, slot, k)
    prove identical(cell[..count][..count - 1], cell[..count - 1])
  }
}

proof fn begins_with_all<K: Key + Copy + Owned, n>(
  backup: Backup<K, n>,
  cell: [Table<K, n>],
  is_in: [Bool],
) {
  require backup.protects(cell), is_in.size == cell.size, every flag in is_in { not flag }
  claim backup.holds_side_of(cell, is_in, false)

  prove every slot in 0..backup.slots.size {
    every k in 0..n {
      backup.slots[slot][k] == partial_sum(backup.parity, cell, is_in, false, cell.size, slot, k)
    }
  } by {
    one_side_has_all(backup.parity, cell, is_in, false, cell.size, slot, k)
  }
}

proof fn stands_at_first<K: Key + Copy + Owned, n>(
  recovery: Recovery<K, n>,
  parity: Parity,
  cell: [Table<K, n>],
) {
  require is_whole_cell(cell),
    cell.size == recovery.is_in.size,
    every flag in recovery.is_in { not flag }
  require every backup in recovery.copies { backup.parity != parity or backup.protects(cell) }
  claim recovery.stands_for(parity, cell)

  prove every backup in recovery.copies {
    if backup.parity == parity { backup.holds_side_of(cell, recovery.is_in, false) }
  } by {
    begins_with_all(backup, cell, recovery.is_in)
  }

  prove every backup in recovery.replacements {
    backup.holds_side_of(cell, recovery.is_in, true)
  } by {
    prove backup.slots.size == 0
  }
}

proof fn stands_after_update<K: Key + Copy + Owned, n>(
  before: Recovery<K, n>,
  after: Recovery<K, n>,
  parity: Parity,
  cell: [Table<K, n>],
  update: Update<K, n>,
  changed: Table<K, n>,
) {
  require before.stands_for(parity, cell), after.has_caught_up(before, update)
  require update.controller < cell.size, not before.is_in[update.controller]
  require update.describes(cell[update.controller], changed)
  claim after.stands_for(parity, cell.with_item_at(update.controller, changed))

  now = cell.with_item_at(update.controller, changed)
  prove every at, backup in after.copies {
    if backup.parity == parity { backup.holds_side_of(now, before.is_in, false) }
  } by {
    follows_a_change(before.copies[at], backup, cell, before.is_in, false, update, changed)
  }

  prove every backup in after.replacements {
    if backup.parity == parity { backup.holds_side_of(now, before.is_in, true) }
  } by {
    follows_a_change(backup, backup, cell, before.is_in, true, update, changed)
  }
}

proof fn stands_after_table<K: Key + Copy + Owned, n>(
  before: Recovery<K, n>,
  after: Recovery<K, n>,
  parity: Parity,
  cell: [Table<K, n>],
  survivor: Table<K, n>,
) {
  require before.stands_for(parity, cell), after.has_taken(before, survivor)
  require survivor.controller < cell.size, identical(survivor, cell[survivor.controller])
  claim after.stands_for(parity, cell)

  prove identical(cell.with_item_at(survivor.controller, survivor), cell)
  prove every at, backup in after.copies {
    if backup.parity == parity { backup.holds_side_of(cell, after.is_in, false) }
  } by {
    changes_sides(before.copies[at], backup, cell, before.is_in, false, survivor)
  }

  prove every at, backup in after.replacements {
    if backup.parity == parity { backup.holds_side_of(cell, after.is_in, true) }
  } by {
    changes_sides(before.replacements[at], backup, cell, before.is_in, true, survivor)
  }
}

// Once every survivor is in, a copy's side has just the lost tables.
proof fn only_the_lost_are_left<K: Key + Copy + Owned, n>(
  recovery: Recovery<K, n>,
  parity: Parity,
  cell: [Table<K, n>],
  count: Int,
  slot: Int,
  k: Int,
) {
  require recovery.awaits_none(), recovery.is_in.size == cell.size, 0 <= count <= cell.size
  decreases count
  claim partial_sum(parity, cell, recovery.is_in, false, count, slot, k)
    == share_of(cell[..count], recovery.lost.get(0), parity, slot, k)
      ^ share_of(cell[..count], recovery.lost.get(1), parity, slot, k)

  if count > 0 {
    only_the_lost_are_left(recovery, parity, cell, count - 1, slot, k)
    prove not recovery.awaits(count - 1)
  }
}

proof fn is_ready_to_solve<K: Key + Copy + Owned, n>(
  recovery: Recovery<K, n>,
  cell: [Table<K, n>],
  remainders: [List<[u8; n]>],
) {
  require recovery.awaits_none(), recovery.is_level_with(cell)
  require identical(remainders, recovery.copies.map(backup => backup.slots))
  claim all_agree([], recovery.copies)
  claim are_shares_of(remainders, recovery.copies, cell, recovery.lost)

  prove every backup in recovery.copies { backup.holds_side_of(cell, recovery.is_in, false) }
  prove every backup in recovery.copies {
    every at, each in cell {
      backup.indexes[at].history.lacks_only_rebuilds_of(each.history) and backup.has_keys_of(each)
    }
  } by {
    unfold backup.holds_side_of(cell, recovery.is_in, false)
  }

  prove every at, backup in recovery.copies {
    every slot in 0..remainders[at].size {
      every k in 0..n {
        remainders[at][slot][k]
          == share_of(cell, recovery.lost.get(0), backup.parity, slot, k)
            ^ share_of(cell, recovery.lost.get(1), backup.parity, slot, k)
      }
    }
  } by {
    unfold backup.holds_side_of(cell, recovery.is_in, false)
    only_the_lost_are_left(recovery, backup.parity, cell, cell.size, slot, k)
  }
}

proof fn ends_with_all<K: Key + Copy + Owned, n>(
  backup: Backup<K, n>,
  cell: [Table<K, n>],
  is_in: [Bool],
) {
  require backup.holds_side_of(cell, is_in, true), every flag in is_in { flag }
  claim backup.is_backup_of(cell)

  unfold backup.holds_side_of(cell, is_in, true)
  prove every slot in 0..backup.slots.size {
    every k in 0..n {
      backup.slots[slot][k] == weighted_sum(backup.parity, cell, slot, k)
    }
  } by {
    one_side_has_all(backup.parity, cell, is_in, true, cell.size, slot, k)
  }
}

// With the rebuilt table folded in, if there is one, a replacement is a backup of the whole cell.
proof fn replacement_is_whole<K: Key + Copy + Owned, n>(
  recovery: Recovery<K, n>,
  at: Int,
  backup: Backup<K, n>,
  cell: [Table<K, n>],
  rebuilt: [Table<K, n>],
  whole: [Table<K, n>],
) {
  require recovery.awaits_none(), recovery.is_level_with(cell), 0 <= at < recovery.replacements.size
  require are_rebuilt(rebuilt, recovery.lost, recovery.copies), is_cell_with(whole, cell, rebuilt)
  require if rebuilt.size == 1 {
    backup.has_folded_in(recovery.replacements[at], rebuilt[0])
  } else {
    identical(backup, recovery.replacements[at])
  }

  claim backup.is_backup_of(whole)

  before = recovery.replacements[at]
  prove before.holds_side_of(cell, recovery.is_in, true)
  prove every other, flag in recovery.is_in {
    flag or (rebuilt.size == 1 and rebuilt[0].controller == other)
  } by {
    prove not recovery.awaits(other)
  }

  if rebuilt.size == 1 {
    changes_sides(before, backup, cell, recovery.is_in, true, rebuilt[0])
    prove identical(whole, cell.with_item_at(rebuilt[0].controller, rebuilt[0]))
    ends_with_all(backup, whole, recovery.is_in.with_item_at(rebuilt[0].controller, true))
  } else {
    prove identical(whole, cell)
    ends_with_all(backup, whole, recovery.is_in)
  }
}

// Rebuilding a table changes no sum, so a backup that has accepted is one of the rebuilt tables.
proof fn is_backup_after_notice<K: Key + Copy + Owned, n>(
  before: Backup<K, n>,
  after: Backup<K, n>,
  notice: Notice,
  cell: [Table<K, n>],
  now: [Table<K, n>],
) {
  require before.protects(cell), notice.brings_up(before, cell, now)
  require after.differs_only_in_rebuilds_from(before), after.has_heard(notice)
  require every at, index in after.indexes {
    index.history == before.indexes[at].history or index.history == notice.histories[at]
  }

  claim after.is_backup_of(now)

  prove every at, each in now { after.indexes[at].history == each.history }
  prove every slot in 0..after.slots.size {
    every k in 0..n {
      after.slots[slot][k] == weighted_sum(after.parity, now, slot, k)
    }
  } by {
    same_tables_have_same_sum(after.parity, now, cell, slot, k)
  }
}
