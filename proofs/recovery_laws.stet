// Why recovery works: what holds between its stages, and the lemmas that join them.

part of fusion

// `lost` has the cell's other controllers.
spec fn are_missing<K: Key + Copy + Owned, n>(lost: [Controller], tables: [Table<K, n>]) -> Bool {
  lost.all_distinct(controller => controller) and every controller in lost {
    controller < lost.size + tables.size and every each in tables { each.controller != controller }
  }
}

// There's one table from each controller, in any order.
spec fn are_one_each<K: Key + Copy + Owned, n>(tables: [Table<K, n>]) -> Bool {
  tables.size >= 1
    and have_different_controllers(tables)
    and every each in tables { each.controller_count == tables.size }
}

// `cell` has the same tables as `found`, each in its controller's place.
spec fn are_in_order<K: Key + Copy + Owned, n>(cell: [Table<K, n>], found: [Table<K, n>]) -> Bool {
  is_whole_cell(cell)
    and cell.size == found.size
    and (every each in found {
      each.controller < cell.size and identical(cell[each.controller], each)
    })
    and every each in cell {
      any other in found { identical(each, other) }
    }
}

// These sums are what's left of the backup's once the known tables have been taken out.
spec fn Backup.leaves(self, sums: [[u8; n]], known: [Table<K, n>]) -> Bool {
  opaque

  sums.size == @slots.size
    and (every each in known { @has_keys_of(each) })
    and every slot in 0..sums.size {
      every k in 0..n {
        sums[slot][k] == @slots[slot][k] ^ weighted_sum(@parity, known, slot, k)
      }
    }
}

spec fn are_remainders<K: Key + Copy + Owned, n>(
  remainders: [List<[u8; n]>],
  backups: [Backup<K, n>],
  known: [Table<K, n>],
) -> Bool {
  have_same_sizes(remainders, backups)
    and every at, backup in backups { backup.leaves(remainders[at], known) }
}

// It has these tables' keys and sums, whatever their order and histories.
spec fn Backup.adds_up_to(self, tables: [Table<K, n>]) -> Bool {
  (every each in tables { @has_keys_of(each) }) and are_sums(@slots, @parity, tables)
}

// It's `before`, with the tables' histories.
spec fn Backup.has_noted(self, before: Backup<K, n>, tables: [Table<K, n>]) -> Bool {
  @parity == before.parity
    and identical(@slots, before.slots)
    and @indexes.size == before.indexes.size
    and @indexes.size == tables.size
    and every at, index in @indexes {
      identical(index.keys, before.indexes[at].keys) and index.history == tables[at].history
    }
}

// Its history of each of these tables is that table's, apart from the latest rebuilds.
spec fn Backup.agrees_with(self, found: [Table<K, n>]) -> Bool {
  @indexes.size == found.size and every each in found {
    each.controller < @indexes.size
      and @indexes[each.controller].history.lacks_only_rebuilds_of(each.history)
  }
}

proof fn one_more_is_known<K: Key + Copy + Owned, n>(
  backups: [Backup<K, n>],
  before: [List<[u8; n]>],
  after: [List<[u8; n]>],
  earlier: [Table<K, n>],
  more: Table<K, n>,
  known: [Table<K, n>],
) {
  require are_remainders(before, backups, earlier), have_lost_share(after, before, backups, more)
  require identical(known, earlier + [more]), every backup in backups { backup.has_keys_of(more) }
  claim are_remainders(after, backups, known)

  prove every at, backup in backups { backup.leaves(after[at], known) } by {
    unfold backup.leaves(before[at], earlier)
    prove differ_by_share(after[at], before[at], backup.parity, more)
    prove every slot in 0..after[at].size {
      every k in 0..n {
        after[at][slot][k] == backup.slots[slot][k] ^ weighted_sum(backup.parity, known, slot, k)
      }
    } by {
      sum_with_one_more(backup.parity, earlier, more, slot, k)
    }
  }
}

proof fn nothing_remains<K: Key + Copy + Owned, n>(
  remainders: [List<[u8; n]>],
  backups: [Backup<K, n>],
  known: [Table<K, n>],
) {
  require are_remainders(remainders, backups, known), are_zeros(remainders)
  claim every at, backup in backups { backup.adds_up_to(known) } by {
    unfold backup.leaves(remainders[at], known)
  }
}

spec fn are_zeros<n>(remainders: [List<[u8; n]>]) -> Bool {
  every sums in remainders {
    every sum in sums { sum == [0; n] }
  }
}

// The survivors and the rebuilt tables are the whole cell, with the histories that they should
// have.
proof fn make_up_the_cell<K: Key + Copy + Owned, n>(
  tables: [Table<K, n>],
  rebuilt: [Table<K, n>],
  lost: [Controller],
  backups: [Backup<K, n>],
) {
  require are_one_cell(tables, backups, lost.size + tables.size), lost.size + tables.size >= 1
  require are_missing(lost, tables), all_agree(tables, backups), are_rebuilt(rebuilt, lost, backups)
  claim are_one_each(tables + rebuilt)
  claim every backup in backups { backup.agrees_with(tables + rebuilt) }
  claim every each in tables + rebuilt { each.is_kept_or_rebuilt(tables, backups) }
}

proof fn sorted_tables_are_in_order<K: Key + Copy + Owned, n>(
  sorted: [Table<K, n>],
  found: [Table<K, n>],
) {
  require are_one_each(found), is_permutation(sorted, found)
  require every at in 1..sorted.size { sorted[at - 1].controller <= sorted[at].controller }
  claim are_in_order(sorted, found)

  // The controllers rise, so each is at least its place from the front, and at most its place from
  // the back.
  prove every at in 1..sorted.size { sorted[at - 1].controller < sorted[at].controller }
  prove every at in 0..sorted.size { sorted[at].controller >= at }
  prove every back in 0..sorted.size {
    sorted[sorted.size - 1 - back].controller <= sorted.size - 1 - back
  }
}

// A surviving backup protects the recovered cell, and is a backup of it once it notes the rebuilds.
proof fn is_backup_again<K: Key + Copy + Owned, n>(
  before: Backup<K, n>,
  after: Backup<K, n>,
  found: [Table<K, n>],
  cell: [Table<K, n>],
) {
  require before.adds_up_to(found), before.agrees_with(found), after.has_noted(before, cell)
  require have_different_controllers(found), are_in_order(cell, found)
  claim before.protects(cell) and after.is_backup_of(cell)

  prove every slot in 0..after.slots.size {
    every k in 0..n {
      after.slots[slot][k] == weighted_sum(after.parity, cell, slot, k)
    }
  } by {
    order_is_ignored(after.parity, found, cell, slot, k)
  }
}

proof fn recovery_remembers<K: Key + Copy + Owned, n>(
  before: Backup<K, n>,
  after: Backup<K, n>,
  update: Update<K, n>,
  cell: [Table<K, n>],
) {
  require before.protects(cell), after.is_backup_of(cell)
  claim after.remembers(before, update, cell)
}
