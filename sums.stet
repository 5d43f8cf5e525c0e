// What it means for a backup to be a backup of some tables. None of this runs.

part of fusion

// The backup has each table's history and keys, and each slot is the weighted sum of their values.
pub spec fn Backup.is_backup_of(self, tables: [Table<K, n>]) -> Bool {
  is_whole_cell(tables) and @has_indexes_of(tables) and are_sums(@slots, @parity, tables)
}

// There's one table from each controller, in order.
pub spec fn is_whole_cell<K: Key + Copy + Owned, n>(tables: [Table<K, n>]) -> Bool {
  tables.size >= 1 and every at, each in tables {
    each.controller == at and each.controller_count == tables.size
  }
}

spec fn Backup.has_indexes_of(self, tables: [Table<K, n>]) -> Bool {
  @indexes.size == tables.size and every at, each in tables {
    @indexes[at].history == each.history and identical(@indexes[at].keys, each.entries.keys())
  }
}

spec fn are_sums<K: Key + Copy + Owned, n>(
  sums: [[u8; n]],
  parity: Parity,
  tables: [Table<K, n>],
) -> Bool {
  every slot in 0..sums.size {
    every k in 0..n { sums[slot][k] == weighted_sum(parity, tables, slot, k) }
  }
}

// Byte k of a slot's sum.
spec fn weighted_sum<K: Key + Copy + Owned, n>(
  parity: Parity,
  tables: [Table<K, n>],
  slot: Int,
  k: Int,
) -> u8 {
  decreases tables.size

  if tables.size == 0 { return 0 }
  last = tables.size - 1
  weighted_sum(parity, tables[..last], slot, k) ^ tables[last].share(parity, slot, k)
}

// What one table adds to that byte.
spec fn Table.share(self, parity: Parity, slot: Int, k: Int) -> u8 {
  field.product(parity.weight(@controller), @byte_at(slot, k))
}

// A slot that a table doesn't use counts as zeros.
spec fn Table.byte_at(self, slot: Int, k: Int) -> u8 {
  if 0 <= slot < @entries.size and 0 <= k < n { @entries.entry_list()[slot].value[k] } else { 0 }
}
