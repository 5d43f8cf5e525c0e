// What it means for a backup to be a backup of some tables, and for an update to describe a change.
// None of this runs.

part of fusion

// The backup has each table's history and keys, and each slot is the weighted sum of their values.
pub spec fn Backup.is_backup_of(self, tables: [Table<K, n>]) -> Bool {
  is_whole_cell(tables) and @has_indexes_of(tables) and are_sums(@slots, @parity, tables)
}

// It's a backup of the tables, except that it may not have heard of their latest rebuilds.
pub spec fn Backup.protects(self, tables: [Table<K, n>]) -> Bool {
  is_whole_cell(tables)
    and @indexes.size == tables.size
    and (every at, each in tables {
      @indexes[at].history.lacks_only_rebuilds_of(each.history)
        and identical(@indexes[at].keys, each.entries.keys())
    })
    and are_sums(@slots, @parity, tables)
}

// There's one table from each controller, in order.
pub spec fn is_whole_cell<K: Key + Copy + Owned, n>(tables: [Table<K, n>]) -> Bool {
  tables.size >= 1 and every at, each in tables {
    each.controller == at and each.controller_count == tables.size
  }
}

spec fn Backup.has_indexes_of(self, tables: [Table<K, n>]) -> Bool {
  @indexes.size == tables.size and every at, each in tables {
    @indexes[at].history == each.history and identical(@indexes[at].keys, each.entries.keys())
  }
}

spec fn Backup.has_keys_of(self, known: Table<K, n>) -> Bool {
  known.controller < @indexes.size
    and identical(@indexes[known.controller].keys, known.entries.keys())
}

spec fn are_sums<K: Key + Copy + Owned, n>(
  sums: [[u8; n]],
  parity: Parity,
  tables: [Table<K, n>],
) -> Bool {
  every slot in 0..sums.size {
    every k in 0..n { sums[slot][k] == weighted_sum(parity, tables, slot, k) }
  }
}

// Byte k of a slot's sum.
spec fn weighted_sum<K: Key + Copy + Owned, n>(
  parity: Parity,
  tables: [Table<K, n>],
  slot: Int,
  k: Int,
) -> u8 {
  decreases tables.size

  if tables.size == 0 { return 0 }
  last = tables.size - 1
  weighted_sum(parity, tables[..last], slot, k) ^ tables[last].share(parity, slot, k)
}

// What one table adds to that byte.
spec fn Table.share(self, parity: Parity, slot: Int, k: Int) -> u8 {
  field.product(parity.weight(@controller), @byte_at(slot, k))
}

// They're one controller's, and have the same keys and values in the same slots.
pub spec fn Table.holds_same_as(self, other: Table<K, n>) -> Bool {
  @controller == other.controller and identical(@entries.entry_list(), other.entries.entry_list())
}

// A slot that a table doesn't use counts as zeros.
spec fn Table.byte_at(self, slot: Int, k: Int) -> u8 {
  if 0 <= slot < @entries.size and 0 <= k < n { @entries.entry_list()[slot].value[k] } else { 0 }
}

// The update is the next one from `before`, and says just how `after` differs from it.
pub spec fn Update.describes(self, before: Table<K, n>, after: Table<K, n>) -> Bool {
  @controller == before.controller
    and after.controller == before.controller
    and after.controller_count == before.controller_count
    and before.history.is_just_before(self)
    and @follows == before.history.digest
    and after.history == History { ..before.history, count: @number, digest: @digest }
    and @change.fits(before.entries.size)
    and identical(after.entries.keys(), @change.keys_after(before.entries.keys()))
    and every slot: Size {
      every k in 0..n {
        after.byte_at(slot, k)
          == before.byte_at(slot, k) ^ @change.delta(before.entries.size, slot, k)
      }
    }
}

// The backup is `before` with the update's change made to one table's keys, and added to the sums.
spec fn Backup.has_applied(self, before: Backup<K, n>, update: Update<K, n>) -> Bool {
  if update.controller >= before.indexes.size { return false }
  KeyIndex { history, keys } = before.indexes[update.controller]
  weight = before.parity.weight(update.controller)
  @parity == before.parity
    and @indexes.size == before.indexes.size
    and (every other, index in @indexes {
      other == update.controller or identical(index, before.indexes[other])
    })
    and @indexes[update.controller].history
      == History { ..history, count: update.number, digest: update.digest }
    and identical(@indexes[update.controller].keys, update.change.keys_after(keys))
    and every slot in 0..@slots.size {
      every k in 0..n {
        @slots[slot][k]
          == (if slot < before.slots.size { before.slots[slot][k] } else { 0 })
            ^ field.product(weight, update.change.delta(keys.size, slot, k))
      }
    }
}

// A table of this size has the slot that the change names.
spec fn Change.fits(self, size: Int) -> Bool {
  match self {
    :append(_, _) => true
    :overwrite(changed) | :remove(changed, _) => changed.slot < size
  }
}

spec fn Change.keys_after(self, keys: [K]) -> [K] {
  match self {
    :append(key, _) => keys + [key]
    :remove(changed, _) if changed.slot < keys.size =>
      keys.with_item_at(changed.slot, keys[keys.size - 1])[..keys.size - 1]
    :overwrite(_) | :remove(_, _) => keys
  }
}

// What the change adds to byte k of a slot, in a table that had this size.
spec fn Change.delta(self, size: Int, slot: Int, k: Int) -> u8 {
  require 0 <= k < n

  match self {
    :append(_, value) => if slot == size { value[k] } else { 0 }
    :overwrite(changed) => if slot == changed.slot { changed.bytes[k] } else { 0 }
    :remove(changed, last_value) => (if slot == changed.slot { changed.bytes[k] } else { 0 })
      ^ (if slot == size - 1 { last_value[k] } else { 0 })
  }
}
