// What it means for a stepwise recovery to stand for some tables, and what each step does to it.
// None of this runs.

part of fusion

pub spec fn Recovery.awaits(self, controller: Int) -> Bool {
  0 <= controller < @is_in.size
    and not @is_in[controller]
    and every each in @lost { each != controller }
}

pub spec fn Recovery.awaits_none(self) -> Bool {
  every controller in 0..@is_in.size { not @awaits(controller) }
}

pub spec fn Recovery.has_table(self, controller: Int) -> Bool {
  0 <= controller < @is_in.size and @is_in[controller]
}

// Its sums of this parity are those of the cell, where each table is as it was handed in, or else
// as that copy knows it. The two copies may be from different moments, and so of different cells.
pub spec fn Recovery.stands_for(self, parity: Parity, cell: [Table<K, n>]) -> Bool {
  is_whole_cell(cell)
    and cell.size == @is_in.size
    and (every backup in @copies {
      backup.parity != parity or backup.holds_side_of(cell, @is_in, false)
    })
    and every backup in @replacements {
      backup.parity != parity or backup.holds_side_of(cell, @is_in, true)
    }
}

pub spec fn Recovery.is_level_with(self, cell: [Table<K, n>]) -> Bool {
  @stands_for(:plain, cell) and @stands_for(:weighted, cell)
}

// No copy has missed an update or a rebuild.
pub spec fn Recovery.has_histories_of(self, cell: [Table<K, n>]) -> Bool {
  cell.size == @is_in.size and every backup in @copies {
    every at, each in cell { backup.indexes[at].history == each.history }
  }
}

// `whole` is the cell with the rebuilt tables in their controllers' places.
pub spec fn is_cell_with<K: Key + Copy + Owned, n>(
  whole: [Table<K, n>],
  cell: [Table<K, n>],
  rebuilt: [Table<K, n>],
) -> Bool {
  whole.size == cell.size
    and (every each in rebuilt {
      each.controller < whole.size and identical(whole[each.controller], each)
    })
    and every at, kept in cell {
      identical(whole[at], kept) or any each in rebuilt { each.controller == at }
    }
}

// A replacement's side is the tables that are in (true), and a copy's is the rest (false). A copy
// has every table's keys and history, and a replacement has those of its own side.
spec fn Backup.holds_side_of(self, cell: [Table<K, n>], is_in: [Bool], side: Bool) -> Bool {
  opaque

  is_whole_cell(cell)
    and @indexes.size == cell.size
    and is_in.size == cell.size
    and (every at, each in cell {
      (side and not is_in[at])
        or (identical(@indexes[at].keys, each.entries.keys())
          and if is_in[at] {
            @indexes[at].history == each.history
          } else {
            @indexes[at].history.lacks_only_rebuilds_of(each.history)
          })
    })
    and every slot in 0..@slots.size {
      every k in 0..n {
        @slots[slot][k] == partial_sum(@parity, cell, is_in, side, cell.size, slot, k)
      }
    }
}

// Byte k of a slot's sum, over those of the first `count` tables that are on one side.
spec fn partial_sum<K: Key + Copy + Owned, n>(
  parity: Parity,
  cell: [Table<K, n>],
  is_in: [Bool],
  side: Bool,
  count: Int,
  slot: Int,
  k: Int,
) -> u8 {
  decreases count

  last = count - 1
  if not (0 <= last < cell.size and last < is_in.size) { return 0 }
  rest = partial_sum(parity, cell, is_in, side, last, slot, k)
  if is_in[last] == side { rest ^ cell[last].share(parity, slot, k) } else { rest }
}

// Each copy has applied the update or had it already, and nothing else has changed.
spec fn Recovery.has_caught_up(self, before: Recovery<K, n>, update: Update<K, n>) -> Bool {
  @lost == before.lost
    and identical(@is_in, before.is_in)
    and identical(@replacements, before.replacements)
    and every at, backup in before.copies {
      not backup.refuses(update) and @copies[at].has_caught_up(backup, update)
    }
}

spec fn Backup.refuses(self, update: Update<K, n>) -> Bool {
  not @counts_as_repeat(update) and not @is_waiting_for(update)
}

spec fn Backup.has_caught_up(self, before: Backup<K, n>, update: Update<K, n>) -> Bool {
  if before.is_waiting_for(update) { @has_applied(before, update) } else { identical(self, before) }
}

// The table was awaited, and is now in.
spec fn Recovery.has_taken(self, before: Recovery<K, n>, survivor: Table<K, n>) -> Bool {
  before.awaits(survivor.controller)
    and @lost == before.lost
    and identical(@is_in, before.is_in.with_item_at(survivor.controller, true))
    and have_folded_in(@copies, before.copies, survivor)
    and have_folded_in(@replacements, before.replacements, survivor)
}

spec fn have_folded_in<K: Key + Copy + Owned, n>(
  after: [Backup<K, n>],
  before: [Backup<K, n>],
  source: Table<K, n>,
) -> Bool {
  after.size == before.size
    and every at, backup in after { backup.has_folded_in(before[at], source) }
}

// The backup is `before` with one table's history and keys, and its values added to the sums.
spec fn Backup.has_folded_in(self, before: Backup<K, n>, source: Table<K, n>) -> Bool {
  @parity == before.parity
    and @indexes.size == before.indexes.size
    and (every other, index in @indexes {
      other == source.controller or identical(index, before.indexes[other])
    })
    and @has_keys_of(source)
    and @indexes[source.controller].history == source.history
    and @slots.size == max(before.slots.size, source.entries.size)
    and every slot in 0..@slots.size {
      every k in 0..n {
        @slots[slot][k]
          == (if slot < before.slots.size { before.slots[slot][k] } else { 0 })
            ^ source.share(@parity, slot, k)
      }
    }
}
