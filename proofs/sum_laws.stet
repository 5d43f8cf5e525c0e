// Facts about weighted sums.

part of fusion

// A backup of some tables is waiting for the next update from each, and once it has applied that,
// it's a backup of the tables as they are now.
proof fn stays_a_backup<K: Key + Copy + Owned, n>(
  before: Backup<K, n>,
  after: Backup<K, n>,
  update: Update<K, n>,
  tables: [Table<K, n>],
  changed: Table<K, n>,
) {
  require before.is_backup_of(tables), update.controller < tables.size
  require update.describes(tables[update.controller], changed)
  claim before.is_waiting_for(update)
  claim if after.has_applied(before, update) {
    after.is_backup_of(tables.with_item_at(update.controller, changed))
  }

  at = update.controller
  now = tables.with_item_at(at, changed)
  if after.has_applied(before, update) {
    prove every slot in 0..after.slots.size {
      every k in 0..n {
        after.slots[slot][k] == weighted_sum(after.parity, now, slot, k)
      }
    } by {
      parity = before.parity
      delta = update.change.delta(tables[at].entries.size, slot, k)
      unused_slot_sums_to_zero(parity, tables, slot, k)
      prove every other, each in tables { each.entries.size <= before.slots.size }

      field.distributes(parity.weight(at), tables[at].byte_at(slot, k), delta)
      sum_with_item_at(parity, tables, at, changed, slot, k)
      field.adds(
        weighted_sum(parity, tables, slot, k),
        tables[at].share(parity, slot, k),
        field.product(parity.weight(at), delta),
      )
    }
  }
}

proof fn sum_with_item_at<K: Key + Copy + Owned, n>(
  parity: Parity,
  tables: [Table<K, n>],
  at: Int,
  changed: Table<K, n>,
  slot: Int,
  k: Int,
) {
  require 0 <= at < tables.size
  decreases tables.size
  claim weighted_sum(parity, tables.with_item_at(at, changed), slot, k)
    == weighted_sum(parity, tables, slot, k)
      ^ tables[at].share(parity, slot, k)
      ^ changed.share(parity, slot, k)

  last = tables.size - 1
  if at < last {
    sum_with_item_at(parity, tables[..last], at, changed, slot, k)
  } else {
    prove identical(tables.with_item_at(at, changed)[..last], tables[..last])
  }
}

proof fn unused_slot_sums_to_zero<K: Key + Copy + Owned, n>(
  parity: Parity,
  tables: [Table<K, n>],
  slot: Int,
  k: Int,
) {
  decreases tables.size
  claim if every each in tables { each.entries.size <= slot } {
    weighted_sum(parity, tables, slot, k) == 0
  }

  if tables.size > 0 {
    unused_slot_sums_to_zero(parity, tables[..tables.size - 1], slot, k)
    field.identities(parity.weight(tables[tables.size - 1].controller))
  }
}

// A removal's two multiply-and-adds come to its whole delta, even if they're in the same slot.
proof fn removal_adds_up<K: Key + Copy + Owned, n>(
  before: [[u8; n]],
  between: [[u8; n]],
  after: [[u8; n]],
  weight: u8,
  change: Change<K, n>,
  size: Int,
) {
  require change is :remove(changed, last_value)
    and adds_to_slot(before, between, changed.slot, weight, changed.bytes)
    and adds_to_slot(between, after, size - 1, weight, last_value)
  claim every slot in 0..after.size {
    every k in 0..n {
      after[slot][k] == before[slot][k] ^ field.product(weight, change.delta(size, slot, k))
    }
  } by {
    if change is :remove(changed, last_value) {
      first: u8 = if slot == changed.slot { changed.bytes[k] } else { 0 }
      second: u8 = if slot == size - 1 { last_value[k] } else { 0 }
      field.identities(weight)
      prove between[slot][k] == before[slot][k] ^ field.product(weight, first)
      prove after[slot][k] == between[slot][k] ^ field.product(weight, second)
      field.distributes(weight, first, second)
    }
  }
}

spec fn adds_to_slot<n>(
  before: [[u8; n]],
  after: [[u8; n]],
  slot: Int,
  weight: u8,
  value: [u8; n],
) -> Bool {
  after.size == before.size
    and 0 <= slot < after.size
    and (every other in 0..after.size { other == slot or after[other] == before[other] })
    and every k in 0..n {
      after[slot][k] == before[slot][k] ^ field.product(weight, value[k])
    }
}

proof fn sum_with_one_more<K: Key + Copy + Owned, n>(
  parity: Parity,
  tables: [Table<K, n>],
  more: Table<K, n>,
  slot: Int,
  k: Int,
) {
  claim weighted_sum(parity, tables + [more], slot, k)
    == weighted_sum(parity, tables, slot, k) ^ more.share(parity, slot, k)
}

proof fn newcomer_adds_nothing<K: Key + Copy + Owned, n>(
  sums: [[u8; n]],
  parity: Parity,
  newcomer: Table<K, n>,
  cell: [Table<K, n>],
  grown: [Table<K, n>],
) {
  require are_sums(sums, parity, cell), newcomer.has_joined(cell, grown)
  claim are_sums(sums, parity, grown)

  prove every slot in 0..sums.size {
    every k in 0..n { sums[slot][k] == weighted_sum(parity, grown, slot, k) }
  } by {
    same_tables_have_same_sum(parity, grown[..cell.size], cell, slot, k)
    field.identities(parity.weight(newcomer.controller))
  }
}

proof fn sum_without<K: Key + Copy + Owned, n>(
  parity: Parity,
  tables: [Table<K, n>],
  at: Int,
  slot: Int,
  k: Int,
) {
  require 0 <= at < tables.size
  decreases tables.size
  claim weighted_sum(parity, tables, slot, k)
    == weighted_sum(parity, tables.without(at), slot, k) ^ tables[at].share(parity, slot, k)

  last = tables.size - 1
  if at < last {
    rest = tables[..last].without(at)
    sum_without(parity, tables[..last], at, slot, k)
    field.adds(
      weighted_sum(parity, rest, slot, k),
      tables[at].share(parity, slot, k),
      tables[last].share(parity, slot, k),
    )
  }
}

// A sum depends on what each controller's table holds, and not on the order of the tables.
proof fn order_is_ignored<K: Key + Copy + Owned, n>(
  parity: Parity,
  tables: [Table<K, n>],
  others: [Table<K, n>],
  slot: Int,
  k: Int,
) {
  require tables.size == others.size, have_different_controllers(tables)
  require every each in tables {
    any other in others { each.holds_same_as(other) }
  }

  decreases tables.size
  claim weighted_sum(parity, tables, slot, k) == weighted_sum(parity, others, slot, k)

  if tables.size > 0 {
    last = tables.size - 1
    prove others.any(other => tables[last].holds_same_as(other))
    if others.find_where(other => tables[last].holds_same_as(other)) is some(at) {
      rest = others.without(at)

      order_is_ignored(parity, tables[..last], rest, slot, k)
      sum_without(parity, others, at, slot, k)
    }
  }
}
