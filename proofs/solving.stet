// Why the survivors of a cell are never refused, and solve to just the tables that were lost.

part of fusion

// They're different parts of a cell of this size, with a backup for each table that's missing.
spec fn are_enough<K: Key + Copy + Owned, n>(
  tables: [Table<K, n>],
  backups: [Backup<K, n>],
  size: Int,
) -> Bool {
  are_one_cell(tables, backups, size) and 1 <= size <= tables.size + backups.size
}

// There are as many independent equations as unknowns, and every backup knows every controller.
spec fn is_solvable<K: Key + Copy + Owned, n>(
  lost: [Controller],
  tables: [Table<K, n>],
  backups: [Backup<K, n>],
) -> Bool {
  lost.size <= backups.size <= 2
    and (lost.size < 2 or (lost[0] != lost[1] and backups[0].parity != backups[1].parity))
    and every backup in backups {
      (every controller in lost { controller < backup.indexes.size })
        and every each in tables { each.controller < backup.indexes.size }
    }
}

spec fn have_same_sizes<K: Key + Copy + Owned, n>(
  remainders: [List<[u8; n]>],
  backups: [Backup<K, n>],
) -> Bool {
  remainders.size == backups.size
    and every at, backup in backups { remainders[at].size == backup.slots.size }
}

// The backups protect the cell, the known tables are from it, and the rest of it is missing.
spec fn is_solution<K: Key + Copy + Owned, n>(
  cell: [Table<K, n>],
  known: [Table<K, n>],
  missing: [Controller],
  backups: [Backup<K, n>],
) -> Bool {
  opaque

  is_whole_cell(cell)
    and cell.size == known.size + missing.size
    and missing.size <= backups.size <= 2
    and are_from(known, cell)
    and have_different_controllers(known)
    and are_missing(missing, known)
    and every backup in backups { backup.protects(cell) }
}

// All that's left in the remainders is the missing tables' values, and the backups have their keys.
spec fn are_shares_of<K: Key + Copy + Owned, n>(
  remainders: [List<[u8; n]>],
  backups: [Backup<K, n>],
  cell: [Table<K, n>],
  missing: [Controller],
) -> Bool {
  opaque

  is_whole_cell(cell)
    and missing.size <= backups.size <= 2
    and have_same_sizes(remainders, backups)
    and (every controller in missing {
      controller < cell.size and every backup in backups { backup.has_keys_of(cell[controller]) }
    })
    and every at, backup in backups {
      every slot in 0..remainders[at].size {
        every k in 0..n {
          remainders[at][slot][k]
            == share_of(cell, missing.get(0), backup.parity, slot, k)
              ^ share_of(cell, missing.get(1), backup.parity, slot, k)
        }
      }
    }
}

// The table's values have been added to the sums, or taken out of them.
spec fn differ_by_share<K: Key + Copy + Owned, n>(
  after: [[u8; n]],
  before: [[u8; n]],
  parity: Parity,
  source: Table<K, n>,
) -> Bool {
  after.size == before.size and every slot in 0..after.size {
    every k in 0..n {
      after[slot][k] == before[slot][k] ^ source.share(parity, slot, k)
    }
  }
}

spec fn have_lost_share<K: Key + Copy + Owned, n>(
  after: [List<[u8; n]>],
  before: [List<[u8; n]>],
  backups: [Backup<K, n>],
  known: Table<K, n>,
) -> Bool {
  after.size == backups.size
    and before.size == backups.size
    and every at, backup in backups { differ_by_share(after[at], before[at], backup.parity, known) }
}

// The factors give the wanted table a total weight of 1, and any other a total weight of 0.
spec fn isolates(
  factors: [u8],
  parities: [Parity],
  wanted: Controller,
  other: Controller?,
) -> Bool {
  unwanted = other
    else return factors.size == 1
      and parities.size >= 1
      and field.product(factors[0], parities[0].weight(wanted)) == 1
  factors.size == 2
    and parities.size >= 2
    and field.product(factors[0], parities[0].weight(wanted))
        ^ field.product(factors[1], parities[1].weight(wanted))
      == 1
    and field.product(factors[0], parities[0].weight(unwanted))
      == field.product(factors[1], parities[1].weight(unwanted))
}

// Byte k of a slot, in the first `count` remainders times their factors.
spec fn combination<n>(
  remainders: [List<[u8; n]>],
  factors: [u8],
  count: Int,
  slot: Int,
  k: Int,
) -> u8 {
  decreases count

  last = count - 1
  if not (0 <= last < factors.size
      and last < remainders.size
      and 0 <= slot < remainders[last].size
      and 0 <= k < n) {
    return 0
  }

  combination(remainders, factors, last, slot, k)
    ^ field.product(factors[last], remainders[last][slot][k])
}

spec fn are_solved<K: Key + Copy + Owned, n>(
  entries: Map<K, [u8; n]>,
  keys: [K],
  remainders: [List<[u8; n]>],
  factors: [u8],
) -> Bool {
  entries.size == keys.size and every slot, entry in entries.entry_list() {
    identical(entry.key, keys[slot]) and every k in 0..n {
      entry.value[k] == combination(remainders, factors, factors.size, slot, k)
    }
  }
}

// What's left of a backup's sum is the shares of the tables that are missing.
proof fn remainder_is_missing<K: Key + Copy + Owned, n>(
  cell: [Table<K, n>],
  known: [Table<K, n>],
  missing: [Controller],
  backups: [Backup<K, n>],
  at: Int,
  sums: [[u8; n]],
  slot: Int,
  k: Int,
) {
  require is_solution(cell, known, missing, backups),
    0 <= at < backups.size,
    backups[at].leaves(sums, known)
  require 0 <= slot < sums.size, 0 <= k < n
  claim sums[slot][k]
    == share_of(cell, missing.get(0), backups[at].parity, slot, k)
      ^ share_of(cell, missing.get(1), backups[at].parity, slot, k)

  parity = backups[at].parity
  taken = weighted_sum(parity, known, slot, k)
  first = share_of(cell, missing.get(0), parity, slot, k)
  second = share_of(cell, missing.get(1), parity, slot, k)
  if missing.size == 0 {
    same_tables_have_same_sum(parity, known, cell, slot, k)
  } else if missing.size == 1 {
    same_tables_have_same_sum(parity, known + [cell[missing[0]]], cell, slot, k)
    sum_with_one_more(parity, known, cell[missing[0]], slot, k)
  } else {
    same_tables_have_same_sum(
      parity,
      known + [cell[missing[0]]] + [cell[missing[1]]],
      cell,
      slot,
      k,
    )
    sum_with_one_more(parity, known, cell[missing[0]], slot, k)
    sum_with_one_more(parity, known + [cell[missing[0]]], cell[missing[1]], slot, k)
  }

  prove weighted_sum(parity, cell, slot, k) == (taken ^ first) ^ second
  prove sums[slot][k] == weighted_sum(parity, cell, slot, k) ^ taken
}

proof fn survivors_leave_the_lost<K: Key + Copy + Owned, n>(
  cell: [Table<K, n>],
  known: [Table<K, n>],
  missing: [Controller],
  backups: [Backup<K, n>],
  remainders: [List<[u8; n]>],
) {
  require is_solution(cell, known, missing, backups), are_remainders(remainders, backups, known)
  claim are_shares_of(remainders, backups, cell, missing)

  prove every at, backup in backups {
    every slot in 0..remainders[at].size {
      every k in 0..n {
        remainders[at][slot][k]
          == share_of(cell, missing.get(0), backup.parity, slot, k)
            ^ share_of(cell, missing.get(1), backup.parity, slot, k)
      }
    }
  } by {
    remainder_is_missing(cell, known, missing, backups, at, remainders[at], slot, k)
  }
}

spec fn share_of<K: Key + Copy + Owned, n>(
  cell: [Table<K, n>],
  controller: Controller?,
  parity: Parity,
  slot: Int,
  k: Int,
) -> u8 {
  if controller is some(at) and at < cell.size { cell[at].share(parity, slot, k) } else { 0 }
}

proof fn same_tables_have_same_sum<K: Key + Copy + Owned, n>(
  parity: Parity,
  tables: [Table<K, n>],
  cell: [Table<K, n>],
  slot: Int,
  k: Int,
) {
  require tables.size == cell.size, have_different_controllers(tables), are_from(tables, cell)
  claim weighted_sum(parity, tables, slot, k) == weighted_sum(parity, cell, slot, k)

  order_is_ignored(parity, tables, cell, slot, k)
}

// Combining the remainders by the factors gives a byte of the first table that's missing.
proof fn solves_one_byte<K: Key + Copy + Owned, n>(
  cell: [Table<K, n>],
  missing: [Controller],
  backups: [Backup<K, n>],
  remainders: [List<[u8; n]>],
  factors: [u8],
  slot: Int,
  k: Int,
) {
  require are_shares_of(remainders, backups, cell, missing), missing.size > 0
  require isolates(factors, backups.map(backup => backup.parity), missing[0], missing.get(1))
  require missing[0] < cell.size,
    0 <= k < n,
    slot >= 0,
    every sums in remainders { slot < sums.size }
  claim combination(remainders, factors, factors.size, slot, k) == cell[missing[0]].byte_at(slot, k)

  unfold are_shares_of(remainders, backups, cell, missing)
  x = cell[missing[0]].byte_at(slot, k)
  a = backups[0].parity.weight(missing[0])
  prove combination(remainders, factors, 1, slot, k)
    == field.product(factors[0], remainders[0][slot][k])
  if missing.size == 1 {
    prove remainders[0][slot][k] == field.product(a, x)
    field.associates(factors[0], a, x)
    field.identities(x)
  } else {
    y = cell[missing[1]].byte_at(slot, k)
    b = backups[0].parity.weight(missing[1])
    c = backups[1].parity.weight(missing[0])
    d = backups[1].parity.weight(missing[1])
    prove remainders[0][slot][k] == field.product(a, x) ^ field.product(b, y)
    prove remainders[1][slot][k] == field.product(c, x) ^ field.product(d, y)
    field.eliminates(factors[0], factors[1], a, b, c, d, x, y)
  }
}

// So the table that's solved is the cell's own.
proof fn solves_next_table<K: Key + Copy + Owned, n>(
  cell: [Table<K, n>],
  missing: [Controller],
  backups: [Backup<K, n>],
  remainders: [List<[u8; n]>],
  factors: [u8],
  solved: Table<K, n>,
) {
  require are_shares_of(remainders, backups, cell, missing)
  require missing.size > 0,
    solved.controller == missing[0],
    backups.size > 0,
    missing[0] < backups[0].indexes.size
  require isolates(factors, backups.map(backup => backup.parity), missing[0], missing.get(1))
  require if backups[0].indexes[missing[0]].keys.all_distinct(key => key) {
    are_solved(solved.entries, backups[0].indexes[missing[0]].keys, remainders, factors)
  }

  claim are_from([solved], cell)
  claim every backup in backups { backup.has_keys_of(solved) }

  original = cell[missing[0]]
  keys = backups[0].indexes[missing[0]].keys
  prove identical(keys, original.entries.keys())
  prove every slot in 0..keys.size {
    every k in 0..n {
      solved.entries.entry_list()[slot].value[k] == original.entries.entry_list()[slot].value[k]
    }
  } by {
    solves_one_byte(cell, missing, backups, remainders, factors, slot, k)
  }
}

// Once that table has been taken out, one fewer is missing.
proof fn one_share_fewer<K: Key + Copy + Owned, n>(
  cell: [Table<K, n>],
  missing: [Controller],
  backups: [Backup<K, n>],
  before: [List<[u8; n]>],
  after: [List<[u8; n]>],
  solved: Table<K, n>,
) {
  require are_shares_of(before, backups, cell, missing),
    have_lost_share(after, before, backups, solved)
  require missing.size > 0, solved.controller == missing[0], are_from([solved], cell)
  claim are_shares_of(after, backups, cell, missing[1..])

  unfold are_shares_of(before, backups, cell, missing)
  prove solved.holds_same_as(cell[missing[0]])
  prove every at, backup in backups {
    every slot in 0..after[at].size {
      every k in 0..n {
        after[at][slot][k] == share_of(cell, missing.get(1), backup.parity, slot, k)
      }
    }
  } by {
    prove solved.share(backup.parity, slot, k)
      == share_of(cell, missing.get(0), backup.parity, slot, k)
  }
}
