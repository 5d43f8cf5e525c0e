// Solves the backups' sums for the lost tables. Both kinds of recovery end here, and
// proofs/solving.stet says why it works.

part of fusion

// Rebuilds the lost tables from what's left of each backup's slots once every survivor has been
// taken out. Only the backups' keys and histories are read.
fn solve_tables<K: Key + Copy + Owned, n>(
  lost: [Controller],
  backups: [Backup<K, n>],
  edit remainders: [List<[u8; n]>],
) -> List<Table<K, n>> fails RecoveryRefused {
  proved require is_solvable(lost, [], backups), have_same_sizes(remainders, backups)
  claim every cell: List<Table<K, n>> {
    if are_shares_of(old remainders, backups, cell, lost) { succeeds and are_from(result, cell) }
  }

  claim if succeeds { are_rebuilt(result, lost, backups) } else { fails :damaged }
  claim every known: List<Table<K, n>> {
    if succeeds and are_remainders(old remainders, backups, known) {
      every backup in backups { backup.adds_up_to(known + result) }
    }
  }

  var rebuilt = List<Table<K, n>>()
  for at, controller in lost {
    // Only the tables that are still to be rebuilt are left in the remainders.
    invariant every known: List<Table<K, n>> {
      if are_remainders(old remainders, backups, known) {
        are_remainders(remainders, backups, known + rebuilt)
      }
    }

    // The lost controllers so far have their tables and histories.
    invariant are_rebuilt(rebuilt, lost[..at], backups) and have_same_sizes(remainders, backups)

    // Each table that's been rebuilt is the cell's own.
    invariant every cell: List<Table<K, n>> {
      if are_shares_of(old remainders, backups, cell, lost) {
        are_from(rebuilt, cell) and are_shares_of(remainders, backups, cell, lost[at..])
      }
    }

    index = backups[0].indexes[controller]
    factors = isolating_factors(backups.map(backup => backup.parity), controller, lost.get(at + 1))

    // The keys come from the first backup, and the second may be too short for them.
    if remainders.any(sums => sums.size < index.keys.size) { fail :damaged }
    entries = solve_entries(index.keys, remainders, factors)
    controller_count = backups[0].indexes.size
    history = latest_history(backups, controller).after_rebuild()
    solved = Table { controller, controller_count, history, entries }
    prove every cell: List<Table<K, n>> {
      if are_shares_of(remainders, backups, cell, lost[at..]) {
        are_from([solved], cell) and every backup in backups { backup.has_keys_of(solved) }
      }
    } by {
      solves_next_table(cell, lost[at..], backups, remainders, factors, solved)
    }

    spec before = remainders
    take_out(edit remainders, backups, solved)
    prove every cell: List<Table<K, n>> {
      if are_shares_of(before, backups, cell, lost[at..]) {
        are_shares_of(remainders, backups, cell, lost[at + 1..])
      }
    } by {
      one_share_fewer(cell, lost[at..], backups, before, remainders, solved)
    }

    prove every known: List<Table<K, n>> {
      if are_remainders(old remainders, backups, known) {
        are_remainders(remainders, backups, known + (rebuilt + [solved]))
      }
    } by {
      now_known = known + (rebuilt + [solved])
      one_more_is_known(backups, before, remainders, known + rebuilt, solved, now_known)
    }

    rebuilt.push(solved)
  }

  // Every table has now been taken out, so anything that's left is damage.
  if remainders.any(sums => sums.any(sum => sum != [0; n])) { fail :damaged }
  prove every known: List<Table<K, n>> {
    if are_remainders(old remainders, backups, known) {
      every backup in backups { backup.adds_up_to(known + rebuilt) }
    }
  } by {
    nothing_remains(remainders, backups, known + rebuilt)
  }

  rebuilt
}

// Takes a table's values out of each remainder, and fails if a backup has other keys for it.
fn take_out<K: Key + Copy + Owned, n>(
  edit remainders: [List<[u8; n]>],
  backups: [Backup<K, n>],
  known: Table<K, n>,
) fails RecoveryRefused {
  proved require have_same_sizes(remainders, backups)
  proved require every backup in backups { known.controller < backup.indexes.size }
  claim succeeds == every backup in backups { backup.has_keys_of(known) }
  claim if succeeds { have_lost_share(remainders, old remainders, backups, known) }
  claim fails == (fails :damaged)

  // This is for any tables that were taken out before, since `solve_tables` isn't told which they
  // were. A stepwise recovery doesn't keep them.
  claim every taken: List<Table<K, n>> {
    if succeeds and are_remainders(old remainders, backups, taken) {
      are_remainders(remainders, backups, taken + [known])
    }
  } by {
    one_more_is_known(backups, old remainders, remainders, taken, known, taken + [known])
  }

  for at, backup in backups {
    if backup.indexes[known.controller].keys != known.entries.keys() { fail :damaged }
    add_table(edit remainders[at], backup.parity, known)
  }
}

// Returns what to multiply each remainder by, so that the products add up to the wanted table's
// value. If another table is still in the remainders, the factors cancel it, by Cramer's rule.
fn isolating_factors(parities: [Parity], wanted: Controller, other: Controller?) -> List<u8> {
  require parities.size >= 1
  require other is none or (other != wanted and parities.size >= 2 and parities[0] != parities[1])
  claim result.size <= parities.size
  claim isolates(result, parities, wanted, other)

  first = parities[0]
  proof field.inverts(first.weight(wanted))
  unwanted = other else return [field.inverse(first.weight(wanted))]

  second = parities[1]
  determinant = field.multiply(first.weight(wanted), second.weight(unwanted))
    ^ field.multiply(second.weight(wanted), first.weight(unwanted))
  prove determinant == u8(wanted + 1) ^ u8(unwanted + 1) by {
    field.identities(u8(wanted + 1))
    field.identities(u8(unwanted + 1))
  }

  scale = field.inverse(determinant)
  proof field.inverts(determinant)
  proof field.cramers_rule(
    scale,
    first.weight(wanted),
    first.weight(unwanted),
    second.weight(wanted),
    second.weight(unwanted),
  )
  [field.multiply(scale, second.weight(unwanted)), field.multiply(scale, first.weight(unwanted))]
}

fn solve_entries<K: Key + Copy + Owned, n>(
  keys: [K],
  remainders: [List<[u8; n]>],
  factors: [u8],
) -> Map<K, [u8; n]> {
  proved require factors.size <= remainders.size,
    every sums in remainders { keys.size <= sums.size }
  claim if keys.all_distinct(key => key) { are_solved(result, keys, remainders, factors) }

  var entries = Map<K, [u8; n]>()
  entries.reserve(keys.size)
  for slot, key in keys {
    var value = [u8(0); n]
    for at, factor in factors {
      invariant every k in 0..n { value[k] == combination(remainders, factors, at, slot, k) }

      field.add_multiple(edit value, factor, remainders[at][slot])
    }

    entries[key] = value
  }

  entries
}

// What's promised of the solved tables, here and by `Recovery.finish`, is written in these terms.

// Each of these tables holds what its controller's does in the cell.
spec fn are_from<K: Key + Copy + Owned, n>(tables: [Table<K, n>], cell: [Table<K, n>]) -> Bool {
  every each in tables {
    each.controller < cell.size and each.holds_same_as(cell[each.controller])
  }
}

// There's a table for each lost controller, with the latest history and one more rebuild.
spec fn are_rebuilt<K: Key + Copy + Owned, n>(
  rebuilt: [Table<K, n>],
  lost: [Controller],
  backups: [Backup<K, n>],
) -> Bool {
  rebuilt.size == lost.size and every at, each in rebuilt {
    backups.size > 0
      and (every backup in backups { each.controller < backup.indexes.size })
      and each.controller == lost[at]
      and each.controller_count == backups[0].indexes.size
      and each.history.is_rebuild_of(latest_history(backups, each.controller))
  }
}
