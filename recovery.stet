// Rebuilding what a cell has lost in one call, with all of its survivors at hand.

part of fusion

// Takes a cell's surviving tables and backups, in any order, and adds the ones that are missing.
// Afterward `tables[i]` is controller i's, and `backups` has the plain one and then the weighted.
//
// The surviving backups change too: they learn to refuse late updates from the lost tables. So if
// you passed copies, put these in place of the originals, in the order and by the rule that
// README.md gives.
pub fn recover<K: Key + Copy + Owned, n>(
  edit tables: List<Table<K, n>>,
  edit backups: List<Backup<K, n>>,
) fails RecoveryRefused {
  // Whichever two parts of a cell are lost, each table comes back with exactly its keys and values.
  claim every cell: List<Table<K, n>> {
    if are_survivors_of(old tables, old backups, cell) {
      succeeds
        and tables.size == cell.size
        and every at, each in tables { each.holds_same_as(cell[at]) }
    }
  }

  claim if fails {
    identical(tables, old tables) and identical(backups, old backups)
  }

  claim if succeeds { all_agree(old tables, old backups) }

  // The cell is whole again, and so can lose any two parts again.
  claim if succeeds { are_backups_of(backups, tables) }
  claim if succeeds {
    every each in tables { each.is_kept_or_rebuilt(old tables, old backups) }
  }

  // The backups that it was given still protect the cell, in case the new ones aren't installed.
  claim if succeeds {
    every backup in old backups { backup.protects(tables) }
  }

  // Both backups, even a new one, remember what each surviving backup did.
  claim every before in old backups {
    every after in backups {
      every update: Update<K, n> {
        if succeeds { after.remembers(before, update, tables) }
      }
    }
  } by {
    if succeeds { recovery_remembers(before, after, update, tables) }
  }

  prove every cell: List<Table<K, n>> {
    if are_survivors_of(tables, backups, cell) {
      are_enough(tables, backups, cell.size) and all_agree(tables, backups)
    }
  }

  lost = lost_controllers(tables, backups)
  check_histories(tables, backups)
  rebuilt = rebuild_tables(lost, tables, backups)
  spec found = tables + rebuilt
  proof make_up_the_cell(tables, rebuilt, lost, backups)
  tables.append(rebuilt)
  sort_tables(edit tables)

  for at, edit backup in backups {
    backup.note_rebuilds(tables)
    proof is_backup_again((old backups)[at], backup, found, tables)
  }

  complete_backups(edit backups, tables)
}

// Lists the controllers that have no table. There has to be a backup left for each of them.
fn lost_controllers<K: Key + Copy + Owned, n>(
  tables: [Table<K, n>],
  backups: [Backup<K, n>],
) -> List<Controller> fails RecoveryRefused {
  claim if succeeds { is_solvable(result, tables, backups) }
  claim if succeeds { 1 <= result.size + tables.size <= max_controllers }
  claim if succeeds { are_one_cell(tables, backups, result.size + tables.size) }
  claim if succeeds { are_missing(result, tables) }
  claim every size: Int {
    if are_enough(tables, backups, size) { succeeds }
  }

  size =
    backups.first()?.indexes.size else tables.first()?.controller_count else fail :too_many_lost
  check_backups(backups, size)

  var has_survived = List.filled(size, false)
  for at, each in tables {
    invariant has_survived.count(flag => flag) == at
    invariant are_one_cell(tables[..at], backups, size)
    invariant every controller in 0..size {
      has_survived[controller] == any done in 0..at { tables[done].controller == controller }
    }

    if each.controller_count != size or has_survived[each.controller] { fail :not_one_cell }
    has_survived[each.controller] = true
  }

  var lost = List<Controller>()
  for controller in 0..size {
    invariant lost.size + has_survived[..controller].count(flag => flag) == controller
    invariant every at, each in lost { each < controller and (at == 0 or lost[at - 1] < each) }

    if not has_survived[controller] { lost.push(controller) }
  }

  if lost.size > backups.size { fail :too_many_lost }
  lost
}

// Takes the survivors out of the backups' sums, and solves what's left.
fn rebuild_tables<K: Key + Copy + Owned, n>(
  lost: [Controller],
  tables: [Table<K, n>],
  backups: [Backup<K, n>],
) -> List<Table<K, n>> fails RecoveryRefused {
  proved require is_solvable(lost, tables, backups)
  proved require are_one_cell(tables, backups, lost.size + tables.size), are_missing(lost, tables)
  claim every cell: List<Table<K, n>> {
    if are_survivors_of(tables, backups, cell) { succeeds and are_from(tables + result, cell) }
  }

  claim if succeeds { are_rebuilt(result, lost, backups) }
  claim if succeeds {
    every backup in backups { backup.adds_up_to(tables + result) }
  }

  // Each backup's slots, less the tables that are known so far.
  var remainders = backups.map(backup => backup.slots)

  // A cell's survivors have the keys that its backups list, so none is refused as damaged.
  prove every cell: List<Table<K, n>> {
    if are_survivors_of(tables, backups, cell) {
      is_solution(cell, tables, lost, backups) and every backup in backups {
        every each in tables { backup.has_keys_of(each) }
      }
    }
  }

  for at, each in tables {
    invariant are_remainders(remainders, backups, tables[..at])

    take_out(edit remainders, backups, each)
  }

  prove every cell: List<Table<K, n>> {
    if are_survivors_of(tables, backups, cell) { are_shares_of(remainders, backups, cell, lost) }
  } by {
    survivors_leave_the_lost(cell, tables, lost, backups, remainders)
  }

  solve_tables(lost, backups, edit remainders)
}

fn sort_tables<K: Key + Copy + Owned, n>(edit tables: [Table<K, n>]) {
  proved require are_one_each(tables)
  claim are_in_order(tables, old tables)

  tables.sort_by(each => each.controller)
  proof sorted_tables_are_in_order(tables, old tables)
}

// Brings the backup's histories up to the tables', which have the same updates.
fn Backup.note_rebuilds(edit self, tables: [Table<K, n>]) {
  proved require tables.size == @indexes.size
  claim @has_noted(old self, tables)

  for at, each in tables { @indexes[at].history = each.history }
}

// Adds the backups that are missing, and puts the plain one first.
fn complete_backups<K: Key + Copy + Owned, n>(
  edit backups: List<Backup<K, n>>,
  tables: [Table<K, n>],
) {
  require 1 <= tables.size <= max_controllers
  proved require is_whole_cell(tables), have_different_parities(backups)
  proved require every backup in backups { backup.is_backup_of(tables) }
  claim are_backups_of(backups, tables)

  if not backups.any(backup => backup.parity == :plain) { backups.push(fuse(:plain, tables)) }
  if not backups.any(backup => backup.parity == :weighted) { backups.push(fuse(:weighted, tables)) }
  if backups[0].parity != :plain { backups.swap(0, 1) }
}

// The claims on `recover` are written in these terms, which share no code with it.

// They're some of the cell's tables and backups, in any order, and at most two parts are missing.
pub spec fn are_survivors_of<K: Key + Copy + Owned, n>(
  tables: [Table<K, n>],
  backups: [Backup<K, n>],
  cell: [Table<K, n>],
) -> Bool {
  opaque

  is_whole_cell(cell)
    and (every each in tables {
      each.controller < cell.size and identical(each, cell[each.controller])
    })
    and (every backup in backups { backup.protects(cell) })
    and have_different_controllers(tables)
    and have_different_parities(backups)
    and tables.size + backups.size >= cell.size
}

// The plain backup and then the weighted one, both of these tables.
pub spec fn are_backups_of<K: Key + Copy + Owned, n>(
  backups: [Backup<K, n>],
  tables: [Table<K, n>],
) -> Bool {
  backups.size == 2
    and backups[0].parity == :plain
    and backups[1].parity == :weighted
    and every backup in backups { backup.is_backup_of(tables) }
}

// A table that survived is as it was. A lost one has the backups' history, with one more rebuild
// than any of them knew of.
spec fn Table.is_kept_or_rebuilt(self, survivors: [Table<K, n>], backups: [Backup<K, n>]) -> Bool {
  if any each in survivors { each.controller == @controller } {
    return any each in survivors { identical(each, self) }
  }

  (every backup in backups {
    @controller < backup.indexes.size
      and backup.indexes[@controller].history.rebuilt_at.size < @history.rebuilt_at.size
  }) and any backup in backups { @history.is_rebuild_of(backup.indexes[@controller].history) }
}

// A repeat is still a repeat, and what was superseded still is. Any other update from a table that
// has been replaced is superseded now, and those of the cell's own tables aren't.
spec fn Backup.remembers(
  self,
  before: Backup<K, n>,
  update: Update<K, n>,
  cell: [Table<K, n>],
) -> Bool {
  history = before.indexes.get(update.controller)?.history else return true
  current = cell.get(update.controller)?.history else return false
  is_late = update.nonce == history.nonce
    and update.generation < current.rebuilt_at.size
    and update.number > history.count
  @supersedes(update) == (before.supersedes(update) or is_late)
    and (update.generation > history.rebuilt_at.size
      or @counts_as_repeat(update) == before.counts_as_repeat(update))
}
