// The checks that both kinds of recovery make of their survivors, and their reasons for refusing.

part of fusion

// A backup also gives these reasons for refusing a notice or a newcomer.
pub type RecoveryRefused =
  // More than two of the cell's tables and backups are missing.
  | too_many_lost
  // A table or a backup was given twice, or they're from cells of different sizes. Or a newcomer's
  // table has been used, or isn't the next and last of the cell.
  | not_one_cell
  // The survivors haven't all seen the same updates from this controller, or its table is one that
  // a recovery has since replaced. Or a newcomer's number belongs to another table.
  | disagreement(Controller)
  // The survivors have seen the same updates, but their keys or values don't fit together.
  | damaged

RecoveryRefused is Shown {
  fn text(self) -> Text {
    match self {
      :too_many_lost => "more than two tables and backups are lost"
      :not_one_cell => "the survivors aren't different parts of one cell"
      :disagreement(controller) => "the survivors disagree on controller {controller}'s updates"
      :damaged => "the survivors' keys or values don't fit together"
    }
  }
}

fn check_backups<K: Key + Copy + Owned, n>(backups: [Backup<K, n>], size: Int)
    fails RecoveryRefused {
  if backups.size > 2 or backups.any(backup => backup.indexes.size != size) { fail :not_one_cell }
  if backups is [a, b] and a.parity == b.parity { fail :not_one_cell }
}

// Sums taken at different moments would solve to values that no table ever held. So each table has
// to agree with each backup, and the backups with each other, on the lost tables too.
fn check_histories<K: Key + Copy + Owned, n>(tables: [Table<K, n>], backups: [Backup<K, n>])
    fails RecoveryRefused {
  proved require backups.size <= 2,
    every backup in backups {
      backup.indexes.size == backups[0].indexes.size
        and every each in tables { each.controller < backup.indexes.size }
    }

  claim succeeds == all_agree(tables, backups)

  for backup in backups {
    for each in tables {
      history = backup.indexes[each.controller].history
      if not history.leads_to(each.history) { fail :disagreement(each.controller) }
    }

    for controller, index in backup.indexes {
      latest = latest_history(backups, controller)
      if not index.history.leads_to(latest) { fail :disagreement(controller) }
    }
  }
}

// A controller's history, from the backup that knows of the most rebuilds.
fn latest_history<K: Key + Copy + Owned, n>(
  backups: [Backup<K, n>],
  controller: Controller,
) -> read History {
  proved require backups.size > 0, every backup in backups { controller < backup.indexes.size }

  first = backups[0].indexes[controller].history
  last = backups[backups.size - 1].indexes[controller].history
  if last.rebuilt_at.size > first.rebuilt_at.size { last } else { first }
}

// The claims on both recoveries are written in these terms, which share no code with the checks.

// They're different parts of a cell of this size.
spec fn are_one_cell<K: Key + Copy + Owned, n>(
  tables: [Table<K, n>],
  backups: [Backup<K, n>],
  size: Int,
) -> Bool {
  have_different_controllers(tables)
    and have_different_parities(backups)
    and (every each in tables { each.controller_count == size })
    and every backup in backups { backup.indexes.size == size }
}

spec fn have_different_controllers<K: Key + Copy + Owned, n>(tables: [Table<K, n>]) -> Bool {
  tables.all_distinct(each => each.controller)
}

spec fn have_different_parities<K: Key + Copy + Owned, n>(backups: [Backup<K, n>]) -> Bool {
  backups.size <= 1 or (backups.size == 2 and backups[0].parity != backups[1].parity)
}

// All have the same updates, and a backup lacks at most the latest rebuilds of a table.
spec fn all_agree<K: Key + Copy + Owned, n>(
  tables: [Table<K, n>],
  backups: [Backup<K, n>],
) -> Bool {
  every backup in backups {
    (every each in tables {
      each.controller < backup.indexes.size
        and backup.indexes[each.controller].history.lacks_only_rebuilds_of(each.history)
    })
      and every other in backups {
        other.indexes.size == backup.indexes.size and every controller, index in other.indexes {
          index.history.lacks_only_rebuilds_of(backup.indexes[controller].history)
            or backup.indexes[controller].history.lacks_only_rebuilds_of(index.history)
        }
      }
  }
}
