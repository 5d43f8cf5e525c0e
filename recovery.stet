// Rebuilding what a cell has lost, from what's left.

part of fusion

pub type RecoveryRefused =
  // More than two of the cell's tables and backups are missing.
  | too_many_lost
  // A table or a backup was given twice, or they're from cells of different sizes.
  | not_one_cell
  // The survivors haven't all seen the same updates from this controller.
  | disagreement(Controller)
  // The survivors have seen the same updates, but their keys or values don't fit together.
  | damaged

RecoveryRefused is Shown {
  fn text(self) -> Text {
    match self {
      :too_many_lost => "more than two tables and backups are lost"
      :not_one_cell => "the survivors aren't different parts of one cell"
      :disagreement(controller) => "the survivors disagree on controller {controller}'s updates"
      :damaged => "the survivors' keys or values don't fit together"
    }
  }
}

// Takes a cell's surviving tables and backups, in any order, and adds the ones that are missing.
// Afterward `tables[i]` is controller i's, and `backups` has the plain one and then the weighted.
//
// The surviving backups change too: they learn to refuse late updates from the lost tables. So if
// you passed copies, put these in place of the originals.
pub fn recover<K: Key + Copy + Owned, n>(
  edit tables: List<Table<K, n>>,
  edit backups: List<Backup<K, n>>,
) fails RecoveryRefused {
  lost = lost_controllers(tables, backups)
  check_histories(tables, backups)
  tables.append(rebuild_tables(lost, tables, backups))
  tables.sort_by(each => each.controller)
  for edit backup in backups {
    for controller in lost { backup.note_rebuild(controller) }
  }

  for parity in Parity.all {
    if not backups.any(backup => backup.parity == parity) { backups.push(fuse(parity, tables)) }
  }

  backups.sort_by(backup => Int(backup.parity))
}

fn History.after_rebuild(self) -> History { History { ..self, rebuilt_at: @rebuilt_at + [@count] } }

fn Backup.note_rebuild(edit self, controller: Controller) {
  @indexes[controller].history = @indexes[controller].history.after_rebuild()
}

// Lists the controllers that have no table. There has to be a backup left for each of them.
fn lost_controllers<K: Key + Copy + Owned, n>(
  tables: [Table<K, n>],
  backups: [Backup<K, n>],
) -> List<Controller> fails RecoveryRefused {
  size =
    backups.first()?.indexes.size else tables.first()?.controller_count else fail :too_many_lost
  if backups.size > 2 or backups.any(backup => backup.indexes.size != size) { fail :not_one_cell }
  if backups is [a, b] and a.parity == b.parity { fail :not_one_cell }

  var has_survived = List.filled(size, false)
  for each in tables {
    if each.controller_count != size or has_survived[each.controller] { fail :not_one_cell }
    has_survived[each.controller] = true
  }

  var lost = List<Controller>()
  for controller in 0..size {
    if not has_survived[controller] { lost.push(controller) }
  }

  if lost.size > backups.size { fail :too_many_lost }
  lost
}

// Sums taken at different moments would solve to values that no table ever held. So each table has
// to agree with each backup, and the backups with each other, on the lost tables too.
fn check_histories<K: Key + Copy + Owned, n>(tables: [Table<K, n>], backups: [Backup<K, n>])
    fails RecoveryRefused {
  for backup in backups {
    for each in tables {
      if backup.history(each.controller) != each.history { fail :disagreement(each.controller) }
    }

    for controller, index in backups[0].indexes {
      if backup.history(controller) != index.history { fail :disagreement(controller) }
    }
  }
}

fn rebuild_tables<K: Key + Copy + Owned, n>(
  lost: [Controller],
  tables: [Table<K, n>],
  backups: [Backup<K, n>],
) -> List<Table<K, n>> fails RecoveryRefused {
  var remainders = backups.map(backup => Remainder { parity: backup.parity, sums: backup.slots })
  for each in tables { take_out(edit remainders, backups, each) }

  var rebuilt = List<Table<K, n>>()
  for at, controller in lost {
    index = backups[0].indexes[controller]
    factors = isolating_factors(backups.map(backup => backup.parity), controller, lost.get(at + 1))
    entries = solve_entries(index.keys, remainders, factors)
    controller_count = backups[0].indexes.size
    solved = Table { controller, controller_count, history: index.history.after_rebuild(), entries }
    take_out(edit remainders, backups, solved)
    rebuilt.push(solved)
  }

  // Every table has now been taken out, so anything that's left is damage.
  if remainders.any(remainder => remainder.sums.any(sum => sum != [0; n])) { fail :damaged }
  rebuilt
}

// A backup's slots, less the tables that are known so far.
data Remainder<n> { parity: Parity, sums: List<[u8; n]> }

fn take_out<K: Key + Copy + Owned, n>(
  edit remainders: [Remainder<n>],
  backups: [Backup<K, n>],
  known: Table<K, n>,
) fails RecoveryRefused {
  for at, backup in backups {
    if backup.indexes[known.controller].keys != known.entries.keys() { fail :damaged }
    add_table(edit remainders[at].sums, backup.parity, known)
  }
}

// Returns what to multiply each remainder by, so that the products add up to the wanted table's
// value. If another table is still in the remainders, the factors cancel it, by Cramer's rule.
fn isolating_factors(parities: [Parity], wanted: Controller, other: Controller?) -> List<u8> {
  first = parities[0]
  unwanted = other else return [field.inverse(first.weight(wanted))]

  second = parities[1]
  determinant = field.multiply(first.weight(wanted), second.weight(unwanted))
    ^ field.multiply(second.weight(wanted), first.weight(unwanted))
  scale = field.inverse(determinant)
  [field.multiply(scale, second.weight(unwanted)), field.multiply(scale, first.weight(unwanted))]
}

fn solve_entries<K: Key + Copy + Owned, n>(
  keys: [K],
  remainders: [Remainder<n>],
  factors: [u8],
) -> Map<K, [u8; n]> {
  var entries = Map<K, [u8; n]>()
  entries.reserve(keys.size)
  for slot, key in keys {
    var value = [u8(0); n]
    for at, factor in factors {
      field.add_multiple(edit value, factor, remainders[at].sums[slot])
    }

    entries[key] = value
  }

  entries
}
