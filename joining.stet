// How a backup admits a new controller to a running cell. Its table is empty, and so adds nothing
// to the sums. The older tables are then told the new size, by sizes.stet.

part of fusion

// Starts protecting a new controller's table, which has to be unused, and the last of a cell that's
// one larger. Either answer means that the backup takes the newcomer's updates.
pub fn Backup.admit(edit self, newcomer: Table<K, n>) -> Delivery fails RecoveryRefused {
  spec could_join = newcomer.could_join((old @indexes).size)
  spec is_next = newcomer.controller == (old @indexes).size

  claim (fails :not_one_cell) == not could_join
  claim (succeeds and result == :applied) == (could_join and is_next)
  claim (succeeds and result == :repeated) == (could_join and (old self).has_admitted(newcomer))
  claim if fails or result == :repeated { identical(self, old self) }
  claim if succeeds { @has_admitted(newcomer) }

  // It keeps its slots, and all that it has of the older tables.
  claim @parity == old @parity and identical(@slots, old @slots)
  claim @indexes.size >= (old @indexes).size
    and every at, index in old @indexes { identical(@indexes[at], index) }

  // A backup of a cell is then a backup of that cell with the newcomer in it.
  claim every cell: List<Table<K, n>> {
    every grown: List<Table<K, n>> {
      if (old self).is_backup_of(cell) and newcomer.has_joined(cell, grown) {
        succeeds and @is_backup_of(grown)
      }
    }
  } by {
    newcomer_adds_nothing(@slots, @parity, newcomer, cell, grown)
  }

  controller = newcomer.controller
  is_last = controller == newcomer.controller_count - 1
  if not newcomer.is_unused() or not is_last or controller > @indexes.size { fail :not_one_cell }

  if @indexes.get(controller) is some(index) {
    if index.history.nonce != newcomer.history.nonce { fail :disagreement(controller) }
    return :repeated
  }

  @indexes.push(KeyIndex { history: newcomer.history, keys: [] })
  :applied
}

// Damaged bytes may decode to a table that has entries, though its history has no changes.
fn Table.is_unused(self) -> Bool {
  @history == History { nonce: @history.nonce, digest: 0 } and @entries.is_empty()
}

// The claims on `admit` are written in these terms, which share no code with it.

// The table is as `Table.new` made it, is the last of its own cell, and would skip no number.
spec fn Table.could_join(self, cell_size: Int) -> Bool {
  @history.count == 0
    and @history.digest == 0
    and @history.rebuilt_at.size == 0
    and @entries.size == 0
    and @controller + 1 == @controller_count
    and @controller <= cell_size
}

spec fn Backup.has_admitted(self, newcomer: Table<K, n>) -> Bool {
  newcomer.controller < @indexes.size
    and @indexes[newcomer.controller].history.nonce == newcomer.history.nonce
}

// `grown` has the cell's tables, which have been told the new size, and then this one.
spec fn Table.has_joined(self, cell: [Table<K, n>], grown: [Table<K, n>]) -> Bool {
  @could_join(cell.size)
    and is_whole_cell(grown)
    and grown.size == cell.size + 1
    and identical(grown[cell.size], self)
    and every at, older in cell {
      grown[at].holds_same_as(older) and grown[at].history == older.history
    }
}
