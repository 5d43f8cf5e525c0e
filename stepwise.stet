// A recovery that takes one survivor at a time, while the cell keeps running.

part of fusion

// However many tables there are, it holds just two sets of sums, one of each parity.
pub type Recovery<K: Key + Copy + Owned, n> {
  lost: List<Controller>,
  // For each controller, whether its table has been handed in.
  is_in: List<Bool>,
  // The copies of the surviving backups, less the values of the tables that are in. They keep those
  // tables' keys, and so their slots, where damage may still show.
  copies: List<Backup<K, n>>,
  // For each lost backup, a new one of just the tables that are in.
  replacements: List<Backup<K, n>>,
}
  claim @copies.size + @replacements.size == 2 and @lost.size <= @copies.size
  claim @copies.size < 2 or (@copies[0].parity == :plain and @copies[1].parity == :weighted)
  claim @replacements.size < 2
    or (@replacements[0].parity == :plain and @replacements[1].parity == :weighted)
  claim @copies.size != 1 or @replacements.all(backup => backup.parity != @copies[0].parity)
  claim every backup in @copies { backup.indexes.size == @is_in.size }
  claim every backup in @replacements {
    backup.indexes.size == @is_in.size
      and every at, index in backup.indexes { @is_in[at] or index.keys.size == 0 }
  }
  claim @lost.size < 2 or @lost[0] < @lost[1]
  claim every controller in @lost { controller < @is_in.size and not @is_in[controller] }

// The parts that were lost. Tables are in their controllers' order, and a plain backup comes first.
pub data Rebuilt<K: Key + Copy + Owned, n> {
  tables: List<Table<K, n>>,
  backups: List<Backup<K, n>>,
  // Every surviving backup has to accept this before the parts go into use.
  notice: Notice,
}

// What a recovery did with an update. Unlike a Delivery, none of these acknowledges it.
pub type CatchUp = applied | repeated | not_needed

// A recovery can't finish yet. This is the lowest controller whose table it still needs.
pub data TableAwaited { controller: Controller }

TableAwaited is Shown {
  fn text(self) -> Text { "controller {@controller}'s table hasn't been handed in" }
}

// Begins a recovery from copies of the surviving backups, which may have been made at different
// moments. A backup that has no copy counts as lost. README.md has the steps to take around this.
pub fn Recovery.begin(
  controller_count: ControllerCount,
  lost: [Controller],
  take copies: List<Backup<K, n>>,
) -> Recovery<K, n> fails RecoveryRefused {
  spec is_one_cell = are_one_cell([], old copies, controller_count)
    and lost.all_distinct(controller => controller)
    and every controller in lost { controller < controller_count }

  claim succeeds == (is_one_cell and lost.size <= (old copies).size)
  claim (fails :not_one_cell) == not is_one_cell
  claim every controller: Controller {
    if succeeds {
      result.awaits(controller) == (controller < controller_count and not lost.has(controller))
    }
  }

  claim if succeeds {
    result.copies.size == (old copies).size and every backup in result.copies {
      any given in old copies { identical(backup, given) }
    }
  }

  claim every parity: Parity {
    every cell: List<Table<K, n>> {
      if succeeds
          and is_whole_cell(cell)
          and cell.size == controller_count
          and (every backup in old copies { backup.parity != parity or backup.protects(cell) }) {
        result.stands_for(parity, cell)
      }
    }
  } by {
    stands_at_first(result, parity, cell)
  }

  check_backups(copies, controller_count)
  for at, controller in lost {
    if controller >= controller_count or lost[..at].has(controller) { fail :not_one_cell }
  }

  if lost.size > copies.size { fail :too_many_lost }

  var replacements = List<Backup<K, n>>()
  for parity in Parity.all {
    if not copies.any(backup => backup.parity == parity) {
      replacements.push(blank_backup<K, n>(parity, controller_count))
    }
  }

  if copies.size == 2 and copies[0].parity != :plain { copies.swap(0, 1) }
  Recovery {
    lost: lost.sorted(),
    is_in: List.filled(controller_count, false),
    copies,
    replacements,
  }
}

// Its histories only hold the places of the tables' own, which `fold_in` puts there.
fn blank_backup<K: Key + Copy + Owned, n>(parity: Parity, size: ControllerCount) -> Backup<K, n> {
  blank = KeyIndex<K> { history: History { nonce: 0, digest: 0 }, keys: [] }
  Backup { parity, indexes: List.filled(size, blank), slots: [] }
}

// Lists the controllers whose tables are still to be handed in, from the lowest.
pub fn Recovery.awaited(self) -> List<Controller> {
  claim every controller: Controller { result.has(controller) == @awaits(controller) }
  claim result.is_sorted()

  var awaited = List<Controller>()
  for controller, is_in in @is_in {
    if not is_in and not @lost.has(controller) { awaited.push(controller) }
  }

  awaited
}

// The number of value slots that the recovery holds.
pub fn Recovery.slot_count(self) -> Int {
  claim result == (@copies + @replacements).sum(backup => backup.slots.size)

  // It's at most twice the largest table's size, even if the copies are from different moments.
  claim every first: List<Table<K, n>> {
    every second: List<Table<K, n>> {
      every largest: Size {
        if @stands_for(:plain, first)
            and @stands_for(:weighted, second)
            and (every each in first { each.entries.size <= largest })
            and (every each in second { each.entries.size <= largest }) {
          result <= 2 * largest
        }
      }
    }
  } by {
    prove every backup in @copies { backup.slots.size <= largest }
    prove every backup in @replacements { backup.slots.size <= largest }
  }

  @copies.sum(backup => backup.slots.size) + @replacements.sum(backup => backup.slots.size)
}

// Applies an update to each copy that lacks it, so that they can catch up with its table and with
// each other. The real backups still need the update.
pub fn Recovery.apply(edit self, update: Update<K, n>) -> CatchUp fails UpdateRefused {
  spec is_needed = (old @copies).size > 0 and not (old self).has_table(update.controller)

  claim (succeeds and result == :not_needed) == not is_needed
  claim fails == (is_needed and any backup in old @copies { backup.refuses(update) })
  claim (succeeds and result == :repeated)
    == (is_needed and every backup in old @copies { backup.counts_as_repeat(update) })
  claim if fails or result != :applied { identical(self, old self) }
  claim if succeeds and is_needed { @has_caught_up(old self, update) }

  // Until a table is in, the recovery follows it from one change to the next.
  claim every parity: Parity {
    every cell: List<Table<K, n>> {
      every changed: Table<K, n> {
        if succeeds
            and (old self).stands_for(parity, cell)
            and update.controller < cell.size
            and not (old self).has_table(update.controller)
            and update.describes(cell[update.controller], changed) {
          @stands_for(parity, cell.with_item_at(update.controller, changed))
        }
      }
    }
  } by {
    stands_after_update(old self, self, parity, cell, update, changed)
  }

  // Copies that have caught up with a table, and know of its rebuilds, take its next update.
  claim every cell: List<Table<K, n>> {
    every changed: Table<K, n> {
      if (old self).has_histories_of(cell)
          and (old self).is_level_with(cell)
          and update.controller < cell.size
          and update.describes(cell[update.controller], changed) {
        succeeds
      }
    }
  }

  if @copies.is_empty() or @is_in.get(update.controller) == true { return :not_needed }
  if refusal_by_either(@copies, update) is some(reason) { fail reason }

  var answer = CatchUp.repeated
  for edit backup in @copies {
    if backup.apply(update) == :applied { answer = :applied }
  }

  answer
}

// Any other reason comes before a gap, since filling the gap wouldn't help.
fn refusal_by_either<K: Key + Copy + Owned, n>(
  copies: [Backup<K, n>],
  update: Update<K, n>,
) -> UpdateRefused? {
  claim (result is not none) == any backup in copies { backup.refuses(update) }

  var earliest: Int? = none
  for backup in copies {
    _ = backup.answer_to(update) catch reason {
      :out_of_order(next) = reason else return reason
      earliest = min(earliest else next, next)
    }
  }

  :out_of_order(try earliest)
}

// Takes account of a surviving table as it is now, without keeping it. It may then change freely.
pub fn Recovery.hand_in(edit self, survivor: Table<K, n>) fails RecoveryRefused {
  spec is_awaited =
    (old self).awaits(survivor.controller) and survivor.controller_count == (old @is_in).size
  spec agrees = is_awaited and every backup in old @copies {
    backup.indexes[survivor.controller].history.lacks_only_rebuilds_of(survivor.history)
  }

  claim succeeds == (agrees and every backup in old @copies { backup.has_keys_of(survivor) })
  claim (fails :not_one_cell) == not is_awaited
  claim if fails { identical(self, old self) }
  claim if succeeds { @has_taken(old self, survivor) }
  claim every parity: Parity {
    every cell: List<Table<K, n>> {
      if succeeds
          and (old self).stands_for(parity, cell)
          and identical(survivor, cell[survivor.controller]) {
        @stands_for(parity, cell)
      }
    }
  } by {
    stands_after_table(old self, self, parity, cell, survivor)
  }

  // A table that the copies have caught up with is never refused.
  claim every cell: List<Table<K, n>> {
    if is_awaited
        and (old self).is_level_with(cell)
        and identical(survivor, cell[survivor.controller]) {
      succeeds
    }
  }

  controller = survivor.controller
  if survivor.controller_count != @is_in.size or @is_in[controller] or @lost.has(controller) {
    fail :not_one_cell
  }

  if not @copies.all(backup => backup.indexes[controller].history.leads_to(survivor.history)) {
    fail :disagreement(controller)
  }

  keys = survivor.entries.keys()
  if @copies.any(backup => backup.indexes[controller].keys != keys) { fail :damaged }

  @is_in[controller] = true
  for edit backup in @copies { backup.fold_in(survivor) }
  for edit backup in @replacements { backup.fold_in(survivor) }
}

// Gives a backup a table's history and keys, and adds its values to the sums. If they were there
// already, that takes them out.
fn Backup.fold_in(edit self, source: Table<K, n>) {
  proved require source.controller < @indexes.size
  proved require @indexes[source.controller].keys.size <= source.entries.size
  claim @has_folded_in(old self, source)

  @indexes[source.controller] = KeyIndex { history: source.history, keys: source.entries.keys() }
  @slots.grow_to(source.entries.size, [0; n])
  add_table(edit @slots, @parity, source)
}

// Rebuilds the parts that were lost. The recovery stays as it is, and can finish again. By then its
// parts may be outdated, so follow README.md's rule before you use one.
pub fn Recovery.finish(self) -> Rebuilt<K, n> fails TableAwaited | RecoveryRefused {
  claim (fails TableAwaited { .. }) == not @awaits_none()
  claim if succeeds {
    all_agree([], @copies) and are_rebuilt(result.tables, @lost, @copies)
  }

  claim if succeeds {
    result.backups.map(each => each.parity) == @replacements.map(each => each.parity)
  }

  // Each lost table comes back with exactly its keys and values.
  claim every cell: List<Table<K, n>> {
    if @awaits_none() and @is_level_with(cell) { succeeds and are_from(result.tables, cell) }
  }

  // A rebuilt backup has each table as it was handed in or rebuilt, and the notice has its history.
  claim every cell: List<Table<K, n>> {
    every whole: List<Table<K, n>> {
      every at in 0..@replacements.size {
        if succeeds and @is_level_with(cell) and is_cell_with(whole, cell, result.tables) {
          result.backups[at].is_backup_of(whole)
        }
      }
    }
  } by {
    replacement_is_whole(self, at, result.backups[at], cell, result.tables, whole)
  }

  claim if succeeds {
    result.notice.lost == @lost
      and result.notice.histories.size == @is_in.size
      and every each in result.tables { result.notice.histories[each.controller] == each.history }
  }

  claim every cell: List<Table<K, n>> {
    every at, each in cell {
      if succeeds and @is_level_with(cell) and @has_table(at) {
        result.notice.histories[at] == each.history
      }
    }
  }

  if @awaited().first() is some(controller) { fail TableAwaited { controller } }

  var remainders = @copies.map(backup => backup.slots)
  prove every cell: List<Table<K, n>> {
    if @is_level_with(cell) {
      all_agree([], @copies) and are_shares_of(remainders, @copies, cell, @lost)
    }
  } by {
    is_ready_to_solve(self, cell, remainders)
  }

  check_histories([], @copies)
  tables = solve_tables(@lost, @copies, edit remainders)

  // Just two parts can be lost, so a new backup lacks at most one table.
  var backups = copy @replacements
  if tables is [only] and backups.size == 1 { backups[0].fold_in(only) }

  either = if @copies.is_empty() { @replacements[0] } else { @copies[0] }
  var histories = either.indexes.map(index => index.history)
  for each in tables { histories[each.controller] = each.history }
  Rebuilt { tables, backups, notice: Notice { histories, lost: @lost } }
}
