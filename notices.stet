// How a surviving backup learns what a stepwise recovery has rebuilt, without being replaced.

part of fusion

// It has each table's history, as it was handed in or rebuilt, and no keys or values.
pub type Notice { histories: List<History>, lost: List<Controller> }
  claim every controller in @lost { controller < @histories.size }

// Tells the backup of a recovery's rebuilds, and of any that it had missed, so that it refuses the
// lost tables' late updates. Either answer means that it has accepted.
pub fn Backup.accept(edit self, notice: Notice) -> Delivery fails RecoveryRefused {
  claim (succeeds and result == :repeated) == (old self).has_heard(notice)
  claim succeeds == ((old self).has_heard(notice) or (old self).is_ready_for(notice))
  claim if fails or result == :repeated { identical(self, old self) }

  // It keeps all that it has applied, and only learns of rebuilds.
  claim @differs_only_in_rebuilds_from(old self)
  claim if succeeds { @has_heard(notice) }
  claim if succeeds {
    every at, index in @indexes {
      index.history == (old @indexes)[at].history or index.history == notice.histories[at]
    }
  }

  // No update that it has applied is missing from a table whose rebuild it takes on.
  claim if succeeds and result == :applied {
    every lost in notice.lost { @indexes[lost].history == notice.histories[lost] }
  }

  claim every update: Update<K, n> {
    if succeeds and notice.shuts_out(update) { @supersedes(update) }
  }

  // It's then a backup of the cell with its rebuilt tables, however the survivors have changed.
  claim every cell: List<Table<K, n>> {
    every now: List<Table<K, n>> {
      if (old self).protects(cell) and notice.brings_up(old self, cell, now) {
        succeeds and @is_backup_of(now)
      }
    }
  } by {
    prove (old self).is_ready_for(notice)
    if succeeds { is_backup_after_notice(old self, self, notice, cell, now) }
  }

  // A repeat comes first, since controllers may have joined since the notice was made.
  if @already_has(notice) { return :repeated }
  if notice.histories.size != @indexes.size { fail :not_one_cell }

  for at, controller in notice.lost {
    invariant every done in notice.lost[..at] {
      @indexes[done].history.lacks_only_rebuilds_of(notice.histories[done])
    }

    held = @indexes[controller].history
    if not held.leads_to(notice.histories[controller]) { fail :disagreement(controller) }
  }

  // It may be ahead of a survivor's history or behind it, unless it has missed a rebuild of that.
  for controller, index in @indexes {
    invariant every done in 0..controller {
      @indexes[done].history.knows_rebuilds_of(notice.histories[done])
        or @indexes[done].history.lacks_only_rebuilds_of(notice.histories[done])
    }

    told = notice.histories[controller]
    if not index.history.has_rebuilds_of(told) and not index.history.leads_to(told) {
      fail :disagreement(controller)
    }
  }

  for controller, told in notice.histories {
    if @indexes[controller].history.leads_to(told) { @indexes[controller].history = told }
  }

  :applied
}

fn Backup.already_has(self, notice: Notice) -> Bool {
  claim result == @has_heard(notice)

  if notice.histories.size > @indexes.size { return false }
  for controller, told in notice.histories {
    if not @indexes[controller].history.has_rebuilds_of(told) { return false }
  }

  // With no log, a rebuilt table's changes can only be compared until it makes another.
  notice.lost.all(controller => {
    held = @indexes[controller].history
    told = notice.histories[controller]
    held.count > told.count or (held.count == told.count and held.digest == told.digest)
  })
}

// The claims on `accept` are written in these terms, which share no code with it.

// The backup knows of each rebuild that the notice tells of. Its cell may have grown since.
pub spec fn Backup.has_heard(self, notice: Notice) -> Bool {
  notice.histories.size <= @indexes.size
    and (every at, told in notice.histories { @indexes[at].history.knows_rebuilds_of(told) })
    and every lost in notice.lost { @indexes[lost].history.is_at_or_past(notice.histories[lost]) }
}

// It has exactly the updates of each lost table, and of each survivor whose rebuild it has missed.
spec fn Backup.is_ready_for(self, notice: Notice) -> Bool {
  notice.histories.size == @indexes.size and every at, index in @indexes {
    index.history.lacks_only_rebuilds_of(notice.histories[at])
      or (index.history.knows_rebuilds_of(notice.histories[at])
        and every lost in notice.lost { lost != at })
  }
}

spec fn Backup.differs_only_in_rebuilds_from(self, before: Backup<K, n>) -> Bool {
  @parity == before.parity
    and identical(@slots, before.slots)
    and @indexes.size == before.indexes.size
    and every at, index in before.indexes {
      identical(@indexes[at].keys, index.keys)
        and index.history.lacks_only_rebuilds_of(@indexes[at].history)
    }
}

// `now` holds just what `cell` does. Each table has the notice's history, or else is a survivor
// whose rebuilds the backup knows of.
pub spec fn Notice.brings_up<K: Key + Copy + Owned, n>(
  self,
  backup: Backup<K, n>,
  cell: [Table<K, n>],
  now: [Table<K, n>],
) -> Bool {
  is_whole_cell(now)
    and cell.size == now.size
    and @histories.size == now.size
    and backup.indexes.size == now.size
    and every at, each in now {
      each.holds_same_as(cell[at])
        and cell[at].history.lacks_only_rebuilds_of(each.history)
        and (each.history == @histories[at]
          or (each.history == backup.indexes[at].history
            and each.history.knows_rebuilds_of(@histories[at])
            and every lost in @lost { lost != at }))
    }
}

// The update is from a table that was rebuilt without it.
spec fn Notice.shuts_out<K: Key + Copy + Owned, n>(self, update: Update<K, n>) -> Bool {
  history = @histories.get(update.controller) else return false
  update.nonce == history.nonce
    and update.generation < history.rebuilt_at.size
    and update.number > history.rebuilt_at[update.generation]
}
