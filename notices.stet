// How a surviving backup learns what a stepwise recovery has rebuilt, without being replaced.

part of fusion

// It has each table's history, as it was handed in or rebuilt, and no keys or values.
pub type Notice { histories: List<History>, lost: List<Controller> }
  claim every controller in @lost { controller < @histories.size }

// Tells the backup of a recovery's rebuilds, and of any that it had missed, so that it refuses the
// lost tables' late updates. Either answer means that it has accepted.
pub fn Backup.accept(edit self, notice: Notice) -> Delivery fails RecoveryRefused {
  if notice.histories.size != @indexes.size { fail :not_one_cell }
  if @already_has(notice) { return :repeated }

  for controller in notice.lost {
    held = @indexes[controller].history
    if not held.leads_to(notice.histories[controller]) { fail :disagreement(controller) }
  }

  // It may be ahead of a survivor's history or behind it, unless it has missed a rebuild of that.
  for controller, index in @indexes {
    told = notice.histories[controller]
    if not index.history.has_rebuilds_of(told) and not index.history.leads_to(told) {
      fail :disagreement(controller)
    }
  }

  for controller, told in notice.histories {
    if @indexes[controller].history.leads_to(told) { @indexes[controller].history = told }
  }

  :applied
}

fn Backup.already_has(self, notice: Notice) -> Bool {
  proved require notice.histories.size == @indexes.size

  for controller, told in notice.histories {
    if not @indexes[controller].history.has_rebuilds_of(told) { return false }
  }

  // With no log, a rebuilt table's changes can only be compared until it makes another.
  notice.lost.all(controller => {
    held = @indexes[controller].history
    told = notice.histories[controller]
    held.count > told.count or (held.count == told.count and held.digest == told.digest)
  })
}

fn History.has_rebuilds_of(self, other: History) -> Bool {
  @nonce == other.nonce and @rebuilt_at.first_items(other.rebuilt_at.size) == other.rebuilt_at
}
