// How a backup applies an update, and when it ignores or refuses one.

part of fusion

// Either way, the sender needn't send the update again. A backup keeps no log, so it takes any
// update that's numbered before its latest for a repeat. README.md says how a restarted controller
// keeps clear of that.
pub type Delivery = applied | repeated

pub type UpdateRefused =
  // The update is from a table that this backup doesn't protect.
  | unknown_table
  // The update's table has since been rebuilt without it, so it will never be applied.
  | superseded
  // The update's table went back to an earlier state, and then made changes other than the ones
  // that this backup has. It will never be applied.
  | diverged
  // An earlier update is missing. This holds the number of the one to send next.
  | out_of_order(Int)
  // The update names a slot that its table doesn't have.
  | damaged

UpdateRefused is Shown {
  fn text(self) -> Text {
    match self {
      :unknown_table => "the update is from a table that this backup doesn't protect"
      :superseded => "the update's table has been rebuilt without it"
      :diverged => "the update's table has made changes other than the ones that this backup has"
      :out_of_order(next) => "update {next} has to be applied first"
      :damaged => "the update names a slot that its table doesn't have"
    }
  }
}

// Applies an update, unless the backup already has it. Each controller's updates have to come in
// order, but the two backups may see different controllers' updates in different orders.
pub fn Backup.apply(edit self, update: Update<K, n>) -> Delivery fails UpdateRefused {
  claim if (old self).counts_as_repeat(update) { succeeds and result == :repeated }
  claim if (old self).is_waiting_for(update) { succeeds and result == :applied }
  claim if not (old self).counts_as_repeat(update) and not (old self).is_waiting_for(update) {
    fails
  }

  claim if not (old self).is_waiting_for(update) { identical(self, old self) }
  claim (fails :diverged) == (old self).conflicts_with(update)
  claim (fails :superseded) == (old self).supersedes(update)
  claim if (old self).is_waiting_for(update) { @has_applied(old self, update) }

  // A backup of some tables takes the next update from any of them, and is then a backup of the
  // tables with that change.
  claim every tables: List<Table<K, n>> {
    every changed: Table<K, n> {
      if (old self).is_backup_of(tables)
          and update.controller < tables.size
          and update.describes(tables[update.controller], changed) {
        succeeds
          and result == :applied
          and @is_backup_of(tables.with_item_at(update.controller, changed))
      }
    }
  } by {
    stays_a_backup(old self, self, update, tables, changed)
  }

  // However large the tables are, it adds a multiple of a value to a slot at most twice.
  claim field.add_multiple.calls.size <= 2

  // The update is now a repeat, and Backup claims that it stays one. So none is applied twice.
  claim if succeeds { @counts_as_repeat(update) and not @is_waiting_for(update) }

  if @answer_to(update) == :repeated { return :repeated }

  edit index = @indexes[update.controller]
  index.history.count = update.number
  index.history.digest = update.digest
  weight = @parity.weight(update.controller)
  proof field.identities(weight)
  match update.change {
    :append(key, value) => {
      slot = index.keys.size
      index.keys.push(key)
      if slot == @slots.size { @slots.push([0; n]) }
      field.add_multiple(edit @slots[slot], weight, value)
    }
    :overwrite(changed) => field.add_multiple(edit @slots[changed.slot], weight, changed.bytes)
    :remove(changed, last_value) => {
      _ = index.keys.swap_remove(changed.slot)
      last = index.keys.size
      field.add_multiple(edit @slots[changed.slot], weight, changed.bytes)
      spec overwritten = @slots
      field.add_multiple(edit @slots[last], weight, last_value)
      proof removal_adds_up(old @slots, overwritten, @slots, weight, update.change, last + 1)
      if last == @slots.size - 1 and not is_in_use(@indexes, last) { @slots.truncate(last) }
    }
  }

  :applied
}

// Says what `apply` would, without changing anything.
inline fn Backup.answer_to(self, update: Update<K, n>) -> Delivery fails UpdateRefused {
  if update.controller >= @indexes.size { fail :unknown_table }
  index = @indexes[update.controller]
  if index.history.has_number_of(update) {
    // With no log, only the latest update can be compared.
    is_latest = update.number == index.history.count
    if is_latest and update.digest != index.history.digest { fail :diverged }
    return :repeated
  }

  if index.refusal(update) is some(reason) { fail reason }
  :applied
}

// Says why an update with a new number can't be applied next, or returns none if it can.
fn KeyIndex.refusal<K: Key + Copy + Owned, n>(self, update: Update<K, n>) -> UpdateRefused? {
  generation = @history.rebuilt_at.size
  if update.nonce != @history.nonce or update.generation > generation { return :unknown_table }
  if update.generation < generation { return :superseded }
  if update.number != @history.count + 1 { return :out_of_order(@history.count + 1) }
  if update.follows != @history.digest { return :diverged }

  match update.change {
    :append(_, _) => none
    :overwrite(changed) | :remove(changed, _) => if changed.slot < @keys.size {
      none
    } else {
      :damaged
    }
  }
}

fn is_in_use<K: Key + Copy + Owned>(indexes: [KeyIndex<K>], slot: Size) -> Bool {
  indexes.any(index => index.keys.size > slot)
}

// The claims on `apply` are written in these terms, which share no code with it.

spec fn Backup.counts_as_repeat(self, update: Update<K, n>) -> Bool {
  history = @indexes.get(update.controller)?.history else return false
  history.has_reached(update)
    and (update.number != history.count or update.digest == history.digest)
}

// The update has the latest number and isn't that update, or is next and follows other changes.
spec fn Backup.conflicts_with(self, update: Update<K, n>) -> Bool {
  history = @indexes.get(update.controller)?.history else return false
  if history.is_just_before(update) { return update.follows != history.digest }
  history.has_reached(update) and update.number == history.count and update.digest != history.digest
}

// The update's table was rebuilt before the backup had it.
spec fn Backup.supersedes(self, update: Update<K, n>) -> Bool {
  history = @indexes.get(update.controller)?.history else return false
  update.nonce == history.nonce
    and update.generation < history.rebuilt_at.size
    and not history.has_reached(update)
}

spec fn Backup.is_waiting_for(self, update: Update<K, n>) -> Bool {
  index = @indexes.get(update.controller) else return false
  index.history.is_just_before(update)
    and update.follows == index.history.digest
    and update.change.fits(index.keys.size)
}
