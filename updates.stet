// How a backup applies an update, and when it ignores or refuses one.

part of fusion

// Either way, the backup now has the update, and can say so to its sender.
pub type Delivery = applied | repeated

pub type UpdateRefused =
  // The update is from a table that this backup doesn't protect.
  | unknown_table
  // The update's table has since been rebuilt without it, so it will never be applied.
  | superseded
  // An earlier update is missing. This holds the number of the one to send next.
  | out_of_order(Int)
  // The update names a slot that its table doesn't have.
  | damaged

UpdateRefused is Shown {
  fn text(self) -> Text {
    match self {
      :unknown_table => "the update is from a table that this backup doesn't protect"
      :superseded => "the update's table has been rebuilt without it"
      :out_of_order(next) => "update {next} has to be applied first"
      :damaged => "the update names a slot that its table doesn't have"
    }
  }
}

// Applies an update, unless the backup already has it. Each controller's updates have to come in
// order, but the two backups may see different controllers' updates in different orders.
pub fn Backup.apply(edit self, update: Update<K, n>) -> Delivery fails UpdateRefused {
  if update.controller >= @indexes.size { fail :unknown_table }
  edit index = @indexes[update.controller]
  if index.history.has(update) { return :repeated }
  if index.refusal(update) is some(reason) { fail reason }

  index.history.count = update.number
  weight = @parity.weight(update.controller)
  match update.change {
    :append(key, value) => {
      slot = index.keys.size
      index.keys.push(key)
      if slot == @slots.size { @slots.push([0; n]) }
      field.add_multiple(edit @slots[slot], weight, value)
    }
    :overwrite(changed) => field.add_multiple(edit @slots[changed.slot], weight, changed.bytes)
    :remove(changed, last_value) => {
      _ = index.keys.swap_remove(changed.slot)
      last = index.keys.size
      field.add_multiple(edit @slots[changed.slot], weight, changed.bytes)
      field.add_multiple(edit @slots[last], weight, last_value)
      if last == @slots.size - 1 and not is_in_use(@indexes, last) { @slots.truncate(last) }
    }
  }

  :applied
}

fn History.has<K: Key + Copy + Owned, n>(self, update: Update<K, n>) -> Bool {
  if update.nonce != @nonce { return false }
  if update.generation < @rebuilt_at.size { return update.number <= @rebuilt_at[update.generation] }
  update.generation == @rebuilt_at.size and update.number <= @count
}

// Says why an update that isn't a repeat can't be applied next, or returns none if it can.
fn KeyIndex.refusal<K: Key + Copy + Owned, n>(self, update: Update<K, n>) -> UpdateRefused? {
  generation = @history.rebuilt_at.size
  if update.nonce != @history.nonce or update.generation > generation { return :unknown_table }
  if update.generation < generation { return :superseded }
  if update.number != @history.count + 1 { return :out_of_order(@history.count + 1) }

  match update.change {
    :append(_, _) => none
    :overwrite(changed) | :remove(changed, _) => if changed.slot < @keys.size {
      none
    } else {
      :damaged
    }
  }
}

fn is_in_use<K: Key + Copy + Owned>(indexes: [KeyIndex<K>], slot: Size) -> Bool {
  indexes.any(index => index.keys.size > slot)
}
