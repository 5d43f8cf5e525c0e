// A backup, which holds one weighted sum of all the tables' values, slot by slot.

part of fusion

// A cell has one backup of each kind. Together they give two independent equations for each slot.
pub type Parity = plain | weighted

// The weighted backup gives each controller a different weight, which is what lets recovery tell
// two lost values apart.
fn Parity.weight(self, controller: Controller) -> field.Nonzero {
  // Saved sums were made with these weights, so they can't change.
  claim result == if self == :plain { 1 } else { controller + 1 }

  match self {
    :plain => 1
    :weighted => u8(controller + 1)
  }
}

// Each slot is the sum of the values that the tables have in that slot, times their weights.
pub type Backup<K: Key + Copy + Owned, n> {
  pub readonly parity: Parity,
  indexes: List<KeyIndex<K>>,
  slots: List<[u8; n]>,
}
  claim 1 <= @indexes.size <= max_controllers
  claim every index in @indexes { index.history.is_in_order() }

  // A backup has exactly as many slots as the largest table has keys.
  claim every index in @indexes { index.keys.size <= @slots.size }
  claim any index in @indexes { index.keys.size == @slots.size }

  // This covers `apply`, `accept` and `admit`, and any method that's added to change a backup.
  claim every pub method { @has_forgotten_nothing_since(old self) }

// One controller's keys, in the order of their slots. An update names its slot, so a backup never
// looks a key up, and needs no hash table.
data KeyIndex<K: Key + Copy + Owned> { history: History, keys: List<K> }

// A backup needs one table from each of a cell's controllers, in order.
pub data NotAWholeCell {}

NotAWholeCell is Shown {
  fn text(self) -> Text { "a backup needs one table from each controller, in order" }
}

// Makes a backup of a cell's tables as they are now.
pub fn Backup.new(parity: Parity, tables: [Table<K, n>]) -> Backup<K, n> fails NotAWholeCell {
  claim succeeds == is_whole_cell(tables)
  claim if succeeds { result.parity == parity and result.is_backup_of(tables) }

  if tables.is_empty() { fail NotAWholeCell {} }
  for at, each in tables {
    if each.controller != at or each.controller_count != tables.size { fail NotAWholeCell {} }
  }

  fuse(parity, tables)
}

fn fuse<K: Key + Copy + Owned, n>(parity: Parity, tables: [Table<K, n>]) -> Backup<K, n> {
  require 1 <= tables.size <= max_controllers
  claim result.parity == parity and result.has_indexes_of(tables)
  claim are_sums(result.slots, parity, tables)

  indexes = tables.map(each => KeyIndex { history: each.history, keys: each.entries.keys() })
  largest = indexes.max_by(index => index.keys.size) else panic("a cell has a table")
  var slots = List.filled(largest.keys.size, [u8(0); n])
  for at, each in tables {
    invariant slots.size == largest.keys.size and are_sums(slots, parity, tables[..at])

    add_table(edit slots, parity, each)
  }

  Backup { parity, indexes, slots }
}

// Adds a table's values to the sums. In this field, adding them again takes them out.
fn add_table<K: Key + Copy + Owned, n>(edit sums: [[u8; n]], parity: Parity, source: Table<K, n>) {
  require source.entries.size <= sums.size
  claim sums.size == (old sums).size
  claim every slot in 0..sums.size {
    every k in 0..n {
      sums[slot][k] == (old sums)[slot][k] ^ source.share(parity, slot, k)
    }
  }

  weight = parity.weight(source.controller)
  proof field.identities(weight)
  for slot in 0..source.entries.size {
    invariant every done in 0..slot {
      every k in 0..n {
        sums[done][k] == (old sums)[done][k] ^ source.share(parity, done, k)
      }
    }

    invariant every left in slot..sums.size { sums[left] == (old sums)[left] }

    field.add_multiple(edit sums[slot], weight, source.entries.value_at(slot))
  }
}

// The number of value slots, which is the size of the largest table.
pub fn Backup.slot_count(self) -> Size {
  claim every tables: List<Table<K, n>> {
    if @is_backup_of(tables) {
      (every each in tables { each.entries.size <= result })
        and any each in tables { each.entries.size == result }
    }
  }

  @slots.size
}

// The cell's size, counting each newcomer that this backup has admitted.
pub fn Backup.controller_count(self) -> ControllerCount {
  claim every controller: Controller { (controller < result) == (@history(controller) is not none) }

  claim every tables: List<Table<K, n>> {
    if @protects(tables) { result == tables.size }
  }

  @indexes.size
}

// Says which of a controller's updates this backup has, or none if there's no such controller.
pub fn Backup.history(self, controller: Controller) -> History? {
  claim result == if controller < @indexes.size { some(@indexes[controller].history) } else { none }

  @indexes.get(controller)?.history
}

// Frees the spare room that a backup keeps for growth, as a List does. It copies the slots, so it
// suits a quiet moment after the tables have shrunk.
pub fn Backup.shrink_to_fit(edit self) {
  claim identical(self, old self)

  @slots.shrink_to_fit()
  for edit index in @indexes { index.keys.shrink_to_fit() }
}

// An update, a notice or an admission that was a repeat still is. A lost table's late update stays
// shut out, however many more its successor makes.
spec fn Backup.has_forgotten_nothing_since(self, before: Backup<K, n>) -> Bool {
  (every update: Update<K, n> {
    (if before.counts_as_repeat(update) { @counts_as_repeat(update) })
      and if before.supersedes(update) { @supersedes(update) }
  })
    and (every notice: Notice {
      if before.has_heard(notice) { @has_heard(notice) }
    })
    and every newcomer: Table<K, n> {
      if before.has_admitted(newcomer) { @has_admitted(newcomer) }
    }
}
