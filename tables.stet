// A controller's live table, and the updates that it makes for the backups.

part of fusion

// A value's slot is its position in `entries`. A Map fills the hole that a removal leaves with its
// last entry, so a table of 5 entries always uses the first 5 slots.
pub type Table<K: Key + Copy + Owned, n> {
  pub readonly controller: Controller,
  pub readonly controller_count: ControllerCount,
  pub readonly history: History,
  pub readonly entries: Map<K, [u8; n]>,
} where controller < controller_count
  claim @history.is_in_order()

// One change to a table, as the backups need it. A table numbers its updates from 1.
pub type Update<K: Key + Copy + Owned, n> {
  pub readonly controller: Controller,
  pub readonly number: Size,
  nonce: u64,
  // How many times its table had been rebuilt. A rebuilt table reuses the numbers of any updates
  // that were still on their way, and this tells the two apart.
  generation: Size,
  // Its table's digest, before and after the change.
  follows: u64,
  digest: u64,
  change: Change<K, n>,
}

type Change<K: Key + Copy + Owned, n> =
  | append(K, [u8; n])
  | overwrite(Difference<n>)
  // The removed value is overwritten with the last one, whose own slot is then given up.
  | remove(Difference<n>, [u8; n])

// A slot's new value, less its old one.
data Difference<n> { slot: Size, bytes: [u8; n] }

// Starts an empty table for one of a cell's controllers, which are numbered from 0.
//
// Use a new nonce each time, such as a random number. If a controller restarts and makes an empty
// table when it should have been recovered, that's how the backups know to refuse its updates.
pub fn Table.new(
  controller: Controller,
  controller_count: ControllerCount,
  nonce: u64,
) -> Table<K, n> {
  require controller < controller_count
  claim result.controller == controller and result.controller_count == controller_count
  claim result.entries.is_empty() and result.history == History { nonce, digest: 0 }

  Table { controller, controller_count, history: History { nonce, digest: 0 }, entries: Map() }
}

// Adds an entry or replaces its value, and returns the update for the backups.
pub fn Table.put<K: Bytes<bytes.Anywhere> + Key + Copy + Owned, n>(
  edit self,
  key: K,
  value: [u8; n],
) -> Update<K, n> {
  claim @entries.get(key) == value
  claim every other: K {
    other == key or @entries.get(other) == (old @entries).get(other)
  }

  claim result.number == @history.count and @history.count == old @history.count + 1
  claim result.follows == old @history.digest and result.digest == @history.digest
  claim result.describes(old self, self)

  // The digest takes in all of the value, and all of a new key.
  claim @history.digest
    == if (old @entries).position(key) is some(slot) {
      hash_of(old @history.digest, 1, u64(slot), value)
    } else {
      hash_of(old @history.digest, 0, xxh.xxh64(bytes.encode(key)), value)
    }

  // The limit on what it hashes is claimed in proved.stet.

  size = @entries.size
  slot = @entries.position_or_insert(key, value)
  if slot == size {
    digest = extend_digest(@history.digest, :append, xxh.xxh64(bytes.encode(key)), value)
    return @next_update(:append(key, value), digest)
  }

  edit stored = @entries.value_at(slot)
  change = Change<K, n>.overwrite(difference(slot, stored, value))
  stored = value
  @next_update(change, extend_digest(@history.digest, :overwrite, u64(slot), value))
}

// Removes an entry, and returns the update for the backups. If the key isn't there, nothing changes
// and there's no update.
pub fn Table.remove(edit self, key: K) -> Update<K, n>? {
  claim not @entries.has(key)
  claim every other: K {
    other == key or @entries.get(other) == (old @entries).get(other)
  }

  claim (result is not none) == (old @entries).has(key)
  claim if result is some(update) {
    update.number == @history.count
      and @history.count == old @history.count + 1
      and update.follows == old @history.digest
      and update.digest == @history.digest
      and update.describes(old self, self)
  } else {
    identical(self, old self)
  }

  claim if (old @entries).position(key) is some(slot) {
    @history.digest == hash_of(old @history.digest, 2, u64(slot), [])
  }

  claim xxh.xxh64.calls.size <= 1
  claim before xxh.xxh64(hashed, _) { hashed.size == 0 }

  slot = try @entries.position(key)
  last = @entries.value_at(@entries.size - 1)
  change = Change<K, n>.remove(difference(slot, @entries.value_at(slot), last), last)
  spec before = self
  @entries.swap_remove(key)
  prove every at: Size {
    every k in 0..n {
      @byte_at(at, k) == before.byte_at(at, k) ^ change.delta(before.entries.size, at, k)
    }
  } by {
    prove @byte_at(at, k)
      == if at == @entries.size {
        0
      } else if at == slot {
        before.byte_at(@entries.size, k)
      } else {
        before.byte_at(at, k)
      }

    cases at == slot, at == @entries.size
  }

  @next_update(change, extend_digest(@history.digest, :remove, u64(slot), []))
}

fn Table.next_update(edit self, take change: Change<K, n>, digest: u64) -> Update<K, n> {
  follows = replace(edit @history.digest, digest)
  @history.count += 1
  Update {
    controller: @controller,
    number: @history.count,
    nonce: @history.nonce,
    generation: @history.rebuilt_at.size,
    follows,
    digest,
    change,
  }
}

fn difference<n>(slot: Size, before: [u8; n], after: [u8; n]) -> Difference<n> {
  claim result.slot == slot and every k in 0..n { result.bytes[k] == after[k] ^ before[k] }

  var bytes = after
  field.add(edit bytes, before)
  Difference { slot, bytes }
}
