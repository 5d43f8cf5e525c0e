// A table's history, and how histories are compared. That decides most refusals.

part of fusion

// Says which updates a table has made, or which of them a backup has applied. A table that goes
// back to a saved state uses its numbers again, so `digest` is a hash of all the changes, in order.
// `rebuilt_at` has the count at each time that recovery rebuilt the table.
pub data History { nonce: u64, count: Size = 0, digest: u64, rebuilt_at: List<Size> = [] }

type ChangeKind = append | overwrite | remove

// Adds a change to a digest. `entry` is the hash of a new key, or the slot of an old one, whose key
// and value are in the digest already.
fn extend_digest(digest: u64, kind: ChangeKind, entry: u64, value: [u8]) -> u64 {
  with_kind = splitmix.mix(digest ^ u64(Int(kind)))
  xxh.xxh64(value, seed: splitmix.mix(with_kind ^ entry))
}

fn History.after_rebuild(self) -> History {
  claim result.is_rebuild_of(self)

  History { ..self, rebuilt_at: @rebuilt_at + [@count] }
}

// The history reached the update's number before the table that made it was replaced, if it was.
fn History.has_number_of<K: Key + Copy + Owned, n>(self, update: Update<K, n>) -> Bool {
  if update.nonce != @nonce { return false }
  if update.generation < @rebuilt_at.size { return update.number <= @rebuilt_at[update.generation] }
  update.generation == @rebuilt_at.size and update.number <= @count
}

// A recovery may not have been installed everywhere, and a backup that it didn't reach has missed a
// rebuild. That changed no key or value, so the backup is as good as any, until the table changes.
fn History.leads_to(self, later: History) -> Bool {
  claim result == @lacks_only_rebuilds_of(later)

  var caught_up = copy self
  caught_up.rebuilt_at.grow_to(later.rebuilt_at.size, @count)
  caught_up == later
}

// They're one table's, and this one has all of the other's rebuilds. Their updates may differ.
fn History.has_rebuilds_of(self, other: History) -> Bool {
  claim result == @knows_rebuilds_of(other)

  @nonce == other.nonce and @rebuilt_at.first_items(other.rebuilt_at.size) == other.rebuilt_at
}

// Claims about histories are written in these terms, which share no code with the functions above.

// What `extend_digest` has to work out, with each kind of change by its number. Digests are saved,
// so this can't change.
spec fn hash_of(digest: u64, kind: u64, entry: u64, value: [u8]) -> u64 {
  xxh.xxh64(value, seed: splitmix.mix(splitmix.mix(digest ^ kind) ^ entry))
}

// No rebuild comes after the latest update.
spec fn History.is_in_order(self) -> Bool {
  every earlier in @rebuilt_at { earlier <= @count }
}

spec fn History.is_rebuild_of(self, before: History) -> Bool {
  @nonce == before.nonce
    and @count == before.count
    and @digest == before.digest
    and @rebuilt_at == before.rebuilt_at + [before.count]
}

spec fn History.has_reached<K: Key + Copy + Owned, n>(self, update: Update<K, n>) -> Bool {
  counts_by_generation = @rebuilt_at + [@count]
  update.nonce == @nonce
    and update.generation < counts_by_generation.size
    and update.number <= counts_by_generation[update.generation]
}

spec fn History.is_just_before<K: Key + Copy + Owned, n>(self, update: Update<K, n>) -> Bool {
  update.nonce == @nonce and update.generation == @rebuilt_at.size and update.number == @count + 1
}

// `later` has the same updates and rebuilds, and any more rebuilds came after the latest update.
spec fn History.lacks_only_rebuilds_of(self, later: History) -> Bool {
  @nonce == later.nonce
    and @count == later.count
    and @digest == later.digest
    and @rebuilt_at.size <= later.rebuilt_at.size
    and every at, count in later.rebuilt_at {
      count == if at < @rebuilt_at.size { @rebuilt_at[at] } else { @count }
    }
}

spec fn History.knows_rebuilds_of(self, other: History) -> Bool {
  @nonce == other.nonce
    and @rebuilt_at.size >= other.rebuilt_at.size
    and every at, count in other.rebuilt_at { @rebuilt_at[at] == count }
}

spec fn History.is_at_or_past(self, other: History) -> Bool {
  @count >= other.count and (@count != other.count or @digest == other.digest)
}
