// The digest has to see the whole of a change. A table that goes back to a saved state and makes a
// change that differs only in what the digest overlooks would pass for the one in the backups.
import fusion { Table }
import ./cells { backups_of }

fn new_table<n>() -> Table<Text, n> { Table.new(0, 1, nonce: 7) }

fn digest_after_put<n>(saved: Table<Text, n>, key: Str, value: [u8; n]) -> u64 {
  var restarted = copy saved
  _ = restarted.put(key, value)
  restarted.history.digest
}

fn expect_all_differ(digests: [u64]) { expect Set.of(digests).size == digests.size }

// The value is put under a key that the table has, and under a new one.
fn expect_every_bit_counts<n>(value: [u8; n]) {
  var saved = new_table<n>(), digests = List<u64>()
  _ = saved.put("old", value)
  for key in ["old", "new"] {
    digests.push(digest_after_put(saved, key, value))
    for bit in 0..8 * n {
      var flipped = value
      flipped[bit / 8] ^= u8(1) << (bit % 8)
      digests.push(digest_after_put(saved, key, flipped))
    }
  }

  expect_all_differ(digests)
}

test "every bit of a value changes the digest" {
  expect_every_bit_counts([u8(0); 1])
  expect_every_bit_counts([u8(0xff); 16])
  expect_every_bit_counts([u8(0x5a); 100])
  expect_every_bit_counts([u8(0); 1024])
}

test "every byte of a text key changes the digest, and so does its length" {
  var keys = List.filled_by(301, size => "a".repeat(size))
  for at in 0..300 { keys.push("a".repeat(at) + "b" + "a".repeat(299 - at)) }
  expect_all_differ(keys.map(key => digest_after_put(new_table<1>(), key, [9])))
}

test "every bit of a number key changes the digest" {
  keys =
    List.filled_by(63, bit => Int.max_value() ^ (1 << bit)) + [Int.max_value(), Int.min_value()]
  expect_all_differ(keys.map(key => {
    var numbers = Table<Int, 1>.new(0, 1, nonce: 7)
    _ = numbers.put(key, [9])
    numbers.history.digest
  }))
}

test "which key is overwritten or removed changes the digest, even if the values are alike" {
  var saved = new_table<1>(), digests = List<u64>()
  for key in 0..300 { _ = saved.put("{key}", [9]) }
  for key in saved.entries.keys() {
    digests.push(digest_after_put(saved, key, [9]))
    var restarted = copy saved
    _ = restarted.remove(key)
    digests.push(restarted.history.digest)
  }

  expect_all_differ(digests)
}

test "each list of up to five changes has a digest of its own" {
  var latest: List<Table<Text, 1>> = [new_table<1>()], digests: List<u64> = [0]
  for _ in 0..5 {
    var next = List<Table<Text, 1>>()
    for saved in latest {
      for key in ["a", "b"] {
        var (zero, one, removed) = (copy saved, copy saved, copy saved)
        _ = zero.put(key, [0])
        _ = one.put(key, [1])
        next.append([zero, one])
        if removed.remove(key) is not none { next.push(removed) }
      }
    }

    digests.append(next.map(each => each.history.digest))
    latest = next
  }

  expect_all_differ(digests)
}

test "a restarted table is caught if just one byte of a long key or value differs" {
  var tables = List.filled_by(3, at => Table<Text, 40>.new(at, 3, nonce: 7))
  var restarted = copy tables[0]
  _ = tables[0].put("a".repeat(40), [0; 40])
  var backups = backups_of(tables)

  at = each(0..40)
  var key = "a".repeat(40), value = [u8(0); 40]
  if each(true, false) { key = key[..at] + "b" + key[at + 1..] } else { value[at] = 1 }
  update = restarted.put(key, value)
  for edit backup in backups { expect backup.apply(update) fails :diverged }

  // With no backup to spare, nothing but the digest would notice a different value.
  var survivors: List<Table<Text, 40>> = [restarted]
  expect fusion.recover(edit survivors, edit backups) fails :disagreement(0)
}
