// Checks that an update takes no longer in a large table than in a small one, in the table or in a
// backup. Work that grew with a table would take thousands of times as long at the largest size, so
// the limit can leave plenty of room for a noisy machine.

must only panic explicitly

import bytes { Bytes }
import fusion { Backup, Table }

const most_slowdown = 10

data Cell<K: Key + Copy + Owned, n> { tables: List<Table<K, n>>, backups: List<Backup<K, n>> }

fn Cell.put<K: Bytes<bytes.Anywhere> + Key + Copy + Owned, n>(edit self, controller: Int, key: K) {
  edit chosen = @tables.get(controller) else panic("it's in the cell")
  update = chosen.put(key, [7; n])
  for edit backup in @backups { _ = backup.apply(update) }
}

fn Cell.remove(edit self, controller: Int, key: K) {
  edit chosen = @tables.get(controller) else panic("it's in the cell")
  update = chosen.remove(key) else panic("the key was put")
  for edit backup in @backups { _ = backup.apply(update) }
}

// Each round overwrites a key, removes it and appends it again. The removal frees the last slot,
// since table 0 is the largest. Only the best of many runs counts, as noise can only add time.
fn best_time<K: Bytes<bytes.Anywhere> + Key + Copy + Owned, n>(
  edit cell: Cell<K, n>,
  keys: [K],
) -> Duration {
  require keys.size > 0

  var best = forever
  for _ in 0..30 {
    start = Clock.monotonic()
    for round in 0..200 {
      key = keys[round % keys.size]
      cell.put(0, key)
      cell.remove(0, key)
      cell.put(0, key)
    }

    best = min(best, Clock.monotonic() - start)
  }

  best
}

// The tables grow in stages, so that slow code fails before they take long to fill.
fn check_scaling<K: Bytes<bytes.Anywhere> + Key + Copy + Owned, n>(
  title: Str,
  key_of: fn(Int) -> K,
) {
  tables = List.filled_by(2, at => Table<K, n>.new(at, 2, nonce: 1))
  var cell = Cell { backups: [Backup.new(:plain, tables), Backup.new(:weighted, tables)], tables }
  var at_first: Duration? = none
  for size in [10, 100, 1000, 10_000, 100_000] {
    for at in cell.tables[0].entries.size..size { cell.put(0, key_of(at)) }
    for at in cell.tables[1].entries.size..size / 2 { cell.put(1, key_of(at)) }

    time = best_time(edit cell, List.filled_by(10, at => key_of(at * size / 10)))
    baseline = at_first else time
    at_first = baseline
    Console.print("{title}, {size} keys: {time}")
    if time > baseline * most_slowdown { panic("an update's work grows with its table") }
  }

  // The updates that were timed did all of their work.
  var rebuilt = List<Table<K, n>>()
  fusion.recover(edit rebuilt, edit cell.backups)
  for at, each in cell.tables {
    if rebuilt[at].entries != each.entries { panic("a table came back wrong") }
  }
}

fn main() {
  check_scaling<u32, 1>("number keys, 1 byte", at => u32(at))
  check_scaling<Int, 100>("number keys, 100 bytes", at => at)
  check_scaling<Text, 16>("text keys, 16 bytes", at => "joint {at}")
}
