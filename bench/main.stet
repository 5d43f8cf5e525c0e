// Times updates and recovery for several shapes of cell, and checks what's recovered.

must only panic explicitly

import fusion { Backup, ControllerCount, Table, Update }
import random

const changes = 4_000_000

// A third of the changes are removals, so a table holds about two thirds of the keys.
fn measure<n>(controllers: ControllerCount, keys: Int) {
  require controllers >= 2 and 1 <= keys <= 1 << 32

  var tables = List.filled_by(controllers, at => Table<u32, n>.new(at, controllers, nonce: 1))
  var plain = Backup.new(:plain, tables), weighted = Backup.new(:weighted, tables)
  var rng = random.new(1), value = [u8(0); n], updates = 0

  start = Clock.monotonic()
  for change in 0..changes {
    edit chosen = tables[rng.below(controllers)]
    key = u32(rng.below(keys))
    value[change % n] = u8.wrap(rng.next())
    update = if change % 3 == 0 { chosen.remove(key) else continue } else { chosen.put(key, value) }
    _ = plain.apply(update)
    _ = weighted.apply(update)
    updates += 1
  }

  update_ns = (Clock.monotonic() - start).float_seconds() * 1e9 / F64(updates)
  slots = plain.slot_count()

  var survivors = copy tables[..controllers - 2]
  var backups: List<Backup<u32, n>> = [plain, weighted]
  recovery_start = Clock.monotonic()
  fusion.recover(edit survivors, edit backups)
  recovery = Clock.monotonic() - recovery_start
  for at, each in tables {
    if survivors[at].entries != each.entries { panic("a table came back wrong") }
  }

  Console.print(
    "{controllers} tables, {slots} slots of {n} bytes: {update_ns.to_fixed(0)} ns an update, {recovery} to recover two"
  )
}

fn main() {
  measure<16>(4, keys: 100)
  measure<16>(4, keys: 1500)
  measure<64>(4, keys: 1500)
  measure<1024>(4, keys: 1500)
  measure<16>(255, keys: 1500)
  measure<16>(4, keys: 1_500_000)
}
