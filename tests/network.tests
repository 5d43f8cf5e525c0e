// A cell on a network that loses, repeats, delays and reorders messages. Updates go along a chain:
// from a controller to the plain backup, and from there to the weighted one, which acknowledges.
import bytes
import fusion { Backup, Update }
import random
import ./cells { Cell, NumberedCell, Value, plain, sent, weighted }

const controllers = 3

data Message { to: Int, update: List<u8> }

data Network {
  cell: NumberedCell,
  // Any message that was ever sent may arrive at any time, even after its sender is lost.
  sent: List<Message> = [],
  // What each controller, and then the plain backup's host, could send again.
  kept: List<List<Message>>,
  // Each table's contents after each of its updates, kept by plain mirroring.
  versions: List<List<Map<Int, Value>>>,
  acknowledged: List<Int>,
}

fn Network.new() -> Network {
  Network {
    cell: NumberedCell.new(controllers),
    kept: List.filled(controllers + 1, List<Message>()),
    versions: List.filled_by(controllers, _ => List.filled(1, Map<Int, Value>())),
    acknowledged: List.filled(controllers, 0),
  }
}

fn Network.send(edit self, from: Int, message: Message) {
  @kept[from].push_unique(message)
  @sent.push_unique(message)
}

fn Network.change(edit self, controller: Int, key: Int, value: Value?) {
  edit versions = @versions[controller]
  var mirror = copy versions[versions.size - 1]
  update = if value is some(bytes) {
    mirror[key] = bytes
    @cell.tables[controller].put(key, bytes)
  } else {
    mirror.swap_remove(key)
    @cell.tables[controller].remove(key) else return
  }

  versions.push(mirror)
  @send(controller, Message { to: plain, update: bytes.encode(update) })
}

fn decoded(message: Message) -> Update<Int, 3> {
  bytes.try_decode<Update<Int, 3>>(message.update) else panic("an update should read back")
}

fn Network.receive(edit self, message: Message) {
  update = decoded(message)
  _ = @cell.backups[message.to].apply(update) catch refusal {
    expect refusal is :out_of_order(_) | :superseded
    return
  }

  if message.to == plain {
    @send(controllers, Message { to: weighted, update: message.update })
  } else {
    @acknowledged[update.controller] = max(@acknowledged[update.controller], update.number)
  }
}

// Returns the surviving backups as they were before the recovery.
fn Network.lose_and_recover(edit self, lost: [Int]) -> List<Backup<Int, 3>> {
  for part in lost {
    if part < @kept.size { @kept[part].clear() }
  }

  // The survivors deliver what they've kept to the backups that are left.
  var left = @cell.without(lost)
  for message in @kept.flat_map(kept => kept) {
    for edit backup in left.backups { _ = backup.apply(decoded(message)) }
  }

  left = Cell { tables: sent(left.tables), backups: sent(left.backups) }
  old_backups = copy left.backups
  left.recover()
  for controller, each in left.tables {
    count = each.history.count
    expect count >= @acknowledged[controller]
    expect each.entries == @versions[controller][count]
    @versions[controller].truncate(count + 1)
  }

  @cell = left
  old_backups
}

// Installing a recovery's results may be cut short at any point, and any number of times. A backup
// that wasn't reached is then as it was. A lost part is still missing, or else another may be.
fn Network.recover_in_tries(edit self, edit rng: random.Rng) {
  var lost = List.filled_by(2, _ => rng.below(controllers + 2))
  loop {
    old_backups = @lose_and_recover(lost)
    if rng.chance(0.5) { return }
    for backup in old_backups {
      if rng.chance(0.5) { @cell.backups[Int(backup.parity)] = backup }
    }

    lost = lost.map(part => if rng.chance(0.5) { part } else { rng.below(controllers + 2) })
  }
}

test "no acknowledged update is lost, whatever the network does" (seed: u32) {
  var network = Network.new(), rng = random.new(seed)
  for _ in 0..120 {
    controller = rng.below(controllers)
    match rng.below(20) {
      0 => network.recover_in_tries(edit rng)
      1..=2 => network.change(controller, rng.below(4), none)
      3..=6 => network.change(controller, rng.below(4), [u8(rng.below(256)), 0, u8(rng.below(256))])
      else => {
        recent = network.sent.last_items(if rng.chance(0.8) { 4 } else { network.sent.size })
        if rng.choice(recent) is some(message) { network.receive(message) }
      }
    }
  }

  _ = network.lose_and_recover([0, 1])
}
