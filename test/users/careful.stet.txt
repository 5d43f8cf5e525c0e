// Asks for proofs of its own, hands its host a backup, and leaves a key's type to its callers.
pub module

must only panic explicitly

import robots/fusion { Backup, Table, Update }

pub type Keeper { live: Table<Text, 1>, backup: Backup<Text, 1> }

export fn Keeper.new() -> Keeper {
  live = Table<Text, 1>.new(0, 1, nonce: 7)
  backup = Backup.new(:plain, [live]) catch _ { panic("that's a whole cell") }
  Keeper { live, backup }
}

export fn Keeper.put(edit self, key: Str, byte: u8) -> Bool {
  update = @live.put(key, [byte])
  deliver(edit @backup, update)
}

pub fn deliver<K: Key + Copy + Owned, n>(edit backup: Backup<K, n>, update: Update<K, n>) -> Bool {
  _ = backup.apply(update) catch _ { return false }
  true
}

export fn puts_delivered() -> Int {
  claim 0 <= result <= 1

  var keeper = Keeper.new()
  if keeper.put("a", 1) { 1 } else { 0 }
}
