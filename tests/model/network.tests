// A network that loses, repeats, delays and reorders messages. Any that was ever sent may arrive at
// any time, even after its sender is lost.
import bytes
import fusion { Backup, Notice, Table, Update }
import random

// Messages go to a place in the chain of backups.
pub const first = 0
pub const second = 1

pub data Message { to: Int, content: Content }

pub type Content =
  | update(List<u8>)
  // A notice comes with the size that the cell had then.
  | notice(Notice, Int)
  | admission(Table<Int, 3>)
  | install(Backup<Int, 3>)

pub fn update_message(to: Int, update: Update<Int, 3>) -> Message {
  Message { to, content: :update(bytes.encode(update)) }
}

pub fn read_update(encoded: [u8]) -> Update<Int, 3> {
  bytes.try_decode<Update<Int, 3>>(encoded) else panic("an update should read back")
}

pub type Network { sent: List<Message> }

pub fn Network.new() -> Network { Network { sent: [] } }

pub fn Network.send(edit self, message: Message) { @sent.push_unique(message) }

pub fn Network.messages_to(self, to: Int) -> List<Message> { @sent.filter(each => each.to == to) }

// Picks a message to arrive, which is usually a recent one.
pub fn Network.pick(self, edit rng: random.Rng) -> Message? {
  rng.choice(@sent.last_items(if rng.chance(0.8) { 4 } else { @sent.size }))
}

// The rest are for the steps where README.md says to make sure that something can't still arrive.

pub fn Network.close_connections(edit self, controller: Int) {
  @sent.retain(each => {
    :update(encoded) = each.content else return true
    each.to != first or read_update(encoded).controller != controller
  })
}

pub fn Network.drop_admissions(edit self, newcomer: Int) {
  @sent.retain(each => not (each.content is :admission(empty) and empty.controller == newcomer))
}

// The other backup is now the first, and no notice or install can still reach it.
pub fn Network.lose_first_backup(edit self) {
  for edit message in @sent { message.to = first }
  @sent.retain(message => message.content is not :notice(_, _) | :install(_))
}
