// A robot cell with three controllers, which loses two of them and gets their tables back.

must only panic explicitly

import bytes
import fusion { Backup, Table, Update }

// A key is a name, and a value is a position in micrometers, as 4 bytes.
type Positions = Table<Text, 4>

const names: List<Text> = ["arm", "gripper", "conveyor"]

// Stands in for the network. Once this returns, the update is acknowledged.
fn deliver(edit backups: [Backup<Text, 4>], update: Update<Text, 4>) {
  message = bytes.encode(update)
  for edit backup in backups {
    _ = backup.apply(bytes.try_decode<Update<Text, 4>>(message) else panic("it was just encoded"))
  }
}

fn print_tables(title: Str, tables: [Positions]) {
  Console.print(title)
  for each in tables {
    entries = each.entries.map((key, value) => "{key}={value.load_le32(0)}")
    name = names.get(each.controller) else panic("each controller has a name")
    Console.print("  {name}: {entries.join(" ")}")
  }
}

fn main() {
  var tables = List.filled_by(3, at => Positions.new(at, 3, nonce: Random.bytes(8).load_le64(0)))
  var backups: List<Backup<Text, 4>> = [Backup.new(:plain, tables), Backup.new(:weighted, tables)]

  deliver(edit backups, tables[0].put("shoulder", u32(1200).le_bytes()))
  deliver(edit backups, tables[0].put("elbow", u32(450).le_bytes()))
  deliver(edit backups, tables[0].put("wrist", u32(90).le_bytes()))
  deliver(edit backups, tables[1].put("jaw", u32(35).le_bytes()))
  deliver(edit backups, tables[2].put("belt", u32(7000).le_bytes()))
  deliver(edit backups, tables[2].put("gate", u32(15).le_bytes()))
  if tables[0].remove("shoulder") is some(update) { deliver(edit backups, update) }
  print_tables("The tables:", tables)
  Console.print("Each backup protects them with {backups[0].slot_count()} value slots.")

  // The conveyor makes a change, and before it's delivered, the arm and the gripper are lost.
  pending = tables[2].put("belt", u32(7250).le_bytes())
  tables.retain(each => each.controller == 2)
  fusion.recover(edit tables, edit backups) catch refusal { Console.print("Refused: {refusal}.") }

  deliver(edit backups, pending)
  fusion.recover(edit tables, edit backups)
  print_tables("Recovered, after delivering its last update:", tables)
}
