// Makes each of the package's calls, with each kind of key.
import bytes { Bytes }
import xxh
import robots/fusion { Backup, Recovery, Table }

data Joint is Bytes { arm: u8, name: Text, side: Char? = none }

type Tool = gripper | drill(u8)
Tool is Bytes

type Station = Int where 1 <= it <= 9

// Writing this key runs the program's own code, which uses the same hash as the package.
type Label { text: Text }
Label is Bytes

Label is StandIn {
  fn stand_in(self) -> (Text, u64) { (@text, xxh.xxh64(@text)) }

  fn from_stand_in(take written: (Text, u64)) -> Label? {
    if xxh.xxh64(written.0) == written.1 { Label { text: written.0 } } else { none }
  }
}

fn sent<T: Bytes<bytes.Anywhere> + Owned>(value: T) -> T {
  bytes.try_decode<T>(bytes.encode(value)) else panic("it didn't read back")
}

fn lose_and_recover<K: Bytes<bytes.Anywhere> + Key + Copy + Owned, n>(kept: K, removed: K) {
  var tables: List<Table<K, n>> = [sent(Table<K, n>.new(0, 1, nonce: 7))]
  var backup = Backup.new(:weighted, tables)
  _ = backup.apply(sent(tables[0].put(removed, [1; n])))
  _ = backup.apply(tables[0].put(kept, [2; n]))
  _ = backup.apply(tables[0].remove(removed) else panic("the key was put"))
  backup.shrink_to_fit()
  if backup.slot_count() != 1 or backup.history(0) != tables[0].history { panic("wrong backup") }

  var backups: List<Backup<K, n>> = [sent(backup)]
  tables.clear()
  fusion.recover(edit tables, edit backups)
  if tables[0].entries != Map.of_pairs([(kept, [u8(2); n])]) { panic("wrong table") }

  var recovery = Recovery.begin(1, [], [backups[0]])
  if recovery.awaited() != [0] or recovery.slot_count() != 1 { panic("wrong recovery") }
  _ = recovery.apply(tables[0].put(removed, [3; n]))
  recovery.hand_in(tables[0])
  backups = sent(recovery).finish().backups
  rebuilt = Recovery.begin(1, [0], backups).finish()
  _ = backups[0].accept(sent(rebuilt.notice))
  if rebuilt.tables[0].entries != tables[0].entries { panic("wrong table, stepwise") }

  _ = backups[0].admit(Table<K, n>.new(1, 2, nonce: 8))
  tables[0].grow_cell_to(backups[0].controller_count())
  if backups[0].history(1) is none or tables[0].controller_count != 2 { panic("nobody joined") }

  tables[0].grow_cell_to(50)
  tables[0].correct_cell_size(2)
  if tables[0].controller_count != 2 { panic("the size is still wrong") }
}

fn main() {
  lose_and_recover<Bool, 1>(true, false)
  lose_and_recover<Station, 8>(1, 9)
  lose_and_recover<(u16, Text), 3>((1, "a"), (1, "b"))
  lose_and_recover<List<u8>, 0>([1], [])
  lose_and_recover<Joint, 2>(Joint { arm: 1, name: "wrist" }, Joint { arm: 1, name: "elbow" })
  lose_and_recover<Tool, 40>(:gripper, :drill(3))
  lose_and_recover<Label, 2>(Label { text: "a" }, Label { text: "b" })
  Console.print("recovered")
}
