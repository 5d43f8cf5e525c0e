import bytes { Bytes }
import robots/fusion { Backup, Table }

data Joint is Bytes { arm: Int, name: Text }

fn main() {
  var tables: List<Table<Joint, 2>> = [Table.new(0, 1, nonce: 7)]
  var backup = Backup.new(:plain, tables)
  for name in ["wrist", "elbow"] { _ = backup.apply(tables[0].put(Joint { arm: 1, name }, [4, 5])) }
  Console.print("{backup.slot_count()}")
}
