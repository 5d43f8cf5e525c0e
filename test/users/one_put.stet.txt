pub module

import robots/fusion { Backup, Table }

export fn slots_after_a_put() -> Int {
  var tables: List<Table<Text, 1>> = [Table.new(0, 1, nonce: 7)]
  var backup = Backup.new(:plain, tables) catch _ { return -1 }
  _ = backup.apply(tables[0].put("a", [1])) catch _ { return -1 }
  backup.slot_count()
}
