// This file is only here for its proofs, and the package's users can't import it.
import cost
import ./fusion {
  Backup, Controller, Delivery, NotAWholeCell, Table, Update, UpdateRefused, max_controllers,
}

// A backup that's given a table's update as it's made is still a backup of all the tables.
pub fn put_and_deliver(
  edit tables: List<Table<Text, 16>>,
  edit backup: Backup<Text, 16>,
  controller: Controller,
  key: Text,
  value: [u8; 16],
) fails UpdateRefused {
  require controller < tables.size
  claim if (old backup).is_backup_of(old tables) { succeeds and backup.is_backup_of(tables) }

  update = tables[controller].put(key, value)
  prove identical(tables, (old tables).with_item_at(controller, tables[controller]))
  _ = backup.apply(update)
}

pub fn remove_and_deliver(
  edit tables: List<Table<Text, 16>>,
  edit backup: Backup<Text, 16>,
  controller: Controller,
  key: Text,
) fails UpdateRefused {
  require controller < tables.size
  claim if (old backup).is_backup_of(old tables) { succeeds and backup.is_backup_of(tables) }

  update = tables[controller].remove(key) else return
  prove identical(tables, (old tables).with_item_at(controller, tables[controller]))
  _ = backup.apply(update)
}

// No limit on steps below mentions the size of a table, or how many updates it has made. Each is
// proved for the sizes of value that `measure_each_size` passes.

fn put_number<n>(edit numbers: Table<Int, n>, key: Int, value: [u8; n]) -> Update<Int, n> {
  claim cost.steps() <= 100 + 2 * n

  numbers.put(key, value)
}

fn remove_number<n>(edit numbers: Table<Int, n>, key: Int) -> Update<Int, n>? {
  claim cost.steps() <= 100 + 2 * n

  numbers.remove(key)
}

// A removal looks at each controller's count of keys, to see if the last slot is still in use.
fn apply_number<n>(edit backup: Backup<Int, n>, update: Update<Int, n>) -> Delivery
    fails UpdateRefused {
  claim cost.steps() <= 100 + 3 * n + max_controllers

  backup.apply(update)
}

// A text key is also hashed and copied. An update's key is private, so these limits cover the
// table and a backup together.
fn put_text<n>(edit names: Table<Text, n>, edit backup: Backup<Text, n>, key: Text, value: [u8; n])
    fails UpdateRefused {
  claim cost.steps() <= 200 + 5 * n + max_controllers + 2 * key.size

  _ = backup.apply(names.put(key, value))
}

fn remove_text<n>(edit names: Table<Text, n>, edit backup: Backup<Text, n>, key: Text)
    fails UpdateRefused {
  claim cost.steps() <= 200 + 5 * n + max_controllers + 2 * key.size

  if names.remove(key) is some(update) { _ = backup.apply(update) }
}

pub fn measure_each_size() fails UpdateRefused | NotAWholeCell {
  measure<1>()
  measure<16>()
  measure<1024>()
}

fn measure<n>() fails UpdateRefused | NotAWholeCell {
  var numbers = Table<Int, n>.new(0, 1, nonce: 7), names = Table<Text, n>.new(0, 1, nonce: 7)
  var number_backup = Backup.new(:plain, [numbers]), name_backup = Backup.new(:plain, [names])
  _ = apply_number(edit number_backup, put_number(edit numbers, 1, [0; n]))
  _ = remove_number(edit numbers, 1)
  put_text(edit names, edit name_backup, "a", [0; n])
  remove_text(edit names, edit name_backup, "a")
}
