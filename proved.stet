// This file is only here for its proofs, and the package's users can't import it.
import ./field
import ./fusion { Backup, Controller, Delivery, Table, Update, UpdateRefused }

// However large the tables are, an update adds a multiple of a value to a slot at most twice.
pub fn apply_update(edit backup: Backup<Int, 16>, update: Update<Int, 16>) -> Delivery
    fails UpdateRefused {
  claim field.add_multiple.calls.size <= 2

  backup.apply(update)
}

// A backup that's given a table's update as it's made is still a backup of all the tables.
pub fn put_and_deliver(
  edit tables: List<Table<Text, 16>>,
  edit backup: Backup<Text, 16>,
  controller: Controller,
  key: Text,
  value: [u8; 16],
) fails UpdateRefused {
  require controller < tables.size
  claim if (old backup).is_backup_of(old tables) { succeeds and backup.is_backup_of(tables) }

  update = tables[controller].put(key, value)
  prove identical(tables, (old tables).with_item_at(controller, tables[controller]))
  _ = backup.apply(update)
}

pub fn remove_and_deliver(
  edit tables: List<Table<Text, 16>>,
  edit backup: Backup<Text, 16>,
  controller: Controller,
  key: Text,
) fails UpdateRefused {
  require controller < tables.size
  claim if (old backup).is_backup_of(old tables) { succeeds and backup.is_backup_of(tables) }

  update = tables[controller].remove(key) else return
  prove identical(tables, (old tables).with_item_at(controller, tables[controller]))
  _ = backup.apply(update)
}
