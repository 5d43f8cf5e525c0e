// This file is only here for its proofs, and the package's users can't import it.
import ./field
import ./fusion { Backup, Delivery, Update, UpdateRefused }

// However large the tables are, an update adds a multiple of a value to a slot at most twice.
pub fn apply_update(edit backup: Backup<Int, 16>, update: Update<Int, 16>) -> Delivery
    fails UpdateRefused {
  claim field.add_multiple.calls.size <= 2

  backup.apply(update)
}
