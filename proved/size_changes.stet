// Telling a table a size, or correcting one, has no effect on the changes that it makes.

part of proved

// A table ends up the same whether it's told its cell's size before a change or after it. So it's
// as if it had known from the start. No value means a removal.
pub fn told_before_and_after(
  start: Table<Text, 16>,
  size: ControllerCount,
  key: Text,
  value: Value?,
) -> (Table<Text, 16>, Table<Text, 16>) {
  claim identical(result.0, result.1)

  var early = copy start, late = copy start
  early.grow_cell_to(size)
  _ = put_or_remove(edit early, key, value)
  _ = put_or_remove(edit late, key, value)
  late.grow_cell_to(size)
  (early, late)
}

// A table that's told any size, makes a change and is then corrected, is as if it had never been
// told. No value means a removal.
pub fn corrected_and_never_told(
  start: Table<Text, 16>,
  wrong_size: ControllerCount,
  key: Text,
  value: Value?,
) -> (Table<Text, 16>, Table<Text, 16>) fails CellTooSmall {
  claim succeeds and identical(result.0, result.1)

  var told = copy start, untold = copy start
  told.grow_cell_to(wrong_size)
  _ = put_or_remove(edit told, key, value)
  _ = put_or_remove(edit untold, key, value)
  told.correct_cell_size(start.controller_count)
  (told, untold)
}
