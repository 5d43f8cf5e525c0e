// Compares a cell that controllers join with one that had them all from the start.
import fusion { Table }
import random
import ./cells { NumberedCell }

const final_size = 5

data Twins { growing: NumberedCell, full: NumberedCell }

fn Twins.make_changes(edit self, edit rng: random.Rng) {
  for _ in 0..rng.below(4) {
    controller = rng.below(@growing.tables.size)
    key = rng.below(4)
    if rng.chance(0.3) {
      @growing.remove(controller, key)
      @full.remove(controller, key)
    } else {
      value = [u8(rng.below(256)), 0, 1]
      @growing.put(controller, key, value)
      @full.put(controller, key, value)
    }
  }
}

// Loses a table, and either another or a backup.
fn Twins.lose_and_recover(edit self, edit rng: random.Rng) {
  size = @growing.tables.size
  lost = [rng.below(size), rng.below(size + 2)]
  @growing = @growing.without(lost)
  @full = @full.without(lost.map(part => if part < size { part } else { part - size + final_size }))
  if rng.chance(0.5) { @growing.recover() } else { @growing = @growing.recovered_stepwise(size) }
  @full.recover()
}

fn Twins.join(edit self, edit rng: random.Rng) {
  size = @growing.tables.size
  newcomer = Table<Int, 3>.new(size, size + 1, @full.tables[size].history.nonce)
  for at in if rng.chance(0.5) { [0, 1] } else { [1, 0] } {
    @make_changes(edit rng)
    expect @growing.backups[at].admit(newcomer) == :applied
  }

  @growing.tables.push(newcomer)
  for at in 0..size {
    @make_changes(edit rng)
    @growing.tables[at].grow_cell_to(size + 1)
  }
}

test "a cell that grew has the same bytes, whatever changes and losses came between" (seed: u32) {
  var rng = random.new(seed)
  var twins = Twins {
    growing: NumberedCell.new(1 + rng.below(final_size - 1)),
    full: NumberedCell.new(final_size),
  }

  while twins.growing.tables.size < final_size {
    twins.join(edit rng)
    if rng.chance(0.5) { twins.lose_and_recover(edit rng) }
  }

  expect twins.growing.has_same_bytes_as(twins.full)
}
