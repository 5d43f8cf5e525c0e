// Bytes that are damaged after they're saved or sent. The package adds no checksum.
import bytes
import fusion { Backup, Recovery, Update }
import ./cells { NumberedCell, plain, weighted }
import ./lettered { cell_with_six_keys }

test "bytes that are cut short, or are for another size of value, don't read back" {
  var cell = NumberedCell.new(2)
  update = cell.tables[0].put(1, [1, 2, 3])
  cell.deliver(update)
  expect bytes.try_decode<Update<Int, 4>>(bytes.encode(update)) is none

  encoded = bytes.encode(cell.backups[0])
  expect bytes.try_decode<Backup<Int, 4>>(encoded) is none
  for size in 0..encoded.size {
    expect bytes.try_decode<Backup<Int, 3>>(encoded[..size]) is none
  }
}

test "with a backup to spare, recovery refuses one that has any bit flipped" {
  var cell = NumberedCell.new(2)
  for key in 0..3 { cell.put(key % 2, key, [1, 2, u8(key)]) }

  damaged = each(plain, weighted)
  encoded = bytes.encode(cell.backups[damaged])
  for bit in 0..8 * encoded.size {
    var left = cell.without([0]), flipped = copy encoded
    flipped[bit / 8] ^= u8(1) << (bit % 8)
    left.backups[damaged] = bytes.try_decode<Backup<Int, 3>>(flipped) else continue
    expect left.recover() fails _
  }
}

test "with a copy to spare, a recovery refuses one that has any bit flipped" {
  cell = cell_with_six_keys()
  damaged = each(plain, weighted)
  encoded = bytes.encode(cell.backups[damaged])
  for bit in 0..8 * encoded.size {
    var copies = copy cell.backups, flipped = copy encoded
    flipped[bit / 8] ^= u8(1) << (bit % 8)
    copies[damaged] = bytes.try_decode<Backup<Text, 1>>(flipped) else continue
    expect cell.finish(Recovery.begin(4, [1], copies)) fails _
  }
}
