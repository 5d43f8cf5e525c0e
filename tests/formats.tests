// Pins the bytes that are saved and sent, and the digest's value, since machines with different
// builds have to agree on them. If one of these fails, what's been saved no longer opens or
// matches.
//
// The expected values weren't copied from this package's output. They were worked out separately,
// from the descriptions of Stet's binary format, XXH64 and SplitMix64.
import bytes
import codec
import fusion { Backup, Notice, Recovery, Table, Update }

const second_append =
  "873604766b2073f080398fe498f9ac0002c2788445777269737442060718bb1f08d7a50b62d2c8d4"
    + "011ff66305a230e756bd"

const overwrite = "873604766b2073f080398fe498f9ac0003c1773b82e437b5b50142960e18bb1ff66305a230e756bd"
  + "011f0d0802dfa3ec4883"

const removal_after_rebuild =
  "873604766b2073f080398fe498f9ac0104c26fce82e437b5b50042940c42900918bb1f0d0802dfa3"
    + "ec4883011fce2d152577bd6235"

const rebuilt_table =
  "84e044e498aecbabed020184f080f9acc9d545e418bb1f0d0802dfa3ec48834103036445656c626f"
    + "77420405457772697374429009"

const plain_backup =
  "835c16e386d8f4a202aecb87f184f080f9acc9d545e418aa1f94bed4f87c770d4c400161436a6177"
    + "84f080f9acc9d545e418bb1f0d0802dfa3ec48834103036245656c626f77457772697374c0d9ec62"
    + "428507429009"

const weighted_backup =
  "835c16e386d8f4a202aecb87f184f080f9acc9d545e418aa1f94bed4f87c770d4c400161436a6177"
    + "84f080f9acc9d545e418bb1f0d0802dfa3ec48834103036245656c626f77457772697374c0dd9862"
    + "428908423d12"

const recovery_in_progress =
  "841c187e4e24700f91a1035c16e386d8f4a202aecb87f184f080f9acc9d545e418aa1f94bed4f87c"
    + "770d4c400161436a617784f080f9acc9d545e40000400060c0dd9861428102420100a1035c16e386"
    + "d8f4a202aecb87f184f080f9acc9d545e418aa1f94bed4f87c770d4c400161436a617784f080f9ac"
    + "c9d545e418bb1f0d0802dfa3ec48834103036245656c626f77457772697374c0d9ec624204054290"
    + "094101"

const its_notice =
  "822b0b0f91a204f080f9acc9d545e418aa1f94bed4f87c770d4c400118bb1f0d0802dfa3ec488342" + "0303034101"

fn unhex(hex: Str) -> List<u8> { codec.from_hex(hex) else panic("it's hex") }

fn update_in(hex: Str) -> Update<Text, 2> {
  bytes.try_decode<Update<Text, 2>>(unhex(hex)) else panic("an update should read back")
}

fn backup_in(hex: Str) -> Backup<Text, 2> {
  bytes.try_decode<Backup<Text, 2>>(unhex(hex)) else panic("a backup should read back")
}

test "updates, tables and backups are written as they always were" {
  var tables: List<Table<Text, 2>> = [Table.new(0, 2, nonce: 0xaa), Table.new(1, 2, nonce: 0xbb)]
  _ = tables[0].put("jaw", [0x81, 2])
  _ = tables[1].put("elbow", [4, 5])
  updates = [tables[1].put("wrist", [6, 7]), tables[1].put("wrist", [0x90, 9])]
  expect updates.map(update => codec.hex(bytes.encode(update))) == [second_append, overwrite]
  expect updates == [update_in(second_append), update_in(overwrite)]

  var backups: List<Backup<Text, 2>> = [Backup.new(:plain, tables)]
  tables.truncate(1)
  fusion.recover(edit tables, edit backups)
  expect codec.hex(bytes.encode(tables[1])) == rebuilt_table
  expect backups.map(backup => codec.hex(bytes.encode(backup))) == [plain_backup, weighted_backup]

  removal = tables[1].remove("elbow") else panic("the key was just put")
  expect codec.hex(bytes.encode(removal)) == removal_after_rebuild
}

test "saved backups take a saved update, and give back both tables" {
  var backups: List<Backup<Text, 2>> = [backup_in(plain_backup), backup_in(weighted_backup)]
  for edit backup in backups {
    expect backup.apply(update_in(overwrite)) == :repeated
    expect backup.apply(update_in(removal_after_rebuild)) == :applied
  }

  var tables = List<Table<Text, 2>>()
  fusion.recover(edit tables, edit backups)
  expect tables.map(each => each.entries.keys()) == [["jaw"], ["wrist"]]
  expect tables.map(each => each.entries.values()) == [[[0x81, 2]], [[0x90, 9]]]
}

test "a saved table carries on where it left off" {
  var saved = bytes.try_decode<Table<Text, 2>>(unhex(rebuilt_table)) else panic("a table")
  expect saved.remove("elbow") == update_in(removal_after_rebuild)
}

test "each kind of change gives the digest that it always did" {
  var joints = Table<Text, 2>.new(1, 2, nonce: 0xbb)
  expect joints.history.digest == 0
  _ = joints.put("elbow", [4, 5])
  expect joints.history.digest == 0xd4c8_d262_0ba5_d708
  _ = joints.put("wrist", [6, 7])
  _ = joints.put("wrist", [0x90, 9])
  expect joints.history.digest == 0x8348_eca3_df02_080d
  _ = joints.remove("elbow")
  expect joints.history.digest == 0x3562_bd77_2515_2dce
}

test "a long key and value give the digest that they always did" {
  var numbers = Table<Int, 100>.new(0, 1, nonce: 7), value = [u8(0); 100]
  for k in 0..100 { value[k] = u8(k) }
  _ = numbers.put(0x0102_0304_0506_0708, value)
  expect numbers.history.digest == 0x9e55_3490_2dfb_fb6a
}

test "a stepwise recovery and its notice are written as they always were, and read back" {
  var survivor = Table<Text, 2>.new(0, 2, nonce: 0xaa), backup = backup_in(plain_backup)
  _ = survivor.put("jaw", [0x81, 2])
  var recovery = Recovery.begin(2, [1], [backup])
  recovery.hand_in(survivor)
  expect codec.hex(bytes.encode(recovery)) == recovery_in_progress
  expect bytes.try_decode<Recovery<Text, 2>>(unhex(recovery_in_progress)) == recovery

  notice = recovery.finish().notice
  expect codec.hex(bytes.encode(notice)) == its_notice
  expect bytes.try_decode<Notice>(unhex(its_notice)) == notice
}
