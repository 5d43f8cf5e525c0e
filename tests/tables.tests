import fusion { Table }

test "a table numbers its changes, and removing an absent key isn't one" {
  var joints = Table<Text, 2>.new(1, 3, nonce: 7)
  expect joints.put("elbow", [1, 2]).number == 1
  expect joints.put("elbow", [3, 4]).number == 2
  expect joints.remove("wrist") is none
  expect joints.entries.get("elbow") == [3, 4]
  expect joints.remove("elbow") is some(update) and update.number == 3 and update.controller == 1
  expect joints.entries.is_empty() and joints.history.count == 3
}

test "a removal moves the last entry into the hole" {
  var numbers = Table<Int, 1>.new(0, 1, nonce: 7)
  for key in 0..4 { _ = numbers.put(key, [u8(key)]) }
  _ = numbers.remove(1)
  expect numbers.entries.keys() == [0, 3, 2]
  expect numbers.entries.values() == [[0], [3], [2]]
}
