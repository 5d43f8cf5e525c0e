// The limit on what `put` hashes.

part of proved

// However large the table is, `put` hashes just the value and the key.
//
// These claims can't go on `put`, or on any public function that encodes a key of its caller's
// type. That encoding may hash too, so `stet add` couldn't prove them, and would fail.
fn put_with_little_hashing<K: Bytes<bytes.Anywhere> + Key + Copy + Owned, n>(put: Put<K, n>) {
  claim xxh.xxh64.calls.size <= 2
  claim before xxh.xxh64(hashed, _) { hashed == put.value or hashed == bytes.encode(put.key) }

  var changed = copy put.target
  _ = changed.put(put.key, put.value)
}

pub data Put<K: Key + Copy + Owned, n> { target: Table<K, n>, key: K, value: [u8; n] }

// A generic function is only proved for the types that it's called with.
pub fn prove_little_hashing(
  small: Put<u32, 1>,
  large: Put<u32, 65_536>,
  number: Put<Int, 100>,
  text: Put<Text, 16>,
) {
  put_with_little_hashing(small)
  put_with_little_hashing(large)
  put_with_little_hashing(number)
  put_with_little_hashing(text)
}
