fn sealed(key: u64) -> List<u8> {
  var block = List.filled_by(size, i => u8(i % 251))
  seal(edit block, key)
  block
}

expect [0, 1, 4088, 4089].map(bytes => count_for(bytes)) == [0, 1, 1, 2]

test "a seal fits only its own position in its own file" (stamp: u64, index: u32) {
  block = sealed(key(stamp, index))
  expect is_sealed(block, key(stamp, index))
  expect not is_sealed(block, key(stamp, Int(index) + 1))
  expect not is_sealed(block, key(~stamp, index))
}

test "any flipped bit breaks a seal" {
  var block = sealed(7)
  for at in 0..size {
    for bit in 0..8 {
      block[at] ^= u8(1 << bit)
      expect not is_sealed(block, 7)
      block[at] ^= u8(1 << bit)
    }
  }
}

test "a blank block isn't sealed" (stamp: u64) {
  expect not is_sealed(List.filled(size, u8(0)), stamp)
}

test "XOR matches a byte at a time" (pairs: List<(u8, u8)>) {
  var target = pairs.map(pair => pair.0)
  xor_into(edit target, pairs.map(pair => pair.1))
  expect target == pairs.map(pair => pair.0 ^ pair.1)
}
