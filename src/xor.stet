// What the claims about parity say of a row, which here is just a list of blocks.
import ./block

// An empty block counts as zeros.
pub spec fn byte_of(bytes: [u8], at: Int) -> u8 { bytes.get(at) else 0 }

// The XOR of the blocks' bytes at one offset.
pub spec fn xor_at(blocks: [[u8]], at: Int) -> u8 {
  last = blocks.last() else return 0
  xor_at(blocks[..blocks.size - 1], at) ^ byte_of(last, at)
}

// The blocks XOR to zero.
pub spec fn is_balanced(blocks: [[u8]]) -> Bool {
  every at in 0..block.size { xor_at(blocks, at) == 0 }
}

// `sum` is the XOR of all the blocks but one.
pub spec fn is_xor_of_others(sum: [u8], blocks: [[u8]], left_out: Int) -> Bool {
  0 <= left_out < blocks.size
    and sum.size == block.size
    and every at in 0..block.size { sum[at] == xor_at(blocks.with_item_at(left_out, []), at) }
}

// Why parity works: the XOR of the others balances a row, and no other block in that place would.
pub proof fn only_the_xor_balances(sum: [u8], blocks: [[u8]], index: Int, other: [u8]) {
  require is_xor_of_others(sum, blocks, index), other.size == block.size
  claim is_balanced(blocks.with_item_at(index, other)) == (other == sum)

  prove every at in 0..block.size {
    (xor_at(blocks.with_item_at(index, other), at) == 0) == (other[at] == sum[at])
  } by {
    xor_splits(blocks, index, other, at)
  }
}

pub proof fn same_bytes_same_xor(a: [[u8]], b: [[u8]], at: Int) {
  require a.size == b.size,
    every index in 0..a.size { byte_of(a[index], at) == byte_of(b[index], at) }
  decreases a.size
  claim xor_at(a, at) == xor_at(b, at)

  if a.size > 0 { same_bytes_same_xor(a[..a.size - 1], b[..a.size - 1], at) }
}

// One block can be XORed in last.
proof fn xor_splits(blocks: [[u8]], index: Int, one: [u8], at: Int) {
  require 0 <= index < blocks.size
  decreases blocks.size
  claim xor_at(blocks.with_item_at(index, one), at)
    == xor_at(blocks.with_item_at(index, []), at) ^ byte_of(one, at)

  rest = blocks[..blocks.size - 1]
  if index < rest.size {
    xor_splits(rest, index, one, at)
    xor_swaps(
      xor_at(rest.with_item_at(index, []), at),
      byte_of(one, at),
      byte_of(blocks[rest.size], at),
    )
  }
}

proof fn xor_swaps(a: u8, b: u8, c: u8) { claim (a ^ b) ^ c == (a ^ c) ^ b by bits }
