// A block is the unit of storage: part of a file, followed by a checksum that is called its seal.
//
// The seal is seeded with a key that stands for one position in one file. So a block that's stale
// or misplaced fails just as a damaged one does, and the catalog needs no table of checksums.
import xxh

pub const size = 4096
pub const payload_size = size - 8

// Returns how many blocks a file of this length takes.
pub fn count_for(bytes: Size) -> Size {
  claim (result - 1) * payload_size < bytes <= result * payload_size

  bytes.ceil_div(payload_size)
}

// Returns the key of a file's block. `stamp` is the random number that the file was stored with.
pub fn key(stamp: u64, index: Size) -> u64 { stamp +% u64(index) }

// A CRC wouldn't do here. It's linear, so the XOR of the wrong blocks could have a valid one.
fn checksum(block: [u8], key: u64) -> u64 { xxh.xxh64(block[..payload_size], key) }

pub fn seal(edit block: [u8], key: u64) {
  require block.size == size
  claim is_sealed(block, key) and block[..payload_size] == (old block)[..payload_size]

  block.store_le64(payload_size, checksum(block, key))
}

pub fn is_sealed(block: [u8], key: u64) -> Bool {
  require block.size == size

  block.load_le64(payload_size) == checksum(block, key)
}

pub simd fn xor_into(edit target: [u8], source: [u8]) {
  require target.size == source.size
  claim every i in 0..source.size { target[i] == (old target)[i] ^ source[i] }

  for i in 0..target.size { target[i] ^= source[i] }
}
