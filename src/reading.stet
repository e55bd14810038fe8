// Reads files back. A block comes straight from its drive if it passes its seal, and otherwise is
// worked out from the rest of its row.
import io
import ./block
import ./device { Device }
import ./faults
import ./pool { Pool }
import ./stripe { Stripe }
import ./usage { Piece, Usage, pieces_of_file }
import ./windows

const chunk_rows = 256

// A block of the file is bad, and its row can't bring it back.
pub data Unrecoverable {}

// How a stored file compares with another. One that's `rotten` is the same only thanks to parity,
// or to a second try.
pub type Likeness = same | rotten | different | unrecoverable

pub type Reader {
  usage: Usage,
  stripe: Stripe = Stripe.new(),
  blocks: List<u8> = [],
  pub readonly suspects: Set<Size> = Set(),  // the drives on which it has met a bad block
}

pub fn Reader.new(pool: Pool) -> Reader {
  Reader { usage: Usage.of(pool.catalog.files, pool.devices.size) }
}

spec fn has_unsealed(rows: Int, piece: Piece, blocks: [u8], payload: [u8]) -> Bool {
  rows * block.size <= blocks.size
    and rows * block.payload_size <= payload.size
    and every offset in 0..rows {
      sealed = blocks[offset * block.size..][..block.size]
      block.is_sealed(sealed, piece.stamp +% u64.wrap(piece.first_block + offset))
        and payload[offset * block.payload_size..][..block.payload_size]
          == sealed[..block.payload_size]
    }
}

// Copies the piece's bytes out of its blocks. Returns false if any of them fails its seal.
fn unseal(piece: Piece, blocks: [u8], edit payload: [u8]) -> Bool {
  // Each block has passed the seal of its own position in its own file, and is what was copied.
  claim if result { has_unsealed(piece.extent.rows, piece, blocks, payload) }

  for offset in 0..piece.extent.rows {
    sealed = blocks[offset * block.size..][..block.size]
    if not block.is_sealed(sealed, piece.owner(offset).key) { return false }
    edit target = payload[offset * block.payload_size..][..block.payload_size]
    target.copy_from(sealed[..block.payload_size])
  }

  true
}

// Returns whether all of its blocks were good.
pub fn Reader.read_piece(edit self, pool: Pool, piece: Piece, edit payload: [u8]) -> Bool {
  // Recovered or not, nothing leaves here without passing its seal.
  claim if succeeds { last unseal returned true }
  claim if succeeds { has_unsealed(piece.extent.rows, piece, @blocks, payload) }
  claim if succeeds and result { unseal never returned false }
  claim if succeeds and result {
    every Device.read(_, _, _) returned outcome { outcome is :clean }
  }

  extent = piece.extent
  @blocks.grow_to(extent.rows * block.size, 0)
  outcome =
    pool.devices[extent.drive].read(extent.first_row, edit @blocks[..extent.rows * block.size])
  if outcome is :gave_error(_) { @suspects.add(extent.drive) }
  if unseal(piece, @blocks, edit payload) { return outcome is :clean }

  @recover(pool, piece)
  if not unseal(piece, @blocks, edit payload) { fail Unrecoverable {} }
  false
}

// Puts the best that can be had of the piece's blocks in `blocks`.
fn Reader.recover(edit self, pool: Pool, piece: Piece) {
  windows.for_each(pool.catalog.layout, [piece.extent], window => {
    windows.describe(edit @stripe, window, @usage)
    damage = windows.load(edit @stripe, window, pool.devices)
    @suspects.add_all(faults.find(pool, window, @stripe, damage))

    column = window.members.find(piece.extent.drive) else panic("a drive is in its rows' groups")
    recovered = @stripe.columns[column].bytes
    start = (window.first_row - piece.extent.first_row) * block.size
    @blocks[start..][..recovered.size].copy_from(recovered)
  })
}

// Passes the file with this index to `visit`, a chunk at a time. Returns whether all of its blocks
// were good.
pub fn Reader.each_chunk<E>(edit self, pool: Pool, index: Size, visit: fn([u8]) fails E) -> Bool {
  claim if succeeds and result { Reader.read_piece never returned false } except [visit]

  file = pool.catalog.files[index]
  var payload = List.filled(min(chunk_rows, file.blocks()) * block.payload_size, u8(0))
  var is_sound = true
  for piece in pieces_of_file(index, file) {
    for row in piece.extent.first_row..piece.extent.end_row() by chunk_rows {
      chunk = piece.cut_to(row, row + chunk_rows)
      size = chunk.extent.rows * block.payload_size
      if not @read_piece(pool, chunk, edit payload[..size]) { is_sound = false }
      visit(payload[..min(size, file.size - chunk.first_block * block.payload_size)])
    }
  }

  is_sound
}

// Compares the file with this index to `other`.
pub fn Reader.compare(edit self, pool: Pool, index: Size, other: io.File) -> Likeness {
  claim if succeeds and result is :same { Reader.read_piece never returned false }

  if other.size() != pool.catalog.files[index].size { return :different }

  var at = 0, is_same = true
  is_sound = @each_chunk(pool, index, chunk => {
    is_same = is_same and other.read_exact(at, chunk.size) is some(theirs) and theirs[..] == chunk
    at += chunk.size
  }) catch Unrecoverable(_) {
    return :unrecoverable
  }

  if not is_same { :different } else if is_sound { :same } else { :rotten }
}
