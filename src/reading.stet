// Reads files back. A block comes straight from its drive if it passes its seal, and otherwise is
// worked out from the rest of its row.
import io
import ./block
import ./pool { Pool }
import ./stripe { Stripe }
import ./usage { Piece, Usage, pieces_of_file }
import ./windows

const chunk_rows = 256

// A block of the file is bad, and its row can't bring it back.
pub data Unrecoverable {}

pub type Reader { usage: Usage, stripe: Stripe = Stripe.new(), blocks: List<u8> = [] }

pub fn Reader.new(pool: Pool) -> Reader {
  Reader { usage: Usage.of(pool.catalog.files, pool.devices.size) }
}

spec fn has_unsealed(rows: Int, piece: Piece, blocks: [u8], payload: [u8]) -> Bool {
  rows * block.size <= blocks.size
    and rows * block.payload_size <= payload.size
    and every offset in 0..rows {
      sealed = blocks[offset * block.size..][..block.size]
      block.is_sealed(sealed, piece.stamp +% u64.wrap(piece.first_block + offset))
        and payload[offset * block.payload_size..][..block.payload_size]
          == sealed[..block.payload_size]
    }
}

// Copies the piece's bytes out of its blocks. Returns false if any of them fails its seal.
fn unseal(piece: Piece, blocks: [u8], edit payload: [u8]) -> Bool {
  // Each block has passed the seal of its own position in its own file, and is what was copied.
  claim if result { has_unsealed(piece.extent.rows, piece, blocks, payload) }

  for offset in 0..piece.extent.rows {
    sealed = blocks[offset * block.size..][..block.size]
    if not block.is_sealed(sealed, piece.owner(offset).key) { return false }
    edit target = payload[offset * block.payload_size..][..block.payload_size]
    target.copy_from(sealed[..block.payload_size])
  }

  true
}

pub fn Reader.read_piece(edit self, pool: Pool, piece: Piece, edit payload: [u8]) {
  // Recovered or not, nothing leaves here without passing its seal.
  claim if succeeds { last unseal returned true }
  claim if succeeds { has_unsealed(piece.extent.rows, piece, @blocks, payload) }

  extent = piece.extent
  @blocks.grow_to(extent.rows * block.size, 0)
  _ = pool.devices[extent.drive].read(extent.first_row, edit @blocks[..extent.rows * block.size])
  if unseal(piece, @blocks, edit payload) { return }

  @recover(pool, piece)
  if not unseal(piece, @blocks, edit payload) { fail Unrecoverable {} }
}

// Puts the best that can be had of the piece's blocks in `blocks`.
fn Reader.recover(edit self, pool: Pool, piece: Piece) {
  windows.for_each(pool.catalog.layout, [piece.extent], window => {
    windows.describe(edit @stripe, window, @usage)
    _ = windows.load(edit @stripe, window, pool.devices)

    column = window.members.find(piece.extent.drive) else panic("a drive is in its rows' groups")
    recovered = @stripe.columns[column].bytes
    start = (window.first_row - piece.extent.first_row) * block.size
    @blocks[start..][..recovered.size].copy_from(recovered)
  })
}

// Passes the file with this index to `visit`, a chunk at a time.
pub fn Reader.each_chunk<E>(edit self, pool: Pool, index: Size, visit: fn([u8]) fails E) {
  file = pool.catalog.files[index]
  var payload = List.filled(min(chunk_rows, file.blocks()) * block.payload_size, u8(0))
  for piece in pieces_of_file(index, file) {
    for row in piece.extent.first_row..piece.extent.end_row() by chunk_rows {
      chunk = piece.cut_to(row, row + chunk_rows)
      size = chunk.extent.rows * block.payload_size
      @read_piece(pool, chunk, edit payload[..size])
      visit(payload[..min(size, file.size - chunk.first_block * block.payload_size)])
    }
  }
}

// Whether the file with this index can be read, and has the same bytes as `other`.
pub fn Reader.matches(edit self, pool: Pool, index: Size, other: io.File) -> Bool {
  if other.size() != pool.catalog.files[index].size { return false }

  var at = 0, is_same = true
  @each_chunk(pool, index, chunk => {
    is_same = is_same and other.read_exact(at, chunk.size) is some(theirs) and theirs[..] == chunk
    at += chunk.size
  }) catch Unrecoverable(_) {
    return false
  }

  is_same
}
