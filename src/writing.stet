// The pass that writes new blocks and their parity.
import ./block
import ./catalog { band }
import ./pool { Pool }
import ./stripe { Stripe }
import ./usage { Piece, Usage }
import ./windows

// Writes these pieces, which have to be in free space, and makes them durable. `fill` is given a
// part of one of them, and supplies its bytes.
pub fn write_pieces<E>(pool: Pool, pieces: [Piece], fill: fn(Piece, edit [u8]) fails E) {
  incoming = Usage.of_pieces(pieces, pool.devices.size)
  stored = Usage.of(pool.catalog.files, pool.devices.size)
  var stripe = Stripe.new(), payload = List<u8>()

  windows.for_each(pool.catalog.layout, pieces.map(piece => piece.extent), window => {
    if windows.describe(edit stripe, window, stored) {
      // Damage has to be mended now, or it would become part of the new parity. What can't be
      // mended still fails its seal afterward.
      windows.load(edit stripe, window, pool.devices)
      _ = stripe.recover()
    }

    stripe.clear_free()
    for column, drive in window.members {
      for piece in incoming.pieces_in(band(window, drive)) {
        size = piece.extent.rows * block.payload_size
        payload.grow_to(size, 0)
        fill(piece, edit payload[..size])

        start = piece.extent.first_row - window.first_row
        for offset in 0..piece.extent.rows {
          contents = payload[offset * block.payload_size..][..block.payload_size]
          stripe.columns[column].store(start + offset, contents, piece.owner(offset))
        }
      }
    }

    stripe.set_parity()
    windows.write_back(stripe, window, pool.devices)
  })

  pool.sync()
}
