// The pass that writes new blocks and their parity.
import ./block
import ./catalog { Extent, band }
import ./device { Device }
import ./pool { Pool }
import ./stripe { Column, Stripe }
import ./usage { Piece, Usage }
import ./windows { Window }

fn has_stored_blocks(window: Window, stored: Usage) -> Bool {
  window.members.any(drive => not stored.pieces_in(band(window, drive)).is_empty())
}

// Writes a window's free blocks and its parity, after `add` has filled the ones that it wants.
fn rewrite<E>(
  pool: Pool,
  stored: Usage,
  window: Window,
  edit stripe: Stripe,
  add: fn(edit Stripe) fails E,
) {
  // Parity that a stored file relies on is never overwritten until the journal has been saved.
  claim before windows.write_back(_, _, _) {
    has_stored_blocks returned false or not window.has_parity() or Device.save_journal returned _
  }

  // Nor is that journal saved if a block of its rows couldn't be read.
  claim before Device.save_journal(_, _) {
    last windows.load returned damage and damage.unreadable.is_empty()
  } except [add]

  windows.describe(edit stripe, window, stored)
  is_shared = has_stored_blocks(window, stored)

  // Loading mends damage, which would otherwise become part of the new parity. A block that can't
  // be mended goes on unreadable its seal, and `check` reports it.
  if is_shared {
    pool.health.stop_at_read_error(windows.load(edit stripe, window, pool.devices).unreadable)
  }

  if is_shared and window.parity_drive() is some(drive) {
    pool.devices[drive].save_journal(stripe.start_journal(window.first_row))
  } else {
    stripe.clear_free()
  }

  add(edit stripe)
  stripe.set_parity()
  windows.write_back(stripe, window, pool.devices)

  // The next window's journal will replace this one's.
  if is_shared { pool.sync() }
}

// Makes what was written durable, after which no journal is needed.
pub fn finish(pool: Pool) {
  claim before Device.remove_journal(_) { Pool.sync returned _ }

  pool.sync()
  for each in pool.devices {
    if not each.is_retired() { each.remove_journal() }
  }
}

// Writes these pieces, which have to be in free space, and makes them durable. `fill` is given a
// part of one of them, and supplies its bytes.
pub fn write_pieces<E>(pool: Pool, pieces: [Piece], fill: fn(Piece, edit [u8]) fails E) {
  incoming = Usage.of_pieces(pieces, pool.devices.size)
  stored = Usage.of(pool.catalog.files, pool.devices.size)
  var buffer = Stripe.new(), payload = List<u8>()

  windows.for_each(pool.catalog.layout, pieces.map(piece => piece.extent), window => {
    rewrite(pool, stored, window, edit buffer, (edit stripe) => {
      for column, drive in window.members {
        for piece in incoming.pieces_in(band(window, drive)) {
          size = piece.extent.rows * block.payload_size
          payload.grow_to(size, 0)
          fill(piece, edit payload[..size])
          store(
            edit stripe.columns[column],
            piece.extent.first_row - window.first_row,
            piece,
            payload,
          )
        }
      }
    })
  })

  finish(pool)
}

fn store(edit column: Column, start: Int, piece: Piece, payload: [u8]) {
  for offset in 0..piece.extent.rows {
    contents = payload[offset * block.payload_size..][..block.payload_size]
    column.store(start + offset, contents, piece.owner(offset))
  }
}

// Undoes a write that was cut short. This has to come before any other change, since a journal only
// works while its rows hold the same files.
pub fn roll_back(edit pool: Pool) {
  var unfinished = List<Extent>()
  for drive, each in pool.devices {
    journal = each.journal else continue
    unfinished.push(Extent { drive, first_row: journal.first_row, rows: journal.rows() })
  }

  if unfinished.is_empty() { return }

  pool.start_epoch()
  stored = Usage.of(pool.catalog.files, pool.devices.size)
  var buffer = Stripe.new()
  windows.for_each(pool.catalog.layout, unfinished, window => {
    rewrite(pool, stored, window, edit buffer, (edit _stripe) => {})
  })

  finish(pool)
}
