// Streaming passes go through a pool a window at a time, so their memory doesn't grow with it.
import ./catalog { Extent }
import ./device { Device }
import ./layout { Group, Layout }
import ./stripe { Column, Stripe }
import ./usage { Usage }

// A window is some consecutive rows of a group, so it's described as one.
pub type Window = Group

// Returns the start and end of each run of rows that has any of these extents.
pub fn row_runs(extents: [Extent]) -> List<(Int, Int)> {
  var runs = List<(Int, Int)>()
  for extent in extents.sorted_by(extent => extent.first_row) {
    if runs.last() is some((_, end)) and extent.first_row <= end {
      runs[runs.size - 1].1 = max(end, extent.end_row())
    } else {
      runs.push((extent.first_row, extent.end_row()))
    }
  }

  runs
}

// Visits each row that has any of these extents, once, from the bottom up.
pub fn for_each<E>(layout: Layout, extents: [Extent], visit: fn(Window) fails E) {
  runs = row_runs(extents)
  for group in layout.groups() {
    // A window's parity has to fit in the journal, so it's at most 4 MiB of each drive.
    step = layout.drives[group.parity_drive() else group.members[0]].journal_rows()
    for (run_start, run_end) in runs {
      end = min(run_end, group.end_row)
      var row = max(run_start, group.first_row)
      while row < end {
        visit(Group { ..group, first_row: row, end_row: min(row + step, end) })
        row += step
      }
    }
  }
}

// Gives the stripe the window's shape and owners.
pub fn describe(edit stripe: Stripe, window: Window, usage: Usage) {
  stripe.reshape(window.members.size, window.rows())
  for column, drive in window.members {
    for piece in usage.pieces_in(catalog.band(window, drive)) {
      start = piece.extent.first_row - window.first_row
      for offset in 0..piece.extent.rows {
        stripe.columns[column].owners[start + offset] = piece.owner(offset)
      }
    }
  }
}

// A drive is *unreadable* if it has given this command a read error, even just once. These are such
// drives, each with the rows that it couldn't read on a second try.
pub type ReadErrors = Map<Size, List<Int>>

// `lost` has the files with a block that can't be recovered.
pub data Damage { lost: Set<Size>, unreadable: ReadErrors }

// Reads a stripe that has been described, and recovers its bad blocks in memory.
pub fn load(edit stripe: Stripe, window: Window, devices: [Device]) -> Damage {
  unreadable = fetch(edit stripe, window, devices)
  Damage { lost: recover(edit stripe, window, devices), unreadable }
}

// The first half of `load`.
pub fn fetch(edit stripe: Stripe, window: Window, devices: [Device]) -> ReadErrors {
  var unreadable: ReadErrors = Map()
  for column, drive in window.members {
    outcome = devices[drive].read(window.first_row, edit stripe.columns[column].bytes)
    if outcome is :gave_error(bad_rows) { unreadable[drive] = bad_rows }
  }

  unreadable
}

// The second half. Returns the files that are lost.
pub fn recover(edit stripe: Stripe, window: Window, devices: [Device]) -> Set<Size> {
  if window.parity_drive() is some(drive) and devices[drive].journal is some(journal) {
    stripe.undo_write(journal, window.first_row)
  }

  stripe.recover()
}

// Keeps the blocks that couldn't be read from being written. What's there may yet be the only copy.
pub fn skip_bad_sectors(edit stripe: Stripe, window: Window, unreadable: ReadErrors) {
  claim if (old stripe).is_fit_to_write() { stripe.is_fit_to_write() }

  for column, drive in window.members {
    rows = unreadable.get(drive) else continue
    for row in rows {
      stripe.columns[column].is_changed[row - window.first_row] = false
    }
  }
}

// Writes the blocks that have changed, but doesn't sync them.
pub fn write_back(stripe: Stripe, window: Window, devices: [Device]) {
  proved require stripe.is_fit_to_write()

  for index, column in stripe.columns {
    write_column(column, window.first_row, devices[window.members[index]])
  }
}

// The same for just one member, which has yet to join the pool.
pub fn write_newcomer(stripe: Stripe, window: Window, index: Size, devices: [Device]) {
  proved require stripe.is_fit_to_write()

  write_column(stripe.columns[index], window.first_row, devices[window.members[index]])
}

fn write_column(column: Column, first_row: Int, target: Device) {
  for (start, end) in column.changed_runs() {
    target.write(first_row + start, column.blocks(start, end))
  }
}
