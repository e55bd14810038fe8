// The pass that fills the drives that are to replace others.
//
// It writes to no drive of the pool's, so that's as it was however the pass ends. Each new block is
// made to fit what the rest of its row holds now, even if it's free, since parity covers those too.
// A block that can't be read or worked out counts as blank, until its own drive is replaced.
import ./catalog { Extent }
import ./layout { Group, Layout }
import ./messages { Refusal }
import ./pool { Pool }
import ./stripe { Column, Stripe }
import ./usage { Usage }
import ./windows { Window }

pub data Outcome {
  lost: Set<Size> = Set(),        // the files that can't be recovered
  to_mend: Set<Size> = Set(),     // the drives that stay, and have a bad block or a write to undo
  unreadable: Set<Size> = Set(),  // those of them that gave a read error
}

type Pass {
  old_groups: List<Group>,
  usage: Usage,
  stripe: Stripe = Stripe.new(),
  outcome: Outcome = Outcome {},
}

// Reads a window of the new layout, from the drives that have its blocks so far.
fn Pass.load(edit self, pool: Pool, window: Window) {
  was = @old_groups.first_where(group => group.has_row(window.first_row))
    else panic("a file's rows are in the pool")
  source = Group { ..window, members: was.members + window.members[was.members.size..] }
  windows.describe(edit @stripe, source, @usage)
  unreadable = windows.fetch(edit @stripe, source, pool.devices)
  for drive, _ in unreadable {
    if drive >= pool.catalog.layout.drives.size {
      fail Refusal("{pool.devices[drive].drive.label()} can't be read, so nothing was replaced")
    }

    if window.members.has(drive) {
      @outcome.to_mend.add(drive)
      @outcome.unreadable.add(drive)
    }
  }

  // A journal has free blocks count as blank. If it's leaving with its drive, the new parity has to
  // fit what they really hold.
  loses_journal = source.parity_drive() is some(holder)
    and not window.members.has(holder)
    and pool.devices[holder].journal is not none
  as_read: List<Column> = if loses_journal { @stripe.columns } else { [] }
  @outcome.lost.add_all(windows.recover(edit @stripe, source, pool.devices))
  for index, column in as_read { @stripe.columns[index].restore_free(column) }
}

// Writes the new drive's part of the window that has been loaded, if it has one.
fn Pass.store(edit self, pool: Pool, window: Window) {
  newcomer = window.members.find_where(drive => drive >= pool.catalog.layout.drives.size)
  if newcomer is some(index) {
    @stripe.balance_by(index)
    @stripe.columns[index].mark_all_but_blanks()
  }

  @stripe.balance()
  for index, drive in window.members {
    if newcomer == index {
      windows.write_newcomer(@stripe, window, index, pool.devices)
    } else if @stripe.columns[index].is_changed.has(true) {
      @outcome.to_mend.add(drive)
    }
  }
}

// Goes through each row that has any of these extents. The new drives of `next` are attached.
pub fn fill(pool: Pool, next: Layout, extents: [Extent]) -> Outcome {
  claim never uses files except [files.read, windows.write_newcomer]
  claim before windows.write_newcomer(_, window, index, _) {
    window.members.get(index) is some(drive) and drive >= pool.catalog.layout.drives.size
  }

  var pass = Pass {
    old_groups: pool.catalog.layout.groups(),
    usage: Usage.of(pool.catalog.files, pool.devices.size),
  }

  windows.for_each(next, extents, window => {
    pass.load(pool, window)
    pass.store(pool, window)
  })

  // A journal can't be left to `writing.roll_back`, since a new drive may end in its rows, and
  // undoing the first part would overwrite the journal of the rest.
  for index, state in pool.health.states() {
    is_due = state is :faulty or pool.devices[index].journal is not none
    if is_due and not next.is_retired(index) { pass.outcome.to_mend.add(index) }
  }

  pass.outcome
}
