// The `rebuild` command. It reads the rows that the missing drives leave exposed, to see whether
// that would cost a file, and then repairs the pool.
import cli
import ./catalog { Extent, band }
import ./losses
import ./pool { Pool }
import ./repair
import ./stripe { Stripe }
import ./usage { Usage }
import ./windows

pub data Options {
  allow_loss: Bool,  // go ahead even if some files can't be recovered without the missing drives
}

pub Options is cli.Cli

// Returns the files that these drives alone would cost, leaving out those that are listed as
// damaged.
fn lost_without(pool: Pool, missing: [Size]) -> List<Size> {
  claim never uses files except [files.read]

  usage = Usage.of(pool.catalog.files, pool.devices.size)
  var exposed = List<Extent>()
  for group in pool.catalog.layout.groups() {
    gone = group.members.filter(drive => missing.has(drive))
    if group.has_parity() and gone.size == 1 { continue }
    for drive in gone {
      exposed.append(usage.pieces_in(band(group, drive)).map(piece => piece.extent))
    }
  }

  // These rows have to be read, since a free block that's missing does no harm if it was blank.
  var lost = Set<Size>(), stripe = Stripe.new()
  windows.for_each(pool.catalog.layout, exposed, window => {
    windows.describe(edit stripe, window, usage)
    _ = windows.load(edit stripe, window, pool.devices)
    for index, column in stripe.columns {
      if not missing.has(window.members[index]) { continue }
      for row, owner in column.owners {
        if owner is some(known) and column.is_bad(row) { lost.add(known.file) }
      }
    }
  })

  losses.newly_lost(pool.catalog, lost)
}

// Returns whether every file is whole.
pub fn run(edit pool: Pool, allow_loss: Bool) -> Bool {
  // Without the user's leave, nothing changes if the missing drives would cost a file.
  claim never uses files except [files.read, repair.mend_pool]
  claim before repair.mend_pool(_, _, _) {
    allow_loss or (last lost_without returned lost and lost.is_empty())
  }

  missing = pool.health.missing_drives()
  lost: List<Size> = if allow_loss { [] } else { lost_without(pool, missing) }
  labels = missing.map(drive => pool.devices[drive].drive.label()).join(", ")
  ending = " without {labels}: put the missing drives back, or run rebuild --allow-loss"
  if not losses.may_give_up(pool.catalog, lost, allow_loss, ending) { return false }

  findings = repair.mend_pool(edit pool, on_error: :stop).findings
  findings.print(pool, "rebuilt")
  findings.lost.is_empty()
}
