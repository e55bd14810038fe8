// The `check` and `rebuild` commands, which are one streaming pass over every row that's in use.
import cli
import ./catalog { Extent, band }
import ./device { Device }
import ./faults
import ./layout { Layout }
import ./messages { files_text, say, warn }
import ./pool { Pool }
import ./stripe { Stripe }
import ./usage { Usage }
import ./windows
import ./writing

pub data Options {
  allow_loss: Bool,  // go ahead even if some files can't be recovered without the missing drives
}

pub Options is cli.Cli

// `wrong_blocks` has a count for each drive, and `lost` has the files that can't be recovered.
// `faulty` has the drives to blame, if the scan didn't repair them.
pub data Findings { wrong_blocks: List<Int>, lost: Set<Size> = Set(), faulty: Set<Size> = Set() }

// What a repair does about a drive that gives a read error.
pub type OnError = stop | leave_faulty

// Checks the seals and the parity of each row that has any of these extents. `layout` is the
// pool's, or has a drive that is being added too.
pub fn scan(
  pool: Pool,
  layout: Layout,
  extents: [Extent],
  repairs: Bool,
  on_error: OnError = :stop,
) -> Findings {
  claim if not repairs { windows.write_back never called }

  usage = Usage.of(pool.catalog.files, pool.devices.size)
  var findings = Findings { wrong_blocks: List.filled(pool.devices.size, 0) }
  var stripe = Stripe.new()
  windows.for_each(layout, extents, window => {
    windows.describe(edit stripe, window, usage)
    damage = windows.load(edit stripe, window, pool.devices)
    findings.lost.add_all(damage.lost)
    stripe.balance()
    for column, drive in window.members {
      findings.wrong_blocks[drive] += stripe.columns[column].is_changed.count(changed => changed)
    }

    if not repairs {
      findings.faulty.add_all(faults.find(pool, window, stripe, damage))
      return
    }

    if on_error is :stop { pool.health.stop_at_read_error(damage.unreadable) }
    for drive, _ in damage.unreadable {
      if not findings.faulty.has(drive) { pool.mark_faulty(drive) }
      findings.faulty.add(drive)
    }

    windows.skip_bad_sectors(edit stripe, window, damage.unreadable)
    windows.write_back(stripe, window, pool.devices)
  })

  // A journal may be all that stands in for parity that can't be read.
  if repairs and findings.faulty.is_empty() { writing.finish(pool) }
  findings
}

fn scan_all(pool: Pool, repairs: Bool, on_error: OnError = :stop) -> Findings {
  extents = pool.catalog.files.flat_map(file => file.extents)
  scan(pool, pool.catalog.layout, extents, repairs, on_error)
}

fn print_findings(pool: Pool, findings: Findings, verb: Str) {
  states = pool.health.states()
  for index, count in findings.wrong_blocks {
    label = pool.devices[index].drive.label()
    if states[index].needs_rebuild() { say("{label} is {states[index].name}.") }
    if count > 0 { say("{label}: {count.with_noun("block", "blocks")} {verb}.") }
  }

  var whole = List<catalog.File>()
  for index, file in pool.catalog.files {
    if findings.lost.has(index) { say("Lost: {file.name}") } else { whole.push(file) }
  }

  say("{files_text(whole)} can be restored, and {findings.lost.size} can't.")
}

// Returns whether nothing is wrong.
pub fn check(pool: Pool) -> Bool {
  // It changes no block, record or journal, so stopping it can't cost a file.
  claim never uses files except [files.read, Device.save_mark, windows.write_back, writing.finish]
  claim windows.write_back never called and writing.finish never called

  findings = scan_all(pool, repairs: false)
  for drive in findings.faulty { pool.mark_faulty(drive) }
  print_findings(pool, findings, "to rebuild")
  not pool.health.needs_rebuild()
    and findings.faulty.is_empty()
    and findings.wrong_blocks.sum() == 0
    and findings.lost.is_empty()
}

// Makes every drive ready, but for those that give errors, or are known to have: `unreadable`. Files
// that can't be recovered stay in the catalog, marked as damaged, in case a lost drive turns up.
pub fn mend(edit pool: Pool, on_error: OnError, unreadable: [Size] = []) -> Findings {
  pool.prepare_rebuild()
  var findings = scan_all(pool, repairs: true, on_error: on_error)
  findings.faulty.extend(unreadable)

  // A file on a drive that stays faulty isn't given up here, so that drive's replace will ask
  // first.
  var next = pool.catalog
  for index, edit file in next.files {
    is_in_doubt = file.extents.any(extent => findings.faulty.has(extent.drive))
    file.is_damaged = findings.lost.has(index) and (file.is_damaged or not is_in_doubt)
  }

  pool.commit(next)
  pool.clear_marks(kept: findings.faulty)
  findings
}

// Returns the files that these drives alone would cost, leaving out those that are listed as
// damaged.
fn lost_without(pool: Pool, missing: [Size]) -> List<Size> {
  claim never uses files except [files.read]

  usage = Usage.of(pool.catalog.files, pool.devices.size)
  var exposed = List<Extent>()
  for group in pool.catalog.layout.groups() {
    gone = group.members.filter(drive => missing.has(drive))
    if group.has_parity() and gone.size == 1 { continue }
    for drive in gone {
      exposed.append(usage.pieces_in(band(group, drive)).map(piece => piece.extent))
    }
  }

  // These rows have to be read, since a free block that's missing does no harm if it was blank.
  var lost = Set<Size>(), stripe = Stripe.new()
  windows.for_each(pool.catalog.layout, exposed, window => {
    windows.describe(edit stripe, window, usage)
    _ = windows.load(edit stripe, window, pool.devices)
    for index, column in stripe.columns {
      if not missing.has(window.members[index]) { continue }
      for row, owner in column.owners {
        if owner is some(known) and column.is_bad(row) { lost.add(known.file) }
      }
    }
  })

  lost.keys().filter(index => not pool.catalog.files[index].is_damaged).sorted()
}

// Returns whether every file is whole.
pub fn run(edit pool: Pool, allow_loss: Bool) -> Bool {
  // Without the user's leave, nothing changes if the missing drives would cost a file.
  claim never uses files except [files.read, mend]
  claim before mend(_, _, _) {
    allow_loss or (last lost_without returned lost and lost.is_empty())
  }

  missing = pool.health.missing_drives()
  lost: List<Size> = if allow_loss { [] } else { lost_without(pool, missing) }
  if not lost.is_empty() {
    for index in lost { say("Lost: {pool.catalog.files[index].name}") }
    count = lost.size.with_noun("file", "files")
    labels = missing.map(drive => pool.devices[drive].drive.label()).join(", ")
    advice = "put the missing drives back, or run rebuild --allow-loss"
    warn("{count} can't be recovered without {labels}: {advice}")
    return false
  }

  findings = mend(edit pool, on_error: :stop)
  print_findings(pool, findings, "rebuilt")
  findings.lost.is_empty()
}
