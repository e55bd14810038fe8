// The pass that writes back what a scan has worked out. With it, `rebuild` and `replace` mend the
// whole pool, and `add` fills in a new drive's parity.
import ./catalog { Extent }
import ./layout { Layout }
import ./pool { Pool }
import ./scan { Findings, Scan }
import ./stripe { Stripe }
import ./windows
import ./writing

// What to do about a drive that gives a read error.
pub type OnError = stop | leave_faulty

// The unreadable drives have been marked as faulty. There are none unless that was allowed.
pub data Repair { findings: Findings, unreadable: Set<Size> }

// Mends each row that has any of these extents. `layout` is the pool's, or has a drive that is
// being added too.
pub fn mend_rows(pool: Pool, layout: Layout, extents: [Extent], on_error: OnError) -> Repair {
  var scan = Scan(pool), stripe = Stripe.new(), unreadable = Set<Size>()
  windows.for_each(layout, extents, window => {
    errors = scan.examine(pool, window, edit stripe).unreadable
    if on_error is :stop { pool.health.stop_at_read_error(errors) }
    for drive, _ in errors {
      if not unreadable.has(drive) { pool.mark_faulty(drive) }
      unreadable.add(drive)
    }

    windows.skip_bad_sectors(edit stripe, window, errors)
    windows.write_back(stripe, window, pool.devices)
  })

  // A journal may be all that stands in for parity that can't be read.
  if unreadable.is_empty() { writing.finish(pool) }
  Repair { findings: scan.findings, unreadable }
}

// Makes every drive ready, but for the unreadable ones, including any that an earlier pass found.
// Files that can't be recovered stay in the catalog, marked as damaged, in case a lost drive turns
// up.
pub fn mend_pool(edit pool: Pool, on_error: OnError, known_unreadable: [Size] = []) -> Repair {
  pool.prepare_rebuild()
  var repair = mend_rows(pool, pool.catalog.layout, pool.catalog.extents(), on_error)
  repair.unreadable.extend(known_unreadable)

  // A file on a drive that stays faulty isn't given up here, so that drive's replace will ask
  // first.
  var next = pool.catalog
  for index, edit file in next.files {
    is_in_doubt = file.extents.any(extent => repair.unreadable.has(extent.drive))
    file.is_damaged = repair.findings.lost.has(index) and (file.is_damaged or not is_in_doubt)
  }

  pool.commit(next)
  pool.clear_marks(kept: repair.unreadable)
  repair
}
