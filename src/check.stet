// The `check` command, which reads every row that's in use, and marks the drives that are to blame.
import ./device { Device }
import ./faults
import ./pool { Pool }
import ./scan { Scan }
import ./stripe { Stripe }
import ./windows

// Returns whether nothing is wrong.
pub fn run(pool: Pool) -> Bool {
  // It changes no block, record or journal, so stopping it can't cost a file.
  claim never uses files except [files.read, Device.save_mark]

  var scan = Scan(pool), stripe = Stripe.new(), to_blame = Set<Size>()
  windows.for_each(pool.catalog.layout, pool.catalog.extents(), window => {
    damage = scan.examine(pool, window, edit stripe)
    to_blame.add_all(faults.find(pool, window, stripe, damage))
  })

  for drive in to_blame { pool.mark_faulty(drive) }
  scan.findings.print(pool, "to rebuild")
  not pool.health.needs_rebuild()
    and to_blame.is_empty()
    and scan.findings.wrong_blocks.sum() == 0
    and scan.findings.lost.is_empty()
}
