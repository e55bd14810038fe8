// The `plan` and `add` commands.
import ./catalog { Catalog }
import ./drive { Drive }
import ./moving
import ./plan { Plan, check_is_new }
import ./pool { Pool, encode_to_fit }
import ./preview { print_plan }
import ./repair
import ./report
import ./windows

// Makes the plan and prints it.
pub fn show_plan(current: Catalog, new: Drive) -> Plan {
  claim never uses files

  check_is_new(current.layout, new.label())
  plan = Plan.to_add(current, new)
  _ = encode_to_fit(plan.catalog)
  print_plan(current.layout, plan)
  plan
}

// Returns whether all that it had to copy was whole.
pub fn run(edit pool: Pool, new: Drive) -> Bool {
  // No protected file moves, even if this fails.
  claim pool.catalog.keeps_protected_files_of(old pool.catalog)

  // It writes blocks only to carry out the plan that it has shown.
  claim never uses windows.write_back except [repair.mend_rows, moving.carry_out]
  claim before repair.mend_rows(_, _, extents, _) {
    last show_plan returned shown and extents == shown.mirrored.map(piece => piece.extent)
  }

  claim before moving.carry_out(_, planned) {
    last show_plan returned shown and every move in planned { shown.moves.has(move) }
  }

  plan = show_plan(pool.catalog, new)
  drive = plan.catalog.layout.drives[pool.devices.size]
  pool.start_epoch()
  pool.attach(plan.catalog.layout)

  // The new drive's parity is filled in just as a lost drive's would be.
  var next = plan.catalog
  mirrored = plan.mirrored.map(piece => piece.extent)
  lost = repair.mend_rows(pool, next.layout, mirrored, on_error: :stop).findings.lost
  for index in lost { next.files[index].is_damaged = true }
  pool.commit(next)
  Console.print("Added {drive.label()}.")

  // The moves are a change of their own, since they make old groups' parity depend on the new
  // drive.
  moving.carry_out(edit pool, plan.moves.filter(move => not lost.has(move.file)))
  _ = report.name_unsafe_files(pool, pool.catalog.files)
  lost.is_empty()
}
