// The `replace` command. It fills the new drives while the pool stays as it is, switches to them in
// one commit, and only then mends or moves anything.
import cli
import ./catalog { Catalog }
import ./device { Device }
import ./drive { Drive }
import ./health { Unreadable }
import ./messages { say, warn }
import ./moving
import ./plan { Plan }
import ./pool { Pool, encode_to_fit }
import ./preview { print_plan }
import ./repair
import ./report
import ./takeover
import ./windows

pub data Options {
  plan: Bool,        // only show what would change, and be copied
  allow_loss: Bool,  // go ahead even if some files can't be recovered
}

pub Options is cli.Cli

// Returns a plan whose catalog fits on every drive, both before its moves and after them.
fn plan_to_fit(current: Catalog, place: Str, new: [Drive]) -> Plan {
  plan = Plan.to_replace(current, place, new)
  _ = encode_to_fit(plan.catalog)
  if plan.moves.is_empty() { return plan }

  var moved = copy plan.catalog
  for move in plan.moves { moved.files[move.file].extents = move.extents }
  _ = encode_to_fit(moved)
  plan
}

pub fn show_plan(current: Catalog, place: Str, new: [Drive]) -> Bool {
  claim never uses files

  print_plan(current.layout, plan_to_fit(current, place, new))
  true
}

// Returns the files that the new drives will hold, and those that will depend on parity. Even one
// in other groups has to be read, since rot there would leave it unable to survive a lost location.
fn files_to_read(plan: Plan, first_new: Size) -> Set<Size> {
  bare_row = plan.catalog.layout.groups().last_where(group => group.has_parity())?.end_row else 0
  var chosen = Set.of(plan.moves.map(move => move.file))
  for index, file in plan.catalog.files {
    if file.extents.any(extent => extent.drive >= first_new or extent.first_row < bare_row) {
      chosen.add(index)
    }
  }

  chosen
}

// Returns whether the drives were replaced, no file was lost and no drive is left faulty.
pub fn run(edit pool: Pool, place: Str, new: [Drive], allow_loss: Bool) -> Bool {
  // No record is saved until the new drives are filled, and the pool's own journals and blocks are
  // left alone until the switch.
  claim before Device.save_record(_, _, _, _) { takeover.fill returned _ }
  claim before Device.save_journal(_, _) { Pool.switch_to returned _ }
  claim before Device.remove_journal(_) { Pool.switch_to returned _ }
  claim before windows.write_back(_, _, _) { Pool.switch_to returned _ }

  // Without the user's leave, the old drives are kept if a whole file can't be recovered.
  claim before Pool.switch_to(_, _, _) {
    last takeover.fill returned filled
      and (allow_loss or every index, file in old pool.catalog.files {
        file.is_damaged or not filled.lost.has(index)
      })
  }

  // No file is moved while there's rot to mend, or a write to undo.
  claim before moving.carry_out(_, _) {
    last takeover.fill returned filled
      and (filled.to_mend.is_empty()
        or last repair.mend_pool returned mended and mended.unreadable.is_empty())
  }

  plan = plan_to_fit(pool.catalog, place, new)
  first_new = pool.devices.size
  pool.health.check_up_to_date(leaving: pool.catalog.layout.drives_in(place))
  for at in 0..new.size { pool.check_can_attach(plan.catalog.layout, first_new + at) }
  print_plan(pool.catalog.layout, plan)

  for _ in new { pool.attach(plan.catalog.layout) }
  chosen = files_to_read(plan, first_new).keys()
  extents = chosen.flat_map(index => plan.catalog.files[index].extents)
  found = takeover.fill(pool, plan.catalog.layout, extents)

  lost = found.lost.keys().filter(index => not pool.catalog.files[index].is_damaged).sorted()
  for index in lost { say("Lost: {pool.catalog.files[index].name}") }
  if not lost.is_empty() and not allow_loss {
    count = lost.size.with_noun("file", "files")
    warn("{count} can't be recovered, so {place} was kept: to replace it anyway, pass --allow-loss")
    pool.discard_attached()
    return false
  }

  var next = plan.catalog
  for index in chosen { next.files[index].is_damaged = found.lost.has(index) }
  pool.switch_to(next, found.to_mend.keys())
  Console.print("Replaced {place} with {new.map(drive => drive.label()).join(", ")}.")

  var unreadable = Set<Size>()
  if not found.to_mend.is_empty() {
    unreadable = repair.mend_pool(edit pool, :leave_faulty, found.unreadable.keys()).unreadable
  }

  moves = plan.moves.filter(move => not found.lost.has(move.file))
  if unreadable.is_empty() {
    // A move may read rows that no file is in, and so be the first to meet a bad sector.
    moving.carry_out(edit pool, moves) catch Unreadable(failure) {
      pool.mark_faulty(failure.drive)
      unreadable.add(failure.drive)
    }
  }

  _ = report.name_unsafe_files(pool, pool.catalog.files)
  then = if moves.is_empty() { "" } else { ", and then run protect" }
  for drive in unreadable {
    warn("{pool.devices[drive].drive.label()} can't be read in full: replace it next{then}")
  }

  unreadable.is_empty() and every index, file in pool.catalog.files {
    not file.is_damaged or plan.catalog.files[index].is_damaged
  }
}
