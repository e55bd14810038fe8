// The `replace` command. It fills the new drives while the pool stays as it is, switches to them in
// one commit, and only then mends or moves anything.
import cli
import ./catalog { Catalog }
import ./device { Device }
import ./drive { Drive }
import ./health { Unreadable }
import ./losses
import ./messages { warn }
import ./moves { Move }
import ./moving
import ./plan { Plan }
import ./pool { Pool, encode_to_fit }
import ./preview { print_plan }
import ./repair
import ./report
import ./takeover
import ./windows

pub data Options {
  plan: Bool,        // only show what would change, and be copied
  allow_loss: Bool,  // go ahead even if some files can't be recovered
}

pub Options is cli.Cli

// Returns a plan whose catalog fits on every drive, both before its moves and after them.
fn plan_to_fit(current: Catalog, place: Str, new: [Drive]) -> Plan {
  plan = Plan.to_replace(current, place, new)
  _ = encode_to_fit(plan.catalog)
  if plan.moves.is_empty() { return plan }

  var moved = copy plan.catalog
  for move in plan.moves { moved.files[move.file].extents = move.extents }
  _ = encode_to_fit(moved)
  plan
}

pub fn show_plan(current: Catalog, place: Str, new: [Drive]) -> Bool {
  claim never uses files

  print_plan(current.layout, plan_to_fit(current, place, new))
  true
}

// Returns whether the drives were replaced, no file was lost and no drive is left faulty.
pub fn run(edit pool: Pool, place: Str, new: [Drive], allow_loss: Bool) -> Bool {
  // No record is saved until the new drives are filled, and the pool's own journals and blocks are
  // left alone until the switch.
  claim before Device.save_record(_, _, _, _) { takeover.fill returned _ }
  claim before Device.save_journal(_, _) { Pool.switch_to returned _ }
  claim before Device.remove_journal(_) { Pool.switch_to returned _ }
  claim before windows.write_back(_, _, _) { Pool.switch_to returned _ }

  // Without the user's leave, the old drives are kept if a whole file can't be recovered.
  claim before Pool.switch_to(_, _, _) {
    last takeover.fill returned filled
      and (allow_loss or every index, file in old pool.catalog.files {
        file.is_damaged or not filled.lost.has(index)
      })
  }

  // No file is moved while there's rot to mend, or a write to undo.
  claim before moving.carry_out(_, _) {
    last takeover.fill returned filled
      and (filled.to_mend.is_empty()
        or last repair.mend_pool returned mended and mended.unreadable.is_empty())
  }

  plan = plan_to_fit(pool.catalog, place, new)
  check_can_start(pool, plan, place)
  print_plan(pool.catalog.layout, plan)

  chosen = files_to_read(plan, first_new: pool.devices.size)
  filled = fill_new_drives(edit pool, plan, chosen)
  lost = losses.newly_lost(pool.catalog, filled.lost)
  ending = ", so {place} was kept: to replace it anyway, pass --allow-loss"
  if not losses.may_give_up(pool.catalog, lost, allow_loss, ending) {
    pool.discard_attached()
    return false
  }

  pool.switch_to(catalog_after(plan, chosen, filled.lost), filled.to_mend.keys())
  Console.print("Replaced {place} with {new.map(drive => drive.label()).join(", ")}.")

  planned = plan.moves.filter(move => not filled.lost.has(move.file))
  unreadable = mend_and_move(edit pool, filled, planned)
  advise(pool, unreadable, has_moves: not planned.is_empty())
  unreadable.is_empty() and not has_new_damage(pool.catalog, plan.catalog)
}

fn check_can_start(pool: Pool, plan: Plan, place: Str) {
  pool.health.check_up_to_date(leaving: pool.catalog.layout.drives_in(place))
  next = plan.catalog.layout
  for index in pool.devices.size..next.drives.size { pool.check_can_attach(next, index) }
}

// Returns the files that the new drives will hold, and those that will depend on parity. Even one
// in other groups has to be read, since rot there would leave it unable to survive a lost location.
fn files_to_read(plan: Plan, first_new: Size) -> List<Size> {
  bare_row = plan.catalog.layout.first_bare_row()
  var chosen = Set.of(plan.moves.map(move => move.file))
  for index, file in plan.catalog.files {
    for extent in file.extents {
      has_parity = bare_row is not some(row) or extent.first_row < row
      if has_parity or extent.drive >= first_new { chosen.add(index) }
    }
  }

  chosen.keys()
}

// Attaches the new drives, and fills them in the rows that the chosen files are in.
fn fill_new_drives(edit pool: Pool, plan: Plan, chosen: [Size]) -> takeover.Outcome {
  next = plan.catalog.layout
  for _ in pool.devices.size..next.drives.size { pool.attach(next) }
  takeover.fill(pool, next, chosen.flat_map(index => plan.catalog.files[index].extents))
}

// Returns the plan's catalog, in which each file that was read is damaged just if it was lost.
fn catalog_after(plan: Plan, chosen: [Size], lost: Set<Size>) -> Catalog {
  var next = plan.catalog
  for index in chosen { next.files[index].is_damaged = lost.has(index) }
  next
}

// Returns the drives that stay, and are unreadable. If there are any, no file has been moved.
fn mend_and_move(edit pool: Pool, filled: takeover.Outcome, planned: [Move]) -> List<Size> {
  if not filled.to_mend.is_empty() {
    mended = repair.mend_pool(edit pool, :leave_faulty, filled.unreadable.keys())
    if not mended.unreadable.is_empty() { return mended.unreadable.keys() }
  }

  // A move may read rows that no file is in, and so be the first to meet a bad sector.
  moving.carry_out(edit pool, planned) catch Unreadable(failure) {
    pool.mark_faulty(failure.drive)
    return [failure.drive]
  }

  []
}

// Says what's still left to do.
fn advise(pool: Pool, unreadable: [Size], has_moves: Bool) {
  _ = report.name_unsafe_files(pool, pool.catalog.files)
  then = if has_moves { ", and then run protect" } else { "" }
  for drive in unreadable {
    warn("{pool.devices[drive].drive.label()} can't be read in full: replace it next{then}")
  }
}

fn has_new_damage(now: Catalog, before: Catalog) -> Bool {
  any index, file in now.files { file.is_damaged and not before.files[index].is_damaged }
}
