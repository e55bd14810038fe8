// The `plan` and `add` commands.
import ./catalog { Catalog }
import ./drive { Drive }
import ./layout { Layout }
import ./plan { Origin, Plan, check_is_new }
import ./pool { Pool, encode_to_fit }
import ./protect
import ./repair
import ./report { group_cells, print_table, room_text }
import ./windows

fn origin_text(origin: Origin) -> Text {
  match origin {
    :kept(was) => "from group {was + 1}, unchanged"
    :widened(was) => "from group {was + 1}, with a blank data band"
    :given_parity(was) => "from group {was + 1}, now with parity"
    :taken_over(was) => "from group {was + 1}, on a new drive"
    :new => "new"
  }
}

fn space_text(layout: Layout, has_parity: Bool) -> Text {
  groups = layout.groups().filter(group => group.has_parity() == has_parity)
  room_text(groups.sum(group => group.rows() * group.data_drives().size))
}

// How many blocks to copy, by the file, the drive that they come from and the one that they go to.
// A drive's bands have no one file.
type Transfers = Map<(Size?, Size, Size), Int>

fn print_transfers(catalog: Catalog, transfers: Transfers) {
  if transfers.is_empty() {
    Console.print("Nothing has to be copied.")
    return
  }

  drives = catalog.layout.drives
  var rows: List<List<Text>> = [["Copy", "From", "To", "File"]]
  for (file, from, to), blocks in transfers {
    rows.push([
      room_text(blocks),
      drives[from].label(),
      drives[to].label(),
      if file is some(index) { catalog.files[index].name } else { "(bands)" },
    ])
  }

  print_table(rows, [:right])
  Console.print("{room_text(transfers.values().sum())} has to be copied.")
}

pub fn print_plan(current: Layout, plan: Plan) {
  layout = plan.catalog.layout
  groups = layout.groups()
  var rows: List<List<Text>> = [["Group", "Band", "Data", "Parity", "Origin"]]
  for index, group in groups {
    rows.push(group_cells(layout, index, group) + [origin_text(plan.origins[index])])
  }

  print_table(rows, [:left, :right])
  Console.print("")
  Console.print("With parity: {space_text(layout, true)}, was {space_text(current, true)}")
  Console.print("Unprotected: {space_text(layout, false)}, was {space_text(current, false)}")
  Console.print("")

  var transfers: Transfers = Map()
  for (from, to), blocks in plan.bands { transfers[(none, from, to)] = blocks }
  for piece in plan.mirrored {
    to = groups.first_where(group => group.has_row(piece.extent.first_row))?.parity_drive()
      else panic("a mirrored piece has parity")
    transfers.get_or_insert((piece.file, piece.extent.drive, to), 0) += piece.extent.rows
  }

  for step in plan.moves.flat_map(move => move.steps) {
    transfers.get_or_insert(
      (step.from.file, step.from.extent.drive, step.to.drive),
      0,
    ) += step.to.rows
  }

  print_transfers(plan.catalog, transfers)
}

// Makes the plan and prints it.
pub fn show_plan(current: Catalog, new: Drive) -> Plan {
  claim never uses files

  check_is_new(current.layout, new.label())
  plan = Plan.to_add(current, new)
  _ = encode_to_fit(plan.catalog)
  print_plan(current.layout, plan)
  plan
}

// Returns whether all that it had to copy was whole.
pub fn run(edit pool: Pool, new: Drive) -> Bool {
  // No protected file moves, even if this fails.
  claim pool.catalog.keeps_protected_files_of(old pool.catalog)

  // It writes blocks only to carry out the plan that it has shown.
  claim never uses windows.write_back except [repair.mend_rows, protect.carry_out]
  claim before repair.mend_rows(_, _, extents, _) {
    last show_plan returned shown and extents == shown.mirrored.map(piece => piece.extent)
  }

  claim before protect.carry_out(_, planned) {
    last show_plan returned shown and every move in planned { shown.moves.has(move) }
  }

  plan = show_plan(pool.catalog, new)
  drive = plan.catalog.layout.drives[pool.devices.size]
  pool.start_epoch()
  pool.attach(plan.catalog.layout)

  // The new drive's parity is filled in just as a lost drive's would be.
  var next = plan.catalog
  mirrored = plan.mirrored.map(piece => piece.extent)
  lost = repair.mend_rows(pool, next.layout, mirrored, on_error: :stop).findings.lost
  for index in lost { next.files[index].is_damaged = true }
  pool.commit(next)
  Console.print("Added {drive.label()}.")

  // The moves are a change of their own, since they make old groups' parity depend on the new
  // drive.
  protect.carry_out(edit pool, plan.moves.filter(move => not lost.has(move.file)))
  _ = report.name_unsafe_files(pool, pool.catalog.files)
  lost.is_empty()
}
