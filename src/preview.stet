// Prints a plan: the groups that adding or replacing drives would leave, and what it would copy.
import ./catalog { Catalog }
import ./layout { Layout }
import ./plan { Origin, Plan }
import ./report { group_cells, print_table, room_text }

fn origin_text(origin: Origin) -> Text {
  match origin {
    :kept(was) => "from group {was + 1}, unchanged"
    :widened(was) => "from group {was + 1}, with a blank data band"
    :given_parity(was) => "from group {was + 1}, now with parity"
    :taken_over(was) => "from group {was + 1}, on a new drive"
    :new => "new"
  }
}

fn space_text(layout: Layout, has_parity: Bool) -> Text {
  groups = layout.groups().filter(group => group.has_parity() == has_parity)
  room_text(groups.sum(group => group.rows() * group.data_drives().size))
}

// How many blocks to copy, by the file, the drive that they come from and the one that they go to.
// A drive's bands have no one file.
type Transfers = Map<(Size?, Size, Size), Int>

fn print_transfers(catalog: Catalog, transfers: Transfers) {
  if transfers.is_empty() {
    Console.print("Nothing has to be copied.")
    return
  }

  drives = catalog.layout.drives
  var rows: List<List<Text>> = [["Copy", "From", "To", "File"]]
  for (file, from, to), blocks in transfers {
    rows.push([
      room_text(blocks),
      drives[from].label(),
      drives[to].label(),
      if file is some(index) { catalog.files[index].name } else { "(bands)" },
    ])
  }

  print_table(rows, [:right])
  Console.print("{room_text(transfers.values().sum())} has to be copied.")
}

pub fn print_plan(current: Layout, plan: Plan) {
  layout = plan.catalog.layout
  groups = layout.groups()
  var rows: List<List<Text>> = [["Group", "Band", "Data", "Parity", "Origin"]]
  for index, group in groups {
    rows.push(group_cells(layout, index, group) + [origin_text(plan.origins[index])])
  }

  print_table(rows, [:left, :right])
  Console.print("")
  Console.print("With parity: {space_text(layout, true)}, was {space_text(current, true)}")
  Console.print("Unprotected: {space_text(layout, false)}, was {space_text(current, false)}")
  Console.print("")

  var transfers: Transfers = Map()
  for (from, to), blocks in plan.bands { transfers[(none, from, to)] = blocks }
  for piece in plan.mirrored {
    to = groups.first_where(group => group.has_row(piece.extent.first_row))?.parity_drive()
      else panic("a mirrored piece has parity")
    transfers.get_or_insert((piece.file, piece.extent.drive, to), 0) += piece.extent.rows
  }

  for step in plan.moves.flat_map(move => move.steps) {
    transfers.get_or_insert(
      (step.from.file, step.from.extent.drive, step.to.drive),
      0,
    ) += step.to.rows
  }

  print_transfers(plan.catalog, transfers)
}
