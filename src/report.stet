// Describes a pool from its catalog, without reading any blocks. That's all that `status` and
// `list` do, and other commands report in the same terms.
import unicode
import ./block
import ./catalog { File, band }
import ./layout { Group, Layout, top_of }
import ./messages { files_text, say, size_text }
import ./pool { Pool }
import ./safety { Safety }
import ./usage { Usage }

// The room that this many blocks have for files.
pub fn room_text(blocks: Int) -> Text { size_text(blocks * block.payload_size) }

pub fn print_table(rows: [List<Text>], alignments: [unicode.Align]) {
  for line in unicode.format_table(rows, alignments).lines() { Console.print(line) }
}

// Returns the cells that describe a group: its number, band size, data drives and parity drive.
pub fn group_cells(layout: Layout, index: Int, group: Group) -> List<Text> {
  data = group.data_drives().map(drive => layout.drives[drive].label()).join(" ")
  parity = group.parity_drive().map(drive => layout.drives[drive].label()) else "none"
  ["{index + 1}", room_text(group.rows()), data, parity]
}

// In blocks.
data GroupSpace { safety: Safety, used: Int, free: Int }

fn GroupSpace.of(group: Group, usage: Usage, ready: [Size]) -> GroupSpace {
  drives = group.data_drives()
  free = drives.sum(drive => usage.gaps_in(band(group, drive)).sum(gap => gap.rows))
  GroupSpace {
    safety: safety.of_group(group, ready),
    used: drives.size * group.rows() - free,
    free,
  }
}

// How many blocks below `top` can hold files and are as safe as `wanted`. A row with several drives
// gives one of them to parity.
spec fn room_below(top: Int, wanted: Safety, layout: Layout, ready: [Size]) -> Int {
  range_list(0, top).sum(row => room_in(row, wanted, layout, ready))
}

spec fn room_in(row: Int, wanted: Safety, layout: Layout, ready: [Size]) -> Int {
  width = layout.drives_at(row).size
  if safety.of_row(layout, row, ready) != wanted {
    0
  } else if width > 1 {
    width - 1
  } else {
    width
  }
}

spec fn room_of(spaces: [GroupSpace], wanted: Safety) -> Int {
  spaces.sum(space => if space.safety == wanted { space.used + space.free } else { 0 })
}

// Returns the space in each group.
fn spaces_of(layout: Layout, usage: Usage, ready: [Size]) -> List<GroupSpace> {
  // Each block is counted once, and as just as safe as its row.
  claim every wanted: Safety {
    room_of(result, wanted) == room_below(layout.height(), wanted, layout, ready)
  }

  groups = layout.groups()
  var spaces = List<GroupSpace>()
  for at, group in groups {
    invariant every wanted: Safety {
      room_of(spaces, wanted) == room_below(top_of(groups[..at]), wanted, layout, ready)
    }

    space = GroupSpace.of(group, usage, ready)
    prove every wanted: Safety {
      room_below(group.end_row, wanted, layout, ready)
        == room_below(group.first_row, wanted, layout, ready) + room_of([space], wanted)
    } by {
      group_adds_room(group, wanted, layout, ready)
    }

    spaces.push(space)
  }

  spaces
}

proof fn group_adds_room(group: Group, wanted: Safety, layout: Layout, ready: [Size]) {
  require layout.is_group(group)
  claim room_below(group.end_row, wanted, layout, ready)
      - room_below(group.first_row, wanted, layout, ready)
    == if safety.of_group(group, ready) == wanted {
      max(group.members.size - 1, 1) * (group.end_row - group.first_row)
    } else {
      0
    }

  each_row = if safety.of_group(group, ready) == wanted {
    max(group.members.size - 1, 1)
  } else {
    0
  }

  // Every row of a group has the same drives, so each adds as much.
  prove every row in group.first_row..group.end_row {
    room_in(row, wanted, layout, ready) == each_row
  }

  prove every top in group.first_row..group.end_row + 1 {
    room_below(top, wanted, layout, ready)
      == room_below(group.first_row, wanted, layout, ready) + each_row * (top - group.first_row)
  }
}

fn print_drives(pool: Pool) {
  var rows: List<List<Text>> = [["Drive", "Capacity", "State"]]
  states = pool.health.states()
  for index, drive in pool.catalog.layout.drives {
    if states[index] is :retired { continue }
    rows.push([drive.label(), size_text(drive.capacity), states[index].name])
  }

  print_table(rows, [:left, :right])
}

fn print_groups(layout: Layout, spaces: [GroupSpace]) {
  var rows: List<List<Text>> = [["Group", "Band", "Data", "Parity", "Used", "Free", "State"]]
  for index, group in layout.groups() {
    space = spaces[index]
    amounts: List<Text> = [room_text(space.used), room_text(space.free), space.safety.text]
    rows.push(group_cells(layout, index, group) + amounts)
  }

  print_table(rows, [:left, :right, :left, :left, :right, :right])
}

// Returns the blocks that are used, and those that are free.
fn total_of(spaces: [GroupSpace], wanted: Safety) -> (Int, Int) {
  claim result.0 + result.1 == room_of(spaces, wanted)

  chosen = spaces.filter(space => space.safety == wanted)
  (chosen.sum(space => space.used), chosen.sum(space => space.free))
}

fn total_text(spaces: [GroupSpace], wanted: Safety) -> Text {
  (used, free) = total_of(spaces, wanted)
  "{room_text(used + free)} ({room_text(used)} used, {room_text(free)} free)"
}

// Returns whether every drive is ready, and no file is known to be damaged.
pub fn status(pool: Pool) -> Bool {
  layout = pool.catalog.layout
  usage = Usage.of(pool.catalog.files, layout.drives.size)
  ready = pool.health.ready_drives()
  spaces = spaces_of(layout, usage, ready)

  print_drives(pool)
  Console.print("")
  print_groups(layout, spaces)
  Console.print("")
  Console.print("Protected:   {total_text(spaces, :protected)}")
  Console.print("Unprotected: {total_text(spaces, :unprotected)}")

  is_ready = not pool.health.needs_rebuild()
  if not is_ready {
    Console.print("At risk:     {total_text(spaces, :at_risk)}, until the pool is rebuilt")
  }

  damaged = pool.catalog.files.filter(file => file.is_damaged)
  if not damaged.is_empty() { Console.print("Damaged:     {files_text(damaged)}") }
  is_ready and damaged.is_empty()
}

pub fn safety_of(files: [File], pool: Pool) -> List<Safety> {
  claim result.size == files.size and every at, file in files {
    (result[at] is :protected)
      == safety.is_protected(pool.catalog.layout, file, pool.health.ready_drives())
  }

  groups = pool.catalog.layout.groups()
  ready = pool.health.ready_drives()
  files.map(file => safety.of_file(file, groups, ready))
}

pub fn list(pool: Pool) -> Bool {
  var rows = List<List<Text>>()
  for at, found in safety_of(pool.catalog.files, pool) {
    file = pool.catalog.files[at]
    rows.push([found.text, size_text(file.size), file.name])
  }

  print_table(rows, [:left, :right])
  true
}

// Prints a line for each of these files that isn't protected, and returns how many there are.
pub fn name_unsafe_files(pool: Pool, files: [File]) -> Int {
  claim result >= 0
    and (result == 0) == every file in files {
      safety.is_protected(pool.catalog.layout, file, pool.health.ready_drives())
    }

  var count = 0
  for at, found in safety_of(files, pool) {
    if found is :protected { continue }
    say("{files[at].name} is {found.text}.")
    count += 1
  }

  count
}
