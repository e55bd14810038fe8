// The commands that describe a pool from its catalog, without reading any blocks.
import unicode
import ./block
import ./catalog { File, band }
import ./layout { Group, Layout }
import ./messages { files_text, say, size_text }
import ./pool { Pool }
import ./safety { Safety }
import ./usage { Usage }

// The room that this many blocks have for files.
pub fn room_text(blocks: Int) -> Text { size_text(blocks * block.payload_size) }

pub fn print_table(rows: [List<Text>], alignments: [unicode.Align]) {
  for line in unicode.format_table(rows, alignments).lines() { Console.print(line) }
}

// Returns the cells that describe a group: its number, band size, data drives and parity drive.
pub fn group_cells(layout: Layout, index: Int, group: Group) -> List<Text> {
  data = group.data_drives().map(drive => layout.drives[drive].label()).join(" ")
  parity = group.parity_drive().map(drive => layout.drives[drive].label()) else "none"
  ["{index + 1}", room_text(group.rows()), data, parity]
}

// In blocks.
data GroupSpace { safety: Safety, used: Int, free: Int }

fn GroupSpace.of(group: Group, usage: Usage, ready: [Size]) -> GroupSpace {
  drives = group.data_drives()
  free = drives.sum(drive => usage.gaps_in(band(group, drive)).sum(gap => gap.rows))
  GroupSpace {
    safety: safety.of_group(group, ready),
    used: drives.size * group.rows() - free,
    free,
  }
}

fn print_drives(pool: Pool) {
  var rows: List<List<Text>> = [["Drive", "Capacity", "State"]]
  for index, drive in pool.catalog.layout.drives {
    rows.push([drive.label(), size_text(drive.capacity), pool.states[index].name])
  }

  print_table(rows, [:left, :right])
}

fn print_groups(layout: Layout, spaces: [GroupSpace]) {
  var rows: List<List<Text>> = [["Group", "Band", "Data", "Parity", "Used", "Free", "State"]]
  for index, group in layout.groups() {
    space = spaces[index]
    amounts: List<Text> = [room_text(space.used), room_text(space.free), space.safety.text]
    rows.push(group_cells(layout, index, group) + amounts)
  }

  print_table(rows, [:left, :right, :left, :left, :right, :right])
}

fn total_text(spaces: [GroupSpace], wanted: Safety) -> Text {
  chosen = spaces.filter(space => space.safety == wanted)
  used = chosen.sum(space => space.used)
  free = chosen.sum(space => space.free)
  "{room_text(used + free)} ({room_text(used)} used, {room_text(free)} free)"
}

// Returns whether every drive is ready, and no file is known to be damaged.
pub fn status(pool: Pool) -> Bool {
  layout = pool.catalog.layout
  usage = Usage.of(pool.catalog.files, layout.drives.size)
  ready = pool.ready_drives()
  spaces = layout.groups().map(group => GroupSpace.of(group, usage, ready))

  print_drives(pool)
  Console.print("")
  print_groups(layout, spaces)
  Console.print("")
  Console.print("Protected:   {total_text(spaces, :protected)}")
  Console.print("Unprotected: {total_text(spaces, :unprotected)}")

  is_ready = ready.size == layout.drives.size
  if not is_ready {
    Console.print("At risk:     {total_text(spaces, :at_risk)}, until the pool is rebuilt")
  }

  damaged = pool.catalog.files.filter(file => file.is_damaged)
  if not damaged.is_empty() { Console.print("Damaged:     {files_text(damaged)}") }
  is_ready and damaged.is_empty()
}

fn safety_of(files: [File], pool: Pool) -> List<Safety> {
  claim result.size == files.size and every at, file in files {
    (result[at] is :protected)
      == safety.is_protected(pool.catalog.layout, file, pool.ready_drives())
  }

  groups = pool.catalog.layout.groups()
  ready = pool.ready_drives()
  files.map(file => safety.of_file(file, groups, ready))
}

pub fn list(pool: Pool) -> Bool {
  var rows = List<List<Text>>()
  for at, found in safety_of(pool.catalog.files, pool) {
    file = pool.catalog.files[at]
    rows.push([found.text, size_text(file.size), file.name])
  }

  print_table(rows, [:left, :right])
  true
}

// Prints a line for each of these files that isn't protected, and returns how many there are.
pub fn name_unsafe_files(pool: Pool, files: [File]) -> Int {
  var count = 0
  for at, found in safety_of(files, pool) {
    if found is :protected { continue }
    say("{files[at].name} is {found.text}.")
    count += 1
  }

  count
}
