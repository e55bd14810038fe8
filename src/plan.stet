// Works out what adding or replacing drives would change, without touching any drive.
import ./catalog { Catalog, Extent, band }
import ./drive { Drive }
import ./layout { Group, Layout, Span, new_drive_bares_no_row }
import ./messages { Refusal }
import ./moves { Move }
import ./usage { Piece, Usage }
import ./windows

// Where a group of the new layout comes from. A number is the index of a group in the old one.
pub type Origin = kept(Size) | widened(Size) | given_parity(Size) | taken_over(Size) | new

// How many blocks, of files and their parity, pass from each old drive to each new one.
pub type Bands = Map<(Size, Size), Int>

pub data Plan {
  catalog: Catalog,       // with the new drives, and every file in the rows that it was in
  origins: List<Origin>,  // one for each group
  bands: Bands = Map(),
  mirrored: List<Piece>,  // to copy to a new drive, since the parity of one band is a copy of it
  moves: List<Move>,      // for the files that are still unprotected after that
}

fn origin_of(group: Group, old_groups: [Group]) -> Origin {
  index = old_groups.find_where(was => group.first_row < was.end_row) else return :new
  was = old_groups[index]
  if group.members == was.members { return :kept(index) }
  if group.members.size == was.members.size { return :taken_over(index) }
  if was.has_parity() { :widened(index) } else { :given_parity(index) }
}

fn mirrored_pieces(groups: [Group], origins: [Origin], usage: Usage) -> List<Piece> {
  var mirrored = List<Piece>()
  for index, group in groups {
    if origins[index] is :given_parity(_) {
      mirrored.append(usage.pieces_in(band(group, group.members[0])))
    }
  }

  mirrored
}

pub fn check_is_new(layout: Layout, label: Str) {
  index = layout.find(label) else return
  if layout.is_retired(index) {
    fail Refusal("{label} has been replaced, and its name can't be used again")
  }

  fail Refusal("the pool already has {label}")
}

pub fn Plan.to_add(current: Catalog, new: Drive) -> Plan {
  claim result.catalog.layout.adds_one_to(current.layout) and result.catalog.files == current.files
  claim every move in result.moves {
    move.file < current.files.size and current.files[move.file].has_bare_block(current.layout)
  }

  var catalog = current
  catalog.layout.add(new.location, new.name, new.capacity)
  proof new_drive_bares_no_row(current.layout, catalog.layout)

  usage = Usage.of(current.files, current.layout.drives.size)
  old_groups = current.layout.groups()
  groups = catalog.layout.groups()
  origins = groups.map(group => origin_of(group, old_groups))
  mirrored = mirrored_pieces(groups, origins, usage)
  Plan { moves: moves.to_protect(catalog), catalog, origins, mirrored }
}

// Returns the drives that `place` stands for, or fails if the new ones may not replace them.
fn drives_to_replace(layout: Layout, place: Str, new: [Drive]) -> List<Size> {
  require not new.is_empty()

  if layout.has_left(place) { fail Refusal("{place} has been replaced already") }
  leaving = layout.drives_in(place)
  if leaving.is_empty() {
    fail Refusal("the pool has no drive or location called {place}")
  }

  (from, to) = (layout.drives[leaving[0]].location, new[0].location)
  for at, drive in new {
    check_is_new(layout, drive.label())
    if drive.location != to { fail Refusal("the new drives have to be at one location") }
    if new[..at].any(earlier => earlier.name == drive.name) {
      fail Refusal("{drive.label()} is named twice")
    }
  }

  if to != from and layout.drives_in(from) != leaving {
    fail Refusal("{from} has other drives, so the new ones have to be there too")
  }

  if to != from and not layout.drives_in(to).is_empty() {
    fail Refusal("the pool already has drives at {to}: choose {from}, or a new location")
  }

  leaving
}

// Returns the parts of these spans that are in the extent's rows.
fn extents_on(spans: [Span], extent: Extent) -> List<Extent> {
  spans.filter_map(span => {
    first_row = max(span.first_row, extent.first_row)
    rows = min(span.end_row(), extent.end_row()) - first_row
    if rows > 0 { Extent { drive: span.drive, first_row, rows } } else { none }
  })
}

// Adds the blocks that change drives in a group that's taken over from `was`.
fn add_band(edit bands: Bands, group: Group, was: Group, usage: Usage) {
  for column, from in was.members {
    to = group.members[column]
    if to == from { continue }

    holders: List<Size> = if was.parity_drive() == from { was.data_drives() } else { [from] }
    pieces = holders.flat_map(drive => usage.pieces_in(band(group, drive)))
    for (start, end) in windows.row_runs(pieces.map(piece => piece.extent)) {
      bands.get_or_insert((from, to), 0) += end - start
    }
  }
}

pub fn Plan.to_replace(current: Catalog, place: Str, new: [Drive]) -> Plan {
  leaving = drives_to_replace(current.layout, place, new)
  var catalog = Catalog { ..current, layout: current.layout.replaced(leaving, new) }
  new_spans = catalog.layout.spans.filter(span => span.drive >= current.layout.drives.size)
  end_row = new_spans[new_spans.size - 1].end_row()
  spare_rows = new.sum(drive => drive.rows()) - leaving.sum(drive => current.layout.rows_on(drive))

  // With less room, the rows above the new drives are regrouped, so their parity is no use.
  for edit file in catalog.files {
    if spare_rows < 0 and file.extents.any(extent => extent.end_row() > end_row) {
      fail Refusal("the new drives have less room than {place}, and {file.name} reaches above them")
    }

    file.extents = file.extents.flat_map(extent => {
      if leaving.has(extent.drive) { extents_on(new_spans, extent) } else { [extent] }
    })
  }

  usage = Usage.of(current.files, current.layout.drives.size)
  old_groups = current.layout.groups()
  groups = catalog.layout.groups()
  var origins = List<Origin>(), bands: Bands = Map()
  for group in groups {
    is_regrouped = spare_rows < 0 and group.first_row >= end_row
    origin = if is_regrouped { Origin.new } else { origin_of(group, old_groups) }
    origins.push(origin)
    if origin is :taken_over(was) { add_band(edit bands, group, old_groups[was], usage) }
  }

  mirrored = mirrored_pieces(groups, origins, usage)
  planned: List<Move> = if spare_rows > 0 { moves.to_protect(catalog) } else { [] }
  Plan { catalog, origins, bands, mirrored, moves: planned }
}
