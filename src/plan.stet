// Works out what adding a drive would change, without touching any drive.
import ./catalog { Catalog, band }
import ./drive { Capacity, Name }
import ./layout { Group, new_drive_bares_no_row }
import ./moves { Move }
import ./usage { Piece, Usage }

pub data NewDrive { location: Name, name: Name, capacity: Capacity }

// Where a group of the new layout comes from. A number is the index of a group in the old one.
pub type Origin = kept(Size) | widened(Size) | given_parity(Size) | new

pub data Plan {
  catalog: Catalog,       // with the new drive, and every file where it was
  origins: List<Origin>,  // one for each group
  mirrored: List<Piece>,  // to copy to the new drive, since the parity of one band is a copy of it
  moves: List<Move>,      // for the files that are still unprotected after that
}

fn origin_of(group: Group, old_groups: [Group]) -> Origin {
  index = old_groups.find_where(was => group.first_row < was.end_row) else return :new
  was = old_groups[index]
  if group.members == was.members { return :kept(index) }
  if was.has_parity() { :widened(index) } else { :given_parity(index) }
}

pub fn Plan.to_add(current: Catalog, new: NewDrive) -> Plan {
  claim result.catalog.layout.adds_one_to(current.layout) and result.catalog.files == current.files
  claim every move in result.moves {
    move.file < current.files.size and current.files[move.file].has_bare_block(current.layout)
  }

  var catalog = current
  catalog.layout.add(new.location, new.name, new.capacity)
  proof new_drive_bares_no_row(current.layout, catalog.layout)

  usage = Usage.of(current.files, current.layout.drives.size)
  old_groups = current.layout.groups()
  var origins = List<Origin>(), mirrored = List<Piece>()
  for group in catalog.layout.groups() {
    origin = origin_of(group, old_groups)
    origins.push(origin)
    if origin is :given_parity(_) {
      mirrored.append(usage.pieces_in(band(group, group.members[0])))
    }
  }

  Plan { moves: moves.to_protect(catalog), catalog, origins, mirrored }
}
