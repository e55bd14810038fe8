// Values that several modules' tests share.
import ../block
import ../catalog { Catalog, Extent, File }
import ../layout { Layout }

// Drives 0, 1 and 2, with 63, 38 and 14 rows. Drive 1 is all parity, and rows 38 and up have none.
pub fn three_drives(take files: List<File>) -> Catalog {
  var layout = Layout.new()
  layout.add("home", "a", 300_000)
  layout.add("studio", "b", 200_000)
  layout.add("aunt", "c", 100_000)
  Catalog { layout, files }
}

pub fn extent(drive: Size, first_row: Size, rows: Size) -> Extent {
  Extent { drive, first_row, rows }
}

pub fn file_at(name: Str, take extents: List<Extent>) -> File {
  File { name, size: extents.sum(each => each.rows) * block.payload_size, stamp: 100, extents }
}
