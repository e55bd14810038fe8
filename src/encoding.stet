// How a catalog is saved.
//
// While each drive is one span, the catalog has the *plain* form that earlier builds wrote, byte
// for byte. Drives compare catalogs by their hashes, and a full one has no room to grow. Any other
// is saved as its layout, followed by its files.
import bytes { Bytes }
import ./catalog { Catalog, File }
import ./drive { Capacity, Name }
import ./layout { Layout }

data PlainDrive { location: Name, name: Name, capacity: Capacity, first_row: Size }
data PlainLayout { drives: List<PlainDrive> = [] }
data PlainCatalog { layout: PlainLayout, files: List<File> = [] }

// The same, for writing without a copy of the files.
data PlainView { layout: PlainLayout, files: [File] }

PlainCatalog is Bytes { is_saved = true }
PlainView is Bytes

// Returns none if the plain form can't describe the layout.
fn PlainLayout.of(layout: Layout) -> PlainLayout? {
  var plain = PlainLayout {}
  for index, drive in layout.drives {
    span = try layout.spans.get(index)
    if span.drive != index or span.rows != drive.rows() { return none }
    plain.drives.push(PlainDrive {
      location: drive.location,
      name: drive.name,
      capacity: drive.capacity,
      first_row: span.first_row,
    })
  }

  plain
}

pub fn encode(catalog: Catalog) -> List<u8> {
  if PlainLayout.of(catalog.layout) is some(layout) {
    return bytes.encode(PlainView { layout, files: catalog.files })
  }

  var encoded = bytes.encode(catalog.layout)
  bytes.encode_to(catalog.files, edit encoded)
  encoded
}

fn decode_plain(encoded: [u8]) -> Catalog? {
  plain = try bytes.try_decode<PlainCatalog>(encoded)
  var layout = Layout.new()
  for drive in plain.layout.drives { layout.add(drive.location, drive.name, drive.capacity) }

  // Otherwise a stack has a gap or an overlap.
  if PlainLayout.of(layout) == plain.layout { Catalog { layout, files: plain.files } } else { none }
}

pub fn decode(encoded: [u8]) -> Catalog? {
  var at = 0
  layout = bytes.try_decode_at<Layout>(encoded, edit at) else return decode_plain(encoded)
  Catalog { layout, files: try bytes.try_decode<List<File>>(encoded[at..]) }
}

// Returns the layout of a pool that has replaced a drive, without the cost of decoding its files.
pub fn layout_if_replaced(encoded: [u8]) -> Layout? {
  var at = 0
  bytes.try_decode_at<Layout>(encoded, edit at)
}
