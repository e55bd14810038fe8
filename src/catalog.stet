// The catalog says which drives a pool has, and where each file's blocks are.
import bytes { Bytes }
import ./block
import ./layout { Group, Layout }

// Consecutive blocks on one drive.
pub data Extent { drive: Size, first_row: Size, rows: Size }

pub data File {
  name: Text,
  size: Size,
  stamp: u64,  // a random number, which its seals are made from (see block.stet)
  extents: List<Extent>,
  is_damaged: Bool = false,  // a `rebuild`, a `replace` or an `add` couldn't recover it
}

pub File is Bytes

// The files are sorted by name.
pub data Catalog { layout: Layout, files: List<File> = [] }

// Returns a member's blocks in a group.
pub fn band(group: Group, drive: Size) -> Extent {
  Extent { drive, first_row: group.first_row, rows: group.rows() }
}

pub fn Extent.end_row(self) -> Int { @first_row + @rows }

// Returns how many of these blocks are in the group.
pub fn Extent.rows_in(self, group: Group) -> Int {
  max(min(@end_row(), group.end_row) - max(@first_row, group.first_row), 0)
}

pub fn File.blocks(self) -> Size { block.count_for(@size) }

// Some block of the file is in a row that has no parity.
pub spec fn File.has_bare_block(self, layout: Layout) -> Bool {
  any extent in @extents {
    any row in extent.first_row..extent.first_row + extent.rows { layout.is_bare(row) }
  }
}

// It has the same files, and each one that had parity for all of its blocks is where it was.
pub spec fn Catalog.keeps_protected_files_of(self, before: Catalog) -> Bool {
  @files.size == before.files.size and every index, file in before.files {
    @files[index].name == file.name
      and (@files[index].extents == file.extents or file.has_bare_block(before.layout))
  }
}

pub fn Catalog.extents(self) -> List<Extent> { @files.flat_map(file => file.extents) }

// Returns the index of the first file whose name isn't before this one.
fn Catalog.position(self, name: Str) -> Size { @files.partition_point(file => file.name < name) }

pub fn Catalog.find(self, name: Str) -> Size? {
  at = @position(name)
  if @files.get(at) is some(file) and file.name == name { at } else { none }
}

// Returns the indexes of the files below a folder, as a start and an end.
fn Catalog.range_below(self, folder: Str) -> (Size, Size) {
  (@position("{folder}/"), @position("{folder}0"))  // In ASCII, 0 comes just after the slash.
}

// The same, for a name that may be a file's or a folder's.
pub fn Catalog.range_of(self, name: Str) -> (Size, Size) {
  if @find(name) is some(index) { (index, index + 1) } else { @range_below(name) }
}

// Returns a name that couldn't be restored, because other files need a folder there.
pub fn Catalog.file_that_is_a_folder(self) -> Str? {
  for file in @files {
    (start, end) = @range_below(file.name)
    if start < end { return file.name }
  }

  none
}

// Returns this catalog with these files, in place of any that have their names.
pub fn Catalog.with_files(self, new: [File]) -> Catalog {
  claim every file in result.files { @files.has(file) or new.has(file) }
  claim every file in @files {
    result.files.has(file) or any other in new { other.name == file.name }
  }

  names = Set.of(new.map(file => file.name))
  var files = @files.filter(file => not names.has(file.name)) + new
  files.sort_by(file => file.name[..])
  Catalog { layout: @layout, files }
}

// Whether the blocks are inside one of their drive's spans, and clear of its parity.
fn is_in_data_bands(extent: Extent, layout: Layout, groups: [Group]) -> Bool {
  is_inside = layout.spans.any(span => {
    span.drive == extent.drive
      and span.first_row <= extent.first_row < extent.end_row() <= span.end_row()
  })

  is_inside
    and not groups.any(group => group.parity_drive() == extent.drive and extent.rows_in(group) > 0)
}

// Whether each file has a name of its own, and just the blocks that it needs, all in data bands and
// none shared. This doesn't use the allocator's code, since it's the check on that.
pub fn Catalog.is_sound(self) -> Bool {
  groups = @layout.groups()
  for at, file in @files {
    if at > 0 and @files[at - 1].name >= file.name { return false }
    if not file.extents.all(extent => is_in_data_bands(extent, @layout, groups)) { return false }
    if file.extents.sum(extent => extent.rows) != file.blocks() { return false }
  }

  var used = @files.flat_map(file => file.extents)
  used.sort_by(extent => (extent.drive, extent.first_row))
  every at in 1..used.size {
    used[at - 1].drive != used[at].drive or used[at - 1].end_row() <= used[at].first_row
  }
}
