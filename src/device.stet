// A simulated drive, which is a folder with these files:
// - `blocks`: its rows, in order. The file grows as it's written, and reads as zeros past its end.
// - `catalog`: a `Snapshot`.
// - `journal`: a `Journal`, while its parity is being changed.
// - `faulty-N`: a *mark*, which says that a bad block was found on the pool's drive N. It's
//   empty, so it takes no room, and saving it touches nothing that a file depends on.
//
// Every write to a drive is in this module, and requires that it fits the room set aside for it.
import bytes { Bytes }
import io
import ./block
import ./drive { Drive }
import ./history { History, Rebuild }
import ./journal { Journal }
import ./layout { Layout, Span }
import ./messages { warn }
import ./record

// What one drive knew of the pool when it last took part in a change. The fields of its `History`
// are spelled out here, because that's how they've always been saved.
pub data Snapshot {
  pool_id: u64,
  generation: Size,
  label: Text,        // which drive this is
  blocks_size: Size,  // how long its `blocks` file was
  is_whole: Bool,     // false if its blocks can't be relied on until it's rebuilt
  catalog: List<u8>,  // left encoded, since only one drive's has to be decoded
  epoch: u64 = 0,
  earlier: List<u64> = [],
  last_rebuild: Rebuild? = none,
}

Snapshot is Bytes { is_saved = true }

pub fn Snapshot.history(self) -> History {
  History { generation: @generation, epoch: @epoch, earlier: @earlier, last_rebuild: @last_rebuild }
}

// More than a framed Snapshot adds to its catalog, its label and its earlier hashes.
const snapshot_overhead = 128
const max_hash_bytes = 9

const mark_prefix = "faulty-"

// `blocks` is none if the drive is missing or retired.
pub type Device {
  pub readonly drive: Drive,
  spans: List<Span>,
  folder: Path,
  blocks: io.File?,
  pub readonly journal: Journal? = none,  // left by an earlier run that was cut short
  pub readonly has_damaged_journal: Bool = false,
}

fn room_beside_catalog(drive: Drive, size: Size) -> Int {
  drive.catalog_room() - (size + drive.label().size + snapshot_overhead)
}

pub fn has_room_for_catalog(drive: Drive, size: Size) -> Bool {
  room_beside_catalog(drive, size) >= 0
}

// How many earlier hashes fit in the room that a catalog of this size leaves.
fn hashes_that_fit(drive: Drive, size: Size) -> Size {
  room_beside_catalog(drive, size) / max_hash_bytes
}

pub fn has_snapshot(folder: Path) -> Bool { io.exists("{folder}/catalog") }
pub fn has_blocks(folder: Path) -> Bool { io.exists("{folder}/blocks") }

// Returns none if it's damaged.
pub fn load_snapshot(folder: Path) -> Snapshot? {
  framed = io.read("{folder}/catalog")
  bytes.try_decode<Snapshot>(try record.unframe(framed))
}

// Returns the indexes of the drives that this one has marks for.
pub fn load_marks(folder: Path) -> List<Size> {
  io.list_names(folder).filter_map(name => {
    Size.of(try (try name.strip_prefix(mark_prefix)).parse_digits(10))
  })
}

// Returns a device that counts as missing until it's opened.
pub fn Device.new(root: Path, layout: Layout, index: Int) -> Device {
  drive = layout.drives[index]
  Device {
    folder: "{root}/{drive.location}/{drive.name}",
    drive,
    spans: layout.spans_of(index),
    blocks: none,
  }
}

pub fn Device.open(edit self, to_write: Bool) {
  path: Path = "{@folder}/blocks"
  if not io.exists(path) { return }
  @blocks = if to_write { io.open_to_write(path, create: false) } else { io.open(path) }
  @load_journal()

  // A run that was cut short may have left a snapshot that a power cut could still take back.
  io.sync(@folder)
}

fn Device.load_journal(edit self) {
  framed = io.read("{@folder}/journal") catch io.Error { reason: :missing, .. } { return }
  if record.unframe(framed) is some(body) { @journal = bytes.try_decode<Journal>(body) }
  @has_damaged_journal = @journal is none
}

pub fn Device.is_missing(self) -> Bool { @blocks is none }
pub fn Device.is_retired(self) -> Bool { @spans.is_empty() }
pub fn Device.is_taken(self) -> Bool { has_snapshot(@folder) }

pub fn Device.make_folder(self) { io.make_folders(@folder) }

// Makes the drive blank.
pub fn Device.format(edit self) {
  io.save("{@folder}/blocks", [])
  @open(to_write: true)
}

// Removes a drive that has never been part of a pool, and so has only its blocks.
pub fn Device.discard(self) {
  io.remove("{@folder}/blocks")
  _ = io.remove_folder_if_empty(@folder)
}

// Copies the blocks to a new drive, which is made at `spare` and then takes this one's place. After
// that, whatever reads back is really on the disk.
pub fn Device.replace_with_copy(edit self, spare: Path) {
  io.copy_file("{@folder}/blocks", spare)
  io.rename(spare, "{@folder}/blocks")
  @open(to_write: true)
}

pub fn Device.blocks_size(self) -> Size {
  if @blocks is some(file) { file.size() } else { 0 }
}

// Returns where a row is in `blocks`. It and the rest of these `size` bytes are in one span.
fn Device.offset_of(self, row: Int, size: Size) -> Int {
  at = @spans.find_where(span => span.has_row(row) and size <= (span.end_row() - row) * block.size)
    else panic("no extent or window crosses the end of a span")
  (@spans[..at].sum(span => span.rows) + (row - @spans[at].first_row)) * block.size
}

// After an error, each block gets a second try. `bad_rows` are those that failed that too, if any.
pub type ReadOutcome = clean | gave_error(bad_rows: List<Int>)

// Reads whole blocks. A missing drive reads as zeros, which fail their seals. So does a bad sector.
pub fn Device.read(self, row: Int, edit into: [u8]) -> ReadOutcome {
  @read_once(row, edit into) catch failure {
    warn(failure.unquoted())
    return :gave_error(@salvage(row, edit into))
  }

  :clean
}

fn Device.read_once(self, row: Int, edit into: [u8]) {
  size = if @blocks is some(file) { file.read_at(@offset_of(row, into.size), edit into) } else { 0 }
  into[size..].fill(0)
}

// Reads again after an error, a block at a time, so that a bad sector costs only its own block.
fn Device.salvage(self, first_row: Int, edit into: [u8]) -> List<Int> {
  var bad_rows = List<Int>()
  for offset in 0..into.size / block.size {
    edit target = into[offset * block.size..][..block.size]
    @read_once(first_row + offset, edit target) catch _ {
      target.fill(0)
      bad_rows.push(first_row + offset)
    }
  }

  bad_rows
}

pub fn Device.write(self, row: Int, contents: [u8]) {
  require 0 <= @offset_of(row, contents.size) <= @drive.rows() * block.size - contents.size

  file = @blocks else panic("a missing drive is formatted before it's written")
  file.write_at(@offset_of(row, contents.size), contents)
}

pub fn Device.sync(self) {
  if @blocks is some(file) { file.sync() }
}

// Returns this drive's record, with as much of the history as it has room for.
pub fn Device.snapshot(
  self,
  pool_id: u64,
  history: History,
  catalog: [u8],
  is_whole: Bool,
) -> Snapshot {
  claim if succeeds { result.is_whole == is_whole }

  History { generation, epoch, earlier, last_rebuild } = history
  Snapshot {
    pool_id,
    generation,
    label: @drive.label(),
    blocks_size: @blocks_size(),
    is_whole,
    catalog,
    epoch,
    earlier: earlier.last_items(hashes_that_fit(@drive, catalog.size)),
    last_rebuild,
  }
}

pub fn Device.save_snapshot(self, snapshot: Snapshot) {
  @save_record("catalog", record.frame(bytes.encode(snapshot)), @drive.catalog_room())
}

pub fn Device.save_journal(self, journal: Journal) {
  @save_record("journal", record.frame(bytes.encode(journal)), @drive.journal_room())
}

pub fn Device.remove_journal(self) { io.remove("{@folder}/journal") }

pub fn Device.save_mark(self, index: Size) { @save_record("{mark_prefix}{index}", [], 0) }

pub fn Device.remove_marks(self, kept: Set<Size>) {
  for index in load_marks(@folder) {
    if not kept.has(index) { io.remove("{@folder}/{mark_prefix}{index}") }
  }
}

fn Device.save_record(self, name: Str, framed: [u8], room: Size) {
  require framed.size <= room

  io.save("{@folder}/{name}", framed)
}
