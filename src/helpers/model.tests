// A plain model of a pool, a block at a time, written from README.md and NOTES.md. It works out for
// itself what fits and what's protected. All that it takes from the program is where each file was
// put, which the rules leave open, and which rows a stopped command had reached.
import printf
import server/scenarios { main_host }
import ../catalog { Catalog }
import ../pool { Pool }
import ./scene { Files, files_in, listed_as, locations, lose, parity, restored, what_if }

const payload = 4088

pub data Place { drive: Size, row: Int }

// A row's blocks are in the order of their `rank`, and the second holds the parity.
pub data Block { row: Int, rank: Int }

// A retired drive has no blocks.
pub data Drive { location: Text, label: Text, capacity: Int, blocks: List<Block> = [] }

// `ruined` are the places whose blocks are gone for good.
pub data File { contents: List<u8>, places: List<Place>, ruined: List<Place> = [] }

pub data Model { drives: List<Drive> = [], files: Map<Text, File> = Map() }

pub fn blocks_for(contents: [u8]) -> Int { (contents.size + payload - 1) / payload }
pub fn room_text(blocks: Int) -> Text { printf.format_size(blocks * payload, :decimal) }

pub fn File.is_damaged(self) -> Bool { not @ruined.is_empty() }

pub fn saved_catalog() -> Catalog {
  main_host().run_function(() => Pool.open("pool", :reading).catalog catch _ {
    panic("the pool can't be opened")
  })
}

// Whether a stopped command has left this row in a journal.
pub fn is_half_written(row: Int) -> Bool {
  main_host()
    .run_function(
      () => {
        Pool.open("pool", :reading).devices.any(each => each.journal?.sum_of(row) is not none)
      } catch _ {
        panic("the pool can't be opened")
      }
    )
}

// Returns where the program keeps each block of each file.
pub fn saved_places() -> Map<Text, List<Place>> {
  Map.of(saved_catalog().files, file => {
    places = file.extents.flat_map(extent => {
      List.filled_by(extent.rows, at => Place { drive: extent.drive, row: extent.first_row + at })
    })

    (file.name, places)
  })
}

// What the drive reads as, among the files of a pool. Blank blocks at its end needn't be stored.
pub fn Drive.blocks_in(self, pool_files: Files) -> List<u8> {
  var blocks = copy pool_files.get("{@label}/blocks") else []
  blocks.grow_to(@blocks.size * 4096, 0)
  blocks
}

pub fn Model.height_of(self, location: Str) -> Int {
  @drives.filter(drive => drive.location == location).sum(drive => drive.blocks.size)
}

// The drive has to be under 500 kB. It then sets aside 40 KiB for records.
pub fn Drive.room(self) -> Int { (@capacity - (40 << 10)) / 4096 }

// What room it has beyond the blocks that it was given goes on top.
pub fn Model.add_drive(edit self, take drive: Drive) {
  top = @height_of(drive.location) + drive.blocks.size
  spare = drive.room() - drive.blocks.size
  for at in 0..spare {
    drive.blocks.push(Block { row: top + at, rank: @drives.size })
  }

  @drives.push(drive)
}

// Returns false, and changes nothing, if the new drives have too little room.
pub fn Model.replace(edit self, leaving: [Size], new: [Drive]) -> Bool {
  var blocks = leaving.flat_map(index => @drives[index].blocks).sorted_by(block => block.row)
  room = new.sum(drive => drive.room())
  if room < blocks.size
      and @files.any((_, file) => file.places.any(place => place.row > blocks[room - 1].row)) {
    return false
  }

  for index in leaving { @drives[index].blocks = [] }
  var heirs = Map<Int, Size>()
  for drive in new {
    rest = blocks.split_off(min(drive.room(), blocks.size))
    for block in blocks { heirs[block.row] = @drives.size }
    @add_drive(Drive { ..drive, blocks })
    blocks = rest
  }

  for edit drive in @drives {
    if drive.location != new[0].location { continue }
    for edit block in drive.blocks {
      row = block.row
      block.row -= blocks.count(dropped => dropped.row < row)
    }
  }

  for name in @files.keys() {
    hand_over(edit @files[name].places, leaving, heirs)
    hand_over(edit @files[name].ruined, leaving, heirs)
  }

  true
}

fn hand_over(edit places: [Place], leaving: [Size], heirs: Map<Int, Size>) {
  for edit place in places {
    if leaving.has(place.drive) { place.drive = heirs[place.row] }
  }
}

// Returns the drives that aren't retired.
pub fn Model.serving(self) -> List<Size> {
  List.filled_by(@drives.size, index => Size(index)).filter(index => @drives[index].blocks.size > 0)
}

// `folder` is a location or a label.
pub fn Model.drives_in(self, folder: Str) -> List<Size> {
  @serving().filter(index => @drives[index].location == folder or @drives[index].label == folder)
}

fn Model.rank_of(self, drive: Size, row: Int) -> Int? {
  @drives[drive].blocks.first_where(block => block.row == row)?.rank
}

pub fn Model.drives_at(self, row: Int) -> List<Size> {
  ranked = @serving().filter_map(drive => @rank_of(drive, row).map(rank => (rank, drive)))
  ranked.sorted().map(((_, drive)) => drive)
}

pub fn Model.has_parity(self, row: Int) -> Bool {
  locations.count(location => @height_of(location) > row) >= 2
}

pub fn Model.bare_blocks(self, file: File) -> Int {
  file.places.count(place => not @has_parity(place.row))
}

// An empty file needs only a catalog at a second location.
pub fn Model.is_protected(self, file: File) -> Bool {
  @has_parity(0) and @bare_blocks(file) == 0 and not file.is_damaged()
}

// Destroys these blocks, of which no two are in one row. Those that have parity come back.
pub fn Model.destroy(edit self, is_hit: fn(Place) -> Bool) {
  for name in @files.keys() {
    bare = @files[name].places.filter(place => is_hit(place) and not @has_parity(place.row))
    @files[name].ruined.append(bare)
  }
}

pub fn Model.has_damage(self) -> Bool { @files.any((_, file) => file.is_damaged()) }

// In blocks.
pub data Space { total: Int, used: Int }

pub fn Space.free(self) -> Int { @total - @used }

fn Space.text(self) -> Text {
  "{room_text(@total)} ({room_text(@used)} used, {room_text(@free())} free)"
}

// Returns the protected space, and the unprotected.
pub fn Model.spaces(self) -> (Space, Space) {
  heights = locations.map(location => @height_of(location)).sorted().reversed()
  bare = @files.values().sum(file => @bare_blocks(file))
  stored = @files.values().sum(file => file.places.size)
  (
    Space { total: heights.sum() - heights[0], used: stored - bare },
    Space { total: heights[0] - heights[1], used: bare },
  )
}

pub fn Model.names_where(self, is_wanted: fn(File) -> Bool) -> List<Text> {
  @files.keys().filter(name => is_wanted(@files[name])).sorted()
}

// Whatever is restored is right. Returns the names.
fn Model.restorable(self) -> List<Text> {
  files = restored()
  expect files.keys().filter(name => @files.get(name)?.contents != files[name]) == []
  files.keys().sorted()
}

pub fn Model.expect_restores_all_it_can(self) {
  expect @restorable() == @names_where(file => not file.is_damaged())
}

// Expects the protected files back without any one location. A command that was stopped may or may
// not have taken effect on those that are `in_doubt`.
pub fn Model.expect_survives_any_loss(self, in_doubt: [Text] = []) {
  owed = @names_where(file => @is_protected(file)).filter(name => not in_doubt.has(name))
  for location in locations {
    what_if(() => {
      lose(location)
      left = restored()
      expect owed.filter(name => left.get(name) != @files[name].contents) == []
    })
  }
}

// Expects the pool, with every drive ready, to be as the model says.
pub fn Model.expect_agrees(self) {
  expect saved_places() == Map.of(@files.keys(), name => (name, @files[name].places))
  expect listed_as("protected") == @names_where(file => @is_protected(file))
  expect listed_as("unprotected")
    == @names_where(file => not @is_protected(file) and not file.is_damaged())
  expect listed_as("damaged") == @names_where(file => file.is_damaged())
  @expect_restores_all_it_can()

  (protected, bare) = @spaces()
  status = parity("status")
  expect status.exit_code == if @has_damage() { 1 } else { 0 }
  expect status.stdout.contains("\nProtected:   {protected.text()}\nUnprotected: {bare.text()}\n")
  @expect_within_capacity()
}

pub fn Model.expect_within_capacity(self) {
  for drive in @drives {
    expect files_in("pool/{drive.label}").values().sum(contents => contents.size) <= drive.capacity
  }
}
