// A drive, and how its capacity is shared between blocks and the program's own records.
import ./block

// Names are folder names too. They have no capitals, so that "Home" and "home" can't pass for two
// locations.
pub type Name = Text where is_name(it)

pub const min_capacity = 100_000
pub const max_capacity = 1_000_000_000_000_000
pub type Capacity = Int where min_capacity <= it <= max_capacity

// A drive holds one block in each of `rows()` rows. The layout says which those are.
pub data Drive { location: Name, name: Name, capacity: Capacity }

pub fn is_name(text: Str) -> Bool {
  not text.is_empty() and text.bytes.all(c => c is 'a'..='z' | '0'..='9' | '-' | '_')
}

// What the user calls this drive, which is also its folder in the pool.
pub fn Drive.label(self) -> Text { "{@location}/{@name}" }

// `place` is a label or a location.
pub fn Drive.is_in(self, place: Str) -> Bool { @location == place or @label() == place }

// The most bytes that this drive's copy of the catalog may take.
pub fn Drive.catalog_room(self) -> Size { (@capacity / 64).clamp(8 << 10, 1 << 30) }

// The most rows that its journal may hold. The journal's header takes one more block.
pub fn Drive.journal_rows(self) -> Size { (@capacity / 128 / block.size).clamp(2, 1024) }
pub fn Drive.journal_room(self) -> Size { (@journal_rows() + 1) * block.size }

pub fn Drive.rows(self) -> Size {
  // There's room for two of each record, since a new one is written before the old one goes.
  claim result * block.size + 2 * @catalog_room() + 2 * @journal_room() <= @capacity
  claim result > 0

  (@capacity - 2 * (@catalog_room() + @journal_room())) / block.size
}
