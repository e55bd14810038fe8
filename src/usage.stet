// An index from places on the drives to the files that are there.
import ./block
import ./catalog { Extent, File }
import ./stripe { Owner }

// Part of a file. `file` is its index, and `first_block` counts from the file's start.
pub data Piece { extent: Extent, file: Size, stamp: u64, first_block: Size }

// Each drive's pieces, from the bottom up.
pub type Usage { pieces: List<List<Piece>> }

// Returns the owner of the piece's block at `offset`.
pub fn Piece.owner(self, offset: Size) -> Owner {
  Owner { file: @file, key: block.key(@stamp, @first_block + offset) }
}

// Returns the part of the piece that's in these rows, which have to overlap it.
pub fn Piece.cut_to(self, start: Int, end: Int) -> Piece {
  first_row = max(@extent.first_row, start)
  Piece {
    ..self,
    extent: Extent {
      drive: @extent.drive,
      first_row,
      rows: min(@extent.end_row(), end) - first_row,
    },
    first_block: @first_block + (first_row - @extent.first_row),
  }
}

pub fn pieces_of_file(index: Size, file: File) -> List<Piece> {
  var pieces = List<Piece>(), first_block: Size = 0
  for extent in file.extents {
    pieces.push(Piece { extent, file: index, stamp: file.stamp, first_block })
    first_block += extent.rows
  }

  pieces
}

pub fn pieces_of(files: [File]) -> List<Piece> {
  var pieces = List<Piece>()
  for index, file in files { pieces.append(pieces_of_file(index, file)) }
  pieces
}

pub fn Usage.of(files: [File], drive_count: Size) -> Usage {
  Usage.of_pieces(pieces_of(files), drive_count)
}

pub fn Usage.of_pieces(all: [Piece], drive_count: Size) -> Usage {
  var pieces = List.filled(drive_count, List<Piece>())
  for piece in all { pieces[piece.extent.drive].push(piece) }
  for edit on_drive in pieces { on_drive.sort_by_int(piece => piece.extent.first_row) }

  Usage { pieces }
}

// Returns the pieces that are in `area`, cut to fit it.
pub fn Usage.pieces_in(self, area: Extent) -> List<Piece> {
  pieces = @pieces[area.drive]
  start = pieces.partition_point(piece => piece.extent.end_row() <= area.first_row)
  end = pieces.partition_point(piece => piece.extent.first_row < area.end_row())
  pieces[start..end].map(piece => piece.cut_to(area.first_row, area.end_row()))
}

// Returns the parts of `area` that no file uses.
pub fn Usage.gaps_in(self, area: Extent) -> List<Extent> {
  var gaps = List<Extent>(), row = area.first_row
  for piece in @pieces_in(area) {
    gaps.push(Extent { drive: area.drive, first_row: row, rows: piece.extent.first_row - row })
    row = piece.extent.end_row()
  }

  gaps.push(Extent { drive: area.drive, first_row: row, rows: area.end_row() - row })
  gaps.retain(gap => gap.rows > 0)
  gaps
}
