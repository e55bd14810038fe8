// Plans the moves that take unprotected files into protected space that has become free.
import ./catalog { Catalog, Extent, File }
import ./space { FreeList, FreeSpace }
import ./usage { Piece, pieces_of_file }

// `to` is the same size as `from`.
pub data Step { from: Piece, to: Extent }

// `extents` are where the file is after its steps.
pub data Move { file: Size, steps: List<Step>, extents: List<Extent> }

// Moves the parts of a file that are in `bare_row` or above, and leaves the rest where they are.
fn move_file(index: Size, file: File, bare_row: Int, edit free: FreeList) -> Move {
  claim result.file == index
  claim every step in result.steps { step.from.extent.first_row >= bare_row }

  var move = Move { file: index, steps: [], extents: [] }
  for piece in pieces_of_file(index, file) {
    if piece.extent.first_row < bare_row { move.extents.push(piece.cut_to(0, bare_row).extent) }
    if piece.extent.end_row() <= bare_row { continue }

    var row = max(piece.extent.first_row, bare_row)
    for to in free.allocate(piece.extent.end_row() - row) {
      move.steps.push(Step { from: piece.cut_to(row, row + to.rows), to })
      move.extents.push(to)
      row += to.rows
    }
  }

  move
}

// Takes the files in order, and moves each one that would then be wholly protected.
pub fn to_protect(catalog: Catalog) -> List<Move> {
  // Only an unprotected file is moved, and only its blocks that have no parity are copied.
  claim every move in result {
    move.file < catalog.files.size and catalog.files[move.file].has_bare_block(catalog.layout)
  }

  claim every move in result {
    every step in move.steps {
      every row: Int {
        if row >= step.from.extent.first_row { catalog.layout.is_bare(row) }
      }
    }
  }

  bare_row = catalog.layout.first_bare_row() else return []
  var free = FreeSpace.of(catalog).protected, moves = List<Move>()
  for index, file in catalog.files {
    bare = file.extents.sum(extent => max(extent.end_row() - max(extent.first_row, bare_row), 0))
    if 0 < bare <= free.blocks and not file.is_damaged {
      prove any extent in file.extents { extent.rows > 0 and extent.end_row() > bare_row }
      prove every extent in file.extents {
        if extent.end_row() > bare_row { catalog.layout.is_bare(extent.end_row() - 1) }
      }

      moves.push(move_file(index, file, bare_row, edit free))
    }
  }

  moves
}

// Returns where to read a part of one of this move's destinations.
pub fn Move.source_of(self, part: Piece) -> Piece {
  step = @steps[@steps.partition_point(each => each.from.first_block <= part.first_block) - 1]
  row = step.from.extent.first_row + (part.first_block - step.from.first_block)
  step.from.cut_to(row, row + part.extent.rows)
}
