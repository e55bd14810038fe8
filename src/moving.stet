// Carries out the moves that moves.stet plans, for `protect`, `add` and `replace`.
import ./messages { Refusal }
import ./moves { Move }
import ./pool { Pool, encode_to_fit }
import ./reading { Reader, Unrecoverable }
import ./usage { Piece }
import ./writing

// The moves have to be in the order of their files. The old blocks are in use until the commit.
pub fn carry_out(edit pool: Pool, planned: [Move]) {
  // It writes just where the moves say, and changes nothing about any other file.
  claim before writing.write_pieces(_, pieces, _) {
    every piece in pieces {
      any move in planned {
        any step in move.steps { piece.extent == step.to }
      }
    }
  }

  claim pool.catalog.layout == old pool.catalog.layout
  claim pool.catalog.files.size == old pool.catalog.files.size
  claim every index, file in old pool.catalog.files {
    pool.catalog.files[index].name == file.name
      and (pool.catalog.files[index] == file or any move in planned { move.file == index })
  }

  if planned.is_empty() { return }

  var next = pool.catalog
  for move in planned { next.files[move.file].extents = move.extents }
  _ = encode_to_fit(next)

  targets = planned.flat_map(move => move.steps.map(step => Piece { ..step.from, extent: step.to }))
  var reader = Reader(pool)
  pool.start_epoch()
  writing.write_pieces(pool, targets, (part, edit payload) => {
    move = planned[planned.partition_point(each => each.file < part.file)]
    _ = reader.read_piece(pool, move.source_of(part), edit payload) catch Unrecoverable(_) {
      name = next.files[part.file].name
      fail Refusal("{name} is damaged, so nothing was moved: run rebuild, and then protect")
    }
  })

  pool.commit(next)
}
