// The `put` command, which stores all of its files or none of them.
import ./block
import ./catalog { Catalog, File }
import ./messages { Refusal, files_text }
import ./pool { Pool, encode_to_fit, random_id }
import ./report { room_text }
import ./sources { Source }
import ./space { FreeSpace }
import ./usage
import ./writing

// Gives each file its extents.
fn place(edit files: [File], take free: FreeSpace) {
  needed = files.sum(file => file.blocks())
  if needed > free.protected.blocks {
    fail Refusal(
      "the files need {room_text(needed)}, but {room_text(free.protected.blocks)} of protected space is free"
    )
  }

  for edit file in files { file.extents = free.protected.allocate(file.blocks()) }
}

fn store(edit pool: Pool, incoming: [Source]) -> List<File> {
  var files = incoming.map(source => {
    File { name: source.name, size: source.stat.size, stamp: random_id(), extents: [] }
  })

  place(edit files, FreeSpace.of(pool.catalog))

  next = pool.catalog.with_files(files)
  if next.file_that_is_a_folder() is some(name) {
    fail Refusal("{name} would be both a file and a folder")
  }

  _ = encode_to_fit(next)  // It's better to hear of this before the copying than after it.

  writing.write_pieces(pool, usage.pieces_of(files), (piece, edit payload) => {
    incoming[piece.file].read(piece.first_block * block.payload_size, edit payload)
  })

  pool.commit(next)
  files
}

// Returns whether nothing was skipped.
pub fn run(edit pool: Pool, tops: [Path]) -> Bool {
  for top in tops { pool.check_apart(top) }
  found = sources.find(tops)
  for source in found.files {
    if pool.catalog.find(source.name) is not none {
      fail Refusal("the pool already has {source.name}")
    }
  }

  Console.print("Stored {files_text(store(edit pool, found.files))}.")
  found.skipped == 0
}
