// The `put` command, which stores all of its files or none of them.
import cli
import io
import system
import ./block
import ./catalog { Catalog, File }
import ./messages { Refusal, files_text, warn }
import ./pool { Pool, encode_to_fit, random_id }
import ./reading { Likeness, Reader }
import ./report { room_text }
import ./safety
import ./sources { Folder, Source }
import ./space { FreeSpace }
import ./usage
import ./writing

// What `get` can restore, in bytes. A path holds 4,095, and the shortest `--to` takes four of them.
const max_part_size = 255
const max_name_size = 4091

pub data Options {
  into: Text?,              // store the files, and what's inside the folders, under FOLDER
  replace: Bool,            // replace stored files that have changed
  allow_unprotected: Bool,  // put what doesn't fit in space that has no parity
}

pub Options is cli.Cli { into as "--into FOLDER" }

// FOLDER is typed and not found on a disk, so it can make a name that no disk would take back.
fn check_length(name: Str) {
  raw = system.raw_name_bytes(name)
  if raw.size > max_name_size or raw.split('/').any(part => part.size > max_part_size) {
    fail Refusal("this name would be too long to restore: {name}")
  }
}

fn check_room(needed: Int, free: FreeSpace, options: Options) {
  usable = free.protected.blocks
    + if options.allow_unprotected { free.unprotected.blocks } else { 0 }
  if needed <= usable { return }

  kind = if options.allow_unprotected { "space" } else { "protected space" }
  fail Refusal("the files need {room_text(needed)}, but {room_text(usable)} of {kind} is free")
}

// Gives each file its extents, in protected space if it fits there.
fn place(edit files: [File], take free: FreeSpace) {
  claim every at, file in files { file.name == (old files)[at].name }

  var left_over = List<Size>()
  for index, edit file in files {
    if file.blocks() <= free.protected.blocks {
      file.extents = free.protected.allocate(file.blocks())
    } else {
      left_over.push(index)
    }
  }

  // Protected blocks do these no good, so they get them only when there's nothing else.
  for index in left_over {
    edit file = files[index]
    bare = min(file.blocks(), free.unprotected.blocks)
    file.extents = free.unprotected.allocate(bare) + free.protected.allocate(file.blocks() - bare)
  }
}

fn store(edit pool: Pool, incoming: [Source], options: Options) -> List<File> {
  // Only files with these names come or go.
  claim every file in pool.catalog.files {
    (old pool.catalog.files).has(file) or any source in incoming { source.name == file.name }
  }

  claim every file in old pool.catalog.files {
    pool.catalog.files.has(file) or any source in incoming { source.name == file.name }
  }

  var files = incoming.map(source => {
    File { name: source.name, size: source.stat.size, stamp: random_id(), extents: [] }
  })

  free = FreeSpace.of(pool.catalog)
  check_room(files.sum(file => file.blocks()), free, options)
  place(edit files, free)

  // An empty file takes no room, so only this refuses it.
  if not options.allow_unprotected
      and not report.safety_of(files, pool).all(found => found is :protected) {
    fail Refusal("the files need protected space, but the pool's drives are all at one location")
  }

  next = pool.catalog.with_files(files)
  if next.file_that_is_a_folder() is some(name) {
    fail Refusal("{name} would be both a file and a folder")
  }

  _ = encode_to_fit(next)  // It's better to hear of this before the copying than after it.

  pool.start_epoch()
  writing.write_pieces(pool, usage.pieces_of(files), (piece, edit payload) => {
    incoming[piece.file].read(piece.first_block * block.payload_size, edit payload)
  })

  pool.commit(next)
  files
}

fn check_may_replace(reason: Str, options: Options) {
  if not options.replace { fail Refusal("{reason}: to replace it, pass --replace") }
}

// Returns the files that the pool doesn't already have, byte for byte.
fn new_or_changed(pool: Pool, found: [Source], options: Options) -> List<Source> {
  claim if succeeds {
    every source in result {
      any given in found { given.name == source.name }
    }
  }

  // Any other was compared with the pool's copy, which was the same and had no bad block.
  claim if succeeds {
    every given in found {
      (any source in result { source.name == given.name })
        or any Reader.compare(_, _, index, _) returned :same {
          pool.catalog.find(given.name) == index
        }
    }
  }

  var reader = Reader(pool), incoming = List<Source>()
  for source in found {
    if pool.catalog.find(source.name) is some(index) {
      likeness: Likeness = if pool.catalog.files[index].is_damaged {
        :unrecoverable
      } else {
        reader.compare(pool, index, io.open(source.path))
      }

      name = source.name
      match likeness {
        :same => continue
        :rotten => fail Refusal("the pool's copy of {name} has a bad block: rebuild the pool first")
        :different => check_may_replace("the pool has a different {name}", options)
        :unrecoverable => check_may_replace("the pool's copy of {name} can't be recovered", options)
      }
    }

    incoming.push(source)
  }

  incoming
}

// Returns whether nothing was skipped, and nothing is unprotected without the user's leave.
pub fn run(edit pool: Pool, tops: [Path], into: Folder?, options: Options) -> Bool {
  // Unless the user allows otherwise, all is well only if every file that was found is protected.
  claim if succeeds and result and not options.allow_unprotected {
    last sources.find returned given and every source in given.files {
      any file in pool.catalog.files {
        file.name == source.name
          and safety.is_protected(pool.catalog.layout, file, pool.health.ready_drives())
      }
    }
  }

  // Every file that's new or has changed is under FOLDER.
  claim if into is some(folder) {
    every file in pool.catalog.files {
      (old pool.catalog.files).has(file) or sources.is_under(file.name, folder)
    }
  }

  // No other wedding's photo is lost or replaced.
  claim if into is some(folder) {
    every file in old pool.catalog.files {
      pool.catalog.files.has(file) or sources.is_under(file.name, folder)
    }
  }

  for top in tops { pool.check_apart(top) }
  found = sources.find(tops, into)
  if into is not none {
    for source in found.files { check_length(source.name) }
  }

  incoming = new_or_changed(pool, found.files, options)

  stored = store(edit pool, incoming, options)
  Console.print("Stored {files_text(stored)}.")
  files = found.files.map(source => {
    pool.catalog.files[pool.catalog.find(source.name) else panic("it was stored, or was there")]
  })

  unprotected = report.name_unsafe_files(pool, files)
  unchanged = found.files.size - incoming.size
  if unchanged > 0 {
    Console.print("{unchanged.with_noun("file was", "files were")} there already.")
  }

  if unprotected > 0 and not options.allow_unprotected {
    count = unprotected.with_noun("file isn't", "files aren't")
    warn("{count} protected: run protect, or add another drive")
    return false
  }

  found.skipped == 0
}
