// The user's files, as `put` finds and reads them.
import io
import ./messages { Refusal, warn }

const chunk_size = 256 << 10

// `name` is what it's called in the pool.
pub data Source { name: Text, path: Path, stat: io.Stat }

// The files are sorted by name. Links, pipes and the like are reported, and counted as skipped.
pub data Found { files: List<Source>, skipped: Int }

// A folder in the pool, such as 2027/ann.
pub type Folder = Text where it.split('/').all(part => part != "" and part != "." and part != "..")

pub spec fn is_under(name: [u8], folder: [u8]) -> Bool {
  folder.size < name.size and name[..folder.size] == folder and name[folder.size] == '/'
}

spec fn are_files_under(found: [Source], into: Folder?) -> Bool {
  if into is some(folder) {
    every source in found { source.stat.kind is :folder or is_under(source.name, folder) }
  }
}

// Returns what a file or a folder from the command line is called in the pool.
fn name_of(top: Path, stat: io.Stat, into: Folder?) -> Text {
  real_path = io.real_path(top)
  own_name = real_path.cut_last('/').1 else panic("a real path starts with a slash")
  folder = into else return own_name
  if stat.kind is :folder { folder } else { "{folder}/{own_name}" }
}

// Two cameras can give different photos one name, and even one size and time.
fn check_same(kept: Source, spare: Source) {
  if not kept.has_same_bytes(spare) {
    fail Refusal(
      "two files would be called {kept.name}, and they differ: {kept.path} and {spare.path}"
    )
  }
}

// Returns all that's at or below these paths, of any kind.
fn walk(tops: [Path], into: Folder?) -> List<Source> {
  claim if succeeds { are_files_under(result, into) }

  var entries = List<Source>()
  for top in tops {
    invariant are_files_under(entries, into)

    stat = io.stat(top) else fail io.error(top, :missing)
    name = name_of(top, stat, into)
    entries.push(Source { name, path: top, stat })
    if stat.kind is not :folder { continue }

    for entry in io.walk(top, _ => true) {
      entries.push(Source { name: "{name}/{entry.name}", path: entry.path, stat: entry.stat })
    }
  }

  entries
}

spec fn has_file(entries: [Source], name: Str) -> Bool {
  any entry in entries { entry.stat.kind is :file and entry.name == name }
}

spec fn has_rising_names(files: [Source]) -> Bool {
  every at in 1..files.size { files[at - 1].name < files[at].name }
}

fn pick_files(take entries: List<Source>, allows_spares: Bool) -> Found {
  proved require every at in 1..entries.size { entries[at - 1].name <= entries[at].name }

  // No file's name is repeated, dropped or made up.
  claim if succeeds { has_rising_names(result.files) }
  claim if succeeds {
    every entry in old entries {
      entry.stat.kind is not :file or has_file(result.files, entry.name)
    }
  }

  claim if succeeds {
    every source in result.files { has_file(old entries, source.name) }
  }

  var files = List<Source>(), skipped = 0
  for at, entry in take entries {
    invariant if files.last() is some(kept) { at > 0 and kept.name <= (old entries)[at - 1].name }
    invariant every source in files {
      source.stat.kind is :file and has_file(old entries, source.name)
    }

    if entry.stat.kind is :file {
      if files.last() is some(kept) and kept.name == entry.name {
        if not allows_spares { fail Refusal("two files would be called {entry.name}") }
        check_same(kept, entry)
      } else {
        files.push(entry)
      }
    } else if entry.stat.kind is not :folder {
      warn("{entry.name} was skipped: it isn't a regular file")
      skipped += 1
    }
  }

  Found { files, skipped }
}

// With `into`, a photo that comes up more than once under one name is found once.
pub fn find(tops: [Path], into: Folder?) -> Found {
  claim if succeeds and into is some(folder) {
    every source in result.files { is_under(source.name, folder) }
  }

  var entries = walk(tops, into)
  entries.sort_by(entry => entry.name[..])
  pick_files(entries, allows_spares: into is not none)
}

// Fills `into` from offset `at`, with zeros past the file's end. Fails if the file has changed
// since it was found, so that a half-written export is never stored.
pub fn Source.read(self, at: Size, edit into: [u8]) {
  file = io.open(@path)
  size = file.read_at(at, edit into)
  into[size..].fill(0)
  if file.stat() != @stat or size != min(into.size, @stat.size - at) { fail file.error(:changed) }
}

fn Source.has_same_bytes(self, other: Source) -> Bool {
  if @stat.size != other.stat.size { return false }

  size = min(chunk_size, @stat.size)
  var ours = List.filled(size, u8(0)), theirs = List.filled(size, u8(0))
  for at in 0..@stat.size by chunk_size {
    @read(at, edit ours)
    other.read(at, edit theirs)
    if ours != theirs { return false }
  }

  true
}
