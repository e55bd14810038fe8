// The `get` command. It works with drives missing, and carries on past a file that it can't
// restore.
import io
import ./catalog { File }
import ./messages { files_text, warn }
import ./pool { Pool }
import ./reading { Reader, Unrecoverable }
import ./selection { select }

// Returns whether `folder`, which is at `to`, now has the file. It never replaces one that's there.
fn restore(pool: Pool, edit reader: Reader, index: Size, to: Path, folder: io.Folder) -> Bool {
  name = pool.catalog.files[index].name
  path = to.inside(name) else fail folder.error(name, :invalid)
  if pool.holds(path) {
    warn("{name} wasn't restored: it would be inside the pool's own folder")
    return false
  }

  if folder.stat(name) is some(stat) {
    is_same =
      stat.kind is :file and reader.compare(pool, index, folder.open(name)) is :same | :rotten
    if not is_same { warn("{name} wasn't restored: something else has its name") }
    return is_same
  }

  if name.cut_last('/') is (parent, some(_)) { folder.make_folders(parent, durable: false) }
  folder.save_with(name, add => {
    _ = reader.each_chunk(pool, index, add)
  }) catch Unrecoverable(_) {
    warn("{name} can't be recovered")
    return false
  }

  true
}

// With no names, it restores everything. Returns whether it restored all that was asked for.
pub fn run(pool: Pool, names: [Text], to: Path) -> Bool {
  files = pool.catalog.files
  wanted = if names.is_empty() {
    List.filled_by(files.size, index => Size(index))
  } else {
    select(pool.catalog, names).keys()
  }

  pool.check_outside(to)
  folder = io.Folder.open_or_create(to)
  var reader = Reader(pool), restored = List<File>()
  for index in wanted {
    is_restored = restore(pool, edit reader, index, to, folder) catch failure {
      warn("{files[index].name} wasn't restored: {failure.unquoted()}")
      false
    }

    if is_restored { restored.push(files[index]) }
  }

  for drive in pool.health.ready_drives() {
    if reader.suspects.has(drive) {
      warn("{pool.devices[drive].drive.label()} has a bad block: run check")
    }
  }

  folder.sync_tree()
  Console.print("Restored {files_text(restored)}.")
  restored.size == wanted.size
}
