// The `remove` command. It changes only the catalog, since parity covers free blocks too.
import ./catalog { Catalog, File }
import ./messages { files_text }
import ./pool { Pool }
import ./selection { select }

pub fn run(edit pool: Pool, names: [Text]) -> Bool {
  chosen = select(pool.catalog, names)
  var kept = List<File>(), removed = List<File>()
  for index, file in pool.catalog.files {
    if chosen.has(index) { removed.push(file) } else { kept.push(file) }
  }

  pool.commit(Catalog { ..pool.catalog, files: kept })
  Console.print("Removed {files_text(removed)}.")
  true
}
