// The `protect` command, which moves unprotected files into protected space that has become free.
import ./messages { files_text }
import ./moves
import ./moving
import ./pool { Pool }
import ./report

// Returns whether every file is now protected.
pub fn run(edit pool: Pool) -> Bool {
  claim pool.catalog.keeps_protected_files_of(old pool.catalog)

  planned = moves.to_protect(pool.catalog)
  moving.carry_out(edit pool, planned)
  Console.print("Protected {files_text(planned.map(move => pool.catalog.files[move.file]))}.")
  report.name_unsafe_files(pool, pool.catalog.files) == 0
}
