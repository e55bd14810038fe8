// Keeps `rebuild` and `replace` from giving up a file without the user's leave.
import ./catalog { Catalog }
import ./messages { say, warn }

// Returns those of these files that aren't listed as damaged already, in order.
pub fn newly_lost(catalog: Catalog, lost: Set<Size>) -> List<Size> {
  claim every index, file in catalog.files {
    if lost.has(index) and not file.is_damaged { result.size > 0 }
  }

  lost.keys().filter(index => not catalog.files[index].is_damaged).sorted()
}

// Names the files, and returns whether the command may go ahead. If it may not, `ending` finishes
// the sentence that says so.
pub fn may_give_up(catalog: Catalog, lost: [Size], allow_loss: Bool, ending: Str) -> Bool {
  claim result == (allow_loss or lost.is_empty())

  for index in lost { say("Lost: {catalog.files[index].name}") }
  if allow_loss or lost.is_empty() { return true }

  warn("{lost.size.with_noun("file", "files")} can't be recovered{ending}")
  false
}
