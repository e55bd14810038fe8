// Finds the files that a command line names.
import ./catalog { Catalog }
import ./messages { Refusal }

// Returns the indexes of the files that have these names, or are in these folders.
pub fn select(catalog: Catalog, names: [Text]) -> Set<Size> {
  var chosen = Set<Size>()
  for name in names {
    (start, end) = catalog.range_of(name.trim_suffix("/"))
    if start == end { fail Refusal("the pool has nothing called {name}") }
    for index in start..end { chosen.add(index) }
  }

  chosen
}
