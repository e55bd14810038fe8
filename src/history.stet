// What a pool has been through. Every drive's record has a copy, and survey.stet compares them.
import xxh

// A rebuild counts as a change, though it may leave the catalog as it was, since it goes on without
// whatever only the missing drives know. Its id is random, so no two rebuilds pass for one.
pub data Rebuild { generation: Size, id: u64 }

pub data History {
  generation: Size = 0,     // how many changes there have been
  epoch: u64 = 0,           // grows whenever blocks are about to be written
  earlier: List<u64> = [],  // the hashes of the generations that led to this one, the latest last
  last_rebuild: Rebuild? = none,
}

// Drives with one version agree on both the catalog and the parity. A later version is greater.
pub fn History.version(self) -> (Size, u64) { (@generation, @epoch) }

// A generation's hash is its catalog's, unless a rebuild began it.
pub fn History.hash(self, catalog: [u8]) -> u64 {
  if @last_rebuild is some(rebuild) and rebuild.generation == @generation { return rebuild.id }
  xxh.xxh64(catalog)
}

// `catalog` is that of the generation that's ending.
pub fn History.start_generation(edit self, catalog: [u8]) {
  @earlier.push(@hash(catalog))
  @generation += 1
}

// Returns the history in which a rebuild with this id has begun a generation.
pub fn History.with_rebuild(self, catalog: [u8], id: u64) -> History {
  var next = self
  next.start_generation(catalog)
  next.last_rebuild = Rebuild { generation: next.generation, id }
  next
}
