// Looks through a pool's folder, and decides what to make of each drive that's there. The rules are
// in `Survey.standing_of`. Nothing here opens a drive's blocks, or writes.
import io
import ./device { Snapshot }
import ./drive { is_name }
import ./encoding
import ./history { History, Rebuild }
import ./layout { Layout }
import ./messages { Refusal }

// What one drive's folder says. It leaves out the catalog, which may be large.
pub data Sighting {
  folder: Text,
  label: Text,  // the same as `folder`, unless the drive has been moved
  pool_id: u64,
  history: History,
  hash: u64,  // of its latest generation
  is_whole: Bool,
  blocks_size: Size,
  marks: List<Size>,
  calls_retired: List<Text>,  // the labels of the drives that its catalog has retired
}

pub type Survey {
  pub readonly newest: Sighting? = none,
  pub readonly catalog: List<u8> = [],                  // the newest one's, still encoded
  pub readonly by_folder: Map<Text, Sighting> = Map(),  // all but the retired drives
  pub readonly has_drives: Bool = false,                // even if no snapshot could be read
  pub readonly failures: List<(Text, io.Error)> = [],   // each with its location or its label
  retired: List<Sighting> = [],
  unrecorded: List<Text> = [],  // the folders that have blocks, but no snapshot
}

type Standing =
  | current    // It has had every change.
  | stale      // It's behind, and a rebuild would lose nothing by overwriting it.
  | ignored    // It's no part of the pool, and its folder is left alone.
  | misplaced  // It's refused, since it's in another drive's folder.
  | forked     // It's refused, since it may hold something that the pool would lose.

// `layout` is the one in the newest drive's catalog.
fn Survey.standing_of(self, found: Sighting, newest: Sighting, layout: Layout) -> Standing {
  // A drive under a name that isn't the pool's, such as studio-old/a, has been set aside.
  if not found.is_in_place() {
    return if layout.find(found.folder) is none { :ignored } else { :misplaced }
  }

  is_ours = found.pool_id == newest.pool_id
  has_own_change = newest.lacks(found.history.generation, found.hash)
  has_own_rebuild = newest.lacks_rebuild(found.history.last_rebuild)

  if not @retired.any(each => each.label == found.label) {
    if not is_ours or has_own_change or has_own_rebuild { return :forked }
    return if found.is_level_with(newest) { :current } else { :stale }
  }

  // A retired drive may have been used elsewhere since, which is no concern of the pool's. But the
  // pool itself may have gone on with it, while the drives that had recorded its replace were away.
  // Now that they're back, it would be all that's left to say so.
  if not is_ours { return :ignored }

  // If the replace was cut short, it may have been recorded on just one drive.
  if (has_own_change or has_own_rebuild) and @has_unrecorded_drive(layout) { return :forked }

  // Otherwise, going on without them took a rebuild. Rule 14 covers the return of one location, so
  // one can't overrule that. Two are believed, or a drive that was used elsewhere would always stop
  // the pool.
  if has_own_rebuild and @locations_that_retired(found.label) < 2 { :forked } else { :ignored }
}

// Whether one of the layout's drives has blocks but no record, as a new one has until the switch
// reaches it.
fn Survey.has_unrecorded_drive(self, layout: Layout) -> Bool {
  @unrecorded.any(label => not layout.drives_in(label).is_empty())
}

fn Survey.locations_that_retired(self, label: Text) -> Size {
  witnesses = @in_place().filter(each => each.calls_retired.has(label))
  Set.of(witnesses.map(each => "{each.label.cut('/').0}")).size
}

// Returns the labels of the retired drives. The newest snapshot can't be asked, since it may be on
// one of them, if that went on elsewhere. So each drive has a say, unless another calls it retired.
fn Survey.retired_labels(self) -> List<Text> {
  in_place = @in_place()
  doubted = in_place.flat_map(each => each.calls_retired)
  in_place.filter(each => not doubted.has(each.label)).flat_map(each => each.calls_retired)
}

fn Survey.in_place(self) -> List<Sighting> {
  @by_folder.values().filter(each => each.is_in_place())
}

fn Sighting.is_in_place(self) -> Bool { @label == @folder }

pub fn Sighting.is_level_with(self, other: Sighting) -> Bool {
  @history.version() == other.history.version()
}

// Whether it didn't come through this generation, as far as it remembers.
fn Sighting.lacks(self, generation: Size, hash: u64) -> Bool {
  History { generation: latest, earlier, .. } = @history
  if generation > latest { return true }
  if generation == latest { return hash != @hash }
  earlier.get(earlier.size - (latest - generation)) is some(own) and own != hash
}

// The same, for a rebuild. It always remembers its last one.
fn Sighting.lacks_rebuild(self, other: Rebuild?) -> Bool {
  rebuild = other else return false
  own = @history.last_rebuild else return true
  if rebuild.generation >= own.generation { return rebuild != own }
  @lacks(rebuild.generation, rebuild.id)
}

// Fails if the drives disagree in a way that a rebuild could only settle by destroying something.
pub fn Survey.check_agreement(self, newest: Sighting, layout: Layout) {
  for found in @by_folder.values() + @retired {
    match @standing_of(found, newest, layout) {
      :current | :stale | :ignored => {}
      :misplaced => fail Refusal(
        "{found.folder} holds the drive {found.label}: move it back, or out of the pool"
      )
      :forked => fail Refusal(
        "{newest.label} and {found.label} have different histories: move one out of the pool"
      )
    }
  }
}

// Returns the drives that are marked. The marks on a drive that's behind don't count, since it may
// have missed the rebuild that cleared them.
pub fn Survey.marked(self, newest: Sighting, layout: Layout) -> Set<Size> {
  var marked = Set<Size>()
  for _, found in @by_folder {
    if @standing_of(found, newest, layout) is :current { marked.extend(found.marks) }
  }

  marked
}

// A retired drive can't be the newest, and it doesn't matter if its folder can't be read.
pub fn Survey.of(root: Path) -> Survey {
  var survey = Survey.without(root, [])
  labels = survey.retired_labels()
  if not labels.is_empty() {
    retired = survey.in_place().filter(each => labels.has(each.label))
    survey = Survey { ..Survey.without(root, labels), retired }
  }

  if encoding.layout_if_replaced(survey.catalog) is some(layout) {
    survey.failures.retain(((place, _)) => not layout.has_left(place))
  }

  survey
}

fn names_in(folder: Path) -> List<Text> {
  names = io.list_names(folder) catch io.Error { reason: :missing | :not_folder, .. } { return [] }
  names.filter(name => is_name(name))
}

fn Survey.without(root: Path, skipped: [Text]) -> Survey {
  var survey = Survey {}
  for location in names_in(root) {
    names = names_in("{root}/{location}") catch failure {
      survey.failures.push((location, failure))
      continue
    }

    for name in names {
      label = "{location}/{name}"
      if skipped.has(label) { continue }
      survey.visit("{root}/{location}/{name}", label) catch failure {
        survey.failures.push((label, failure))
      }
    }
  }

  survey
}

fn Survey.visit(edit self, path: Path, folder: Str) {
  // The newest snapshot never gives way to an older one, and none from its own folder is newer.
  claim if old @newest is some(was) {
    @newest is some(now) and now.history.version() >= was.history.version()
  }

  claim every device.load_snapshot(_) returned loaded {
    if loaded is some(snapshot) and snapshot.label == folder and snapshot.generation > 0 {
      @newest is some(now) and now.history.version() >= (snapshot.generation, snapshot.epoch)
    }
  }

  if not device.has_snapshot(path) {
    if device.has_blocks(path) { @unrecorded.push(folder) }
    return
  }

  @has_drives = true
  marks = device.load_marks(path)
  snapshot = device.load_snapshot(path) else return
  found = Sighting.of(folder, snapshot, marks)
  if found.is_in_place() and found.history.version() > (@newest?.history.version() else (0, 0)) {
    @newest = found
    @catalog = take snapshot.catalog
  }

  @by_folder[folder] = found
}

fn Sighting.of(folder: Str, snapshot: Snapshot, take marks: List<Size>) -> Sighting {
  claim result.folder == folder and result.label == snapshot.label
  claim result.history.version() == (snapshot.generation, snapshot.epoch)

  history = snapshot.history()
  Sighting {
    folder,
    label: snapshot.label,
    pool_id: snapshot.pool_id,
    hash: history.hash(snapshot.catalog),
    history,
    is_whole: snapshot.is_whole,
    blocks_size: snapshot.blocks_size,
    marks,
    calls_retired: encoding.layout_if_replaced(snapshot.catalog)?.retired_labels() else [],
  }
}
