// A pool is a folder of simulated drives. It keeps nothing of its own: every drive has the whole
// catalog, so any that survives is enough to say what there was.
import io
import ./catalog { Catalog }
import ./device { Device }
import ./drive { Drive }
import ./encoding
import ./history { History, Rebuild }
import ./layout { Layout }
import ./messages { Refusal, warn }
import ./survey { Sighting, Survey }
import ./windows { Unread }

// A drive that isn't ready is still read, since seals show which of its blocks are good, but
// nothing is called safe on the strength of it.
pub type DriveState =
  | ready
  | stale       // It missed a change, or one of its files is damaged or can't be read.
  | unreliable  // It failed to sync, or its rebuild didn't finish.
  | missing
  | faulty   // `check` found a bad block on it, or `replace` did, and it hasn't been mended since.
  | retired  // It has been replaced, so its folder is left alone.

pub fn DriveState.needs_rebuild(self) -> Bool { self is not :ready | :retired }

// The drive gave a read error to a command that can't do without what it holds.
pub data Unreadable { drive: Size, advice: Text }

// `writes` says whether the drives are opened for writing. `replace` only reads them at first.
pub table Access | is_exclusive: Bool | writes: Bool | needs_every_drive: Bool {
  reading        | false              | false        | false
  replacing      | true               | false        | false
  rebuilding     | true               | true         | false
  changing       | true               | true         | true
  adding         | true               | true         | true
}

pub type Pool {
  root: Path,
  id: u64,
  history: History = History {},
  pub readonly catalog: Catalog,
  pub readonly devices: List<Device> = [],
  conditions: List<DriveState> = [],  // each drive's state, were it not for the marks
  marked: Set<Size> = Set(),
}
  claim @conditions.size == @devices.size

pub fn random_id() -> u64 { Random.bytes(8).load_le64(0) }

// A command that only reads does without a drive that fails. One that writes mustn't act on a
// guess.
fn tolerate(access: Access, failure: io.Error) {
  if access.writes { fail failure }
  warn(failure.unquoted())
}

// A link could put a drive in another location's folder, where it would be lost along with that.
fn check_no_link(root: Path, drive: Drive) {
  folder = io.Folder.open_to_read(root)
  path = "{drive.label()}/blocks"

  // `stat` itself fails at a link above the last name.
  if folder.stat(path)?.kind is some(:link) { fail folder.error(path, :link) }
}

// Opens the pool, which the caller has locked. A folder with no drives in it is an empty pool.
pub fn Pool.open(root: Path, access: Access) -> Pool {
  survey = Survey.of(root)
  for (_, failure) in survey.failures { tolerate(access, failure) }
  newest = survey.newest else {
    if survey.has_drives { fail Refusal("no drive in the pool has a usable catalog") }
    return Pool { root, id: random_id(), catalog: Catalog { layout: Layout.new() } }
  }

  catalog =
    encoding.decode(survey.catalog) else fail Refusal("the catalog on {newest.label} can't be read")
  if not catalog.is_sound() {
    fail Refusal("the catalog on {newest.label} contradicts itself")
  }

  survey.check_agreement(newest, catalog.layout)

  var pool = Pool {
    root,
    id: newest.pool_id,
    history: newest.history,
    marked: survey.marked(newest, catalog.layout),
    catalog,
  }

  for index, drive in pool.catalog.layout.drives {
    var opened = Device(root, pool.catalog.layout, index)
    if opened.is_retired() {
      pool.conditions.push(:retired)
      pool.devices.push(opened)
      continue
    }

    state = {
      opened.open(to_write: access.writes) catch failure {
        // This may be the last chance to read a drive, so it gets a second try.
        if access is not :replacing { fail failure }
        opened.open(to_write: false)
      }

      check_no_link(root, drive)
      state_of(opened, survey, newest)
    } catch failure {
      tolerate(access, failure)
      if opened.is_missing() { DriveState.missing } else { DriveState.stale }
    }

    pool.conditions.push(state)
    pool.devices.push(opened)
  }

  pool
}

fn state_of(opened: Device, survey: Survey, newest: Sighting) -> DriveState {
  // A drive is ready just if it's there, and says that it's whole and has had the latest change,
  // and nothing that it should hold is damaged or cut short.
  claim if succeeds {
    (result is :ready)
      == (not opened.is_missing()
        and not opened.has_damaged_journal
        and survey.by_folder.get(opened.drive.label()) is some(own)
        and own.is_whole
        and own.history.generation == newest.history.generation
        and own.history.epoch == newest.history.epoch
        and any Device.blocks_size(_) returned size { size >= own.blocks_size })
  }

  if opened.is_missing() { return :missing }
  found = survey.by_folder.get(opened.drive.label()) else return :stale
  if not found.is_whole { return :unreliable }
  is_current = found.is_level_with(newest) and not opened.has_damaged_journal
  if is_current and opened.blocks_size() >= found.blocks_size { :ready } else { :stale }
}

// Whether the drive has had every change, so that it's ready unless it's faulty.
pub fn Pool.is_up_to_date(self, index: Int) -> Bool { @conditions[index] is :ready }

pub fn Pool.states(self) -> List<DriveState> {
  claim result.size == @devices.size and every index, state in result {
    (state is :ready) == (@conditions[index] is :ready and not @marked.has(index))
  }

  var states = List<DriveState>()
  for index, condition in @conditions {
    is_faulty = @marked.has(index) and condition is not :missing | :retired
    states.push(if is_faulty { :faulty } else { condition })
  }

  states
}

pub fn Pool.ready_drives(self) -> List<Size> {
  claim every index: Size { result.has(index) == (@states().get(index) is some(:ready)) }
  claim (result.size == @devices.size) == every state in @states() { state is :ready }

  var ready = List<Size>()
  for index, state in @states() {
    if state is :ready { ready.push(index) }
  }

  ready
}

pub fn Pool.missing_drives(self) -> List<Size> {
  var missing = List<Size>()
  for index, state in @conditions {
    if state is :missing { missing.push(index) }
  }

  missing
}

// A change needs every drive, or the ones that missed it would have the wrong parity.
pub fn Pool.check_all_ready(self) {
  claim succeeds == every state in @states() { state is :ready | :retired }

  for index, state in @states() {
    if state.needs_rebuild() { fail @refusal_for(index, state) }
  }
}

// A replace needs the same of the drives that stay, except that they may be faulty.
pub fn Pool.check_up_to_date(self, leaving: [Size]) {
  // So no mark can make it refuse.
  claim succeeds
    == every index, state in @conditions { state is :ready | :retired or leaving.has(index) }

  for index, state in @conditions {
    if state.needs_rebuild() and not leaving.has(index) { fail @refusal_for(index, state) }
  }
}

fn Pool.refusal_for(self, index: Int, state: DriveState) -> Refusal {
  Refusal("{@devices[index].drive.label()} is {state.name}: rebuild the pool first")
}

// Stops a command that would otherwise make parity from what a drive didn't say.
pub fn Pool.check_all_read(self, unread: Unread) {
  claim succeeds == unread.is_empty()

  if unread.keys().first() is some(drive) { fail @unreadable(drive) }
}

// Any drive that would stop this one's replace has to be replaced first.
fn Pool.unreadable(self, drive: Size) -> Unreadable {
  var steps = List<Text>()
  for index, state in @conditions {
    if state.needs_rebuild() and index != drive { steps.push(@devices[index].drive.label()) }
  }

  steps.push("it")
  label = @devices[drive].drive.label()
  advice = "{label} can't be read in full: use replace on {steps.join(", and then on ")}"
  Unreadable { drive, advice }
}

// Records that a drive is faulty, for later commands. Every drive that's up to date gets the mark,
// so that it outlasts this one's being swapped for a copy. A shared lock is enough, since marks are
// only ever added under one.
pub fn Pool.mark_faulty(self, faulty: Size) {
  if @marked.has(faulty) { return }

  // Its own comes first, so that if this is cut short, it's faulty whichever others are there.
  var holders = List<Size>()
  for index in 0..@devices.size {
    if index == faulty {
      holders.insert(0, index)
    } else if @is_up_to_date(index) {
      holders.push(index)
    }
  }

  label = @devices[faulty].drive.label()
  for index in holders {
    each = @devices[index]
    each.save_mark(faulty) catch failure {
      warn("couldn't record on {each.drive.label()} that {label} is faulty: {failure.unquoted()}")
    }
  }
}

// Leaves just these drives faulty. Their marks have been saved.
pub fn Pool.clear_marks(edit self, kept: Set<Size>) {
  for each in @devices {
    if not each.is_retired() { each.remove_marks(kept) }
  }

  @marked = kept
}

pub fn Pool.holds(self, path: Path) -> Bool { io.is_within(path, @root) }

// Keeps the user's files and the drives' own from being mixed up.
pub fn Pool.check_apart(self, path: Path) {
  if @holds(path) or io.is_within(@root, path) {
    fail Refusal("{path} overlaps the pool's own folder")
  }
}

pub fn Pool.check_outside(self, path: Path) {
  if @holds(path) { fail Refusal("{path} is inside the pool's own folder") }
}

// After a failed sync, a drive may read back blocks that it never saved. So it's marked, if it will
// still take a mark.
pub fn Pool.sync(self) {
  for index, each in @devices {
    each.sync() catch failure {
      if index < @catalog.layout.drives.size {
        @mark_unreliable(each) catch second { warn(second.unquoted()) }
      }

      fail failure
    }
  }
}

fn Pool.mark_unreliable(self, target: Device) {
  @save_snapshot(target, encoding.encode(@catalog), is_whole: false)
}

// This comes before any block is written. The parity is about to change, so a drive that has been
// replaced, or a copy of one, mustn't pass for ready if it turns up. If this is cut short, the
// drives that it didn't reach are stale.
pub fn Pool.start_epoch(edit self, is_rebuild: Bool = false) {
  claim @catalog == old @catalog
  claim before Device.save_snapshot(_, snapshot) { not snapshot.is_whole or Pool.sync returned _ }

  @sync()
  if is_rebuild {
    @history.start_generation(encoding.encode(@catalog))
    @history.last_rebuild = Rebuild { generation: @history.generation, id: random_id() }
  }

  // The step is random, since that drive may have the epoch of a command that was cut short.
  @history.epoch += 1 + (random_id() >> 32)
  @save_snapshots(encoding.encode(@catalog), @conditions)
}

// Gets the drives that aren't up to date set for a rebuild. Their records say so first, so that one
// that's half rebuilt never passes for ready.
pub fn Pool.replace_drives(edit self) {
  for each in @devices {
    if each.is_retired() { continue }
    each.make_folder()

    // If this is cut short, only the marks on the drives that got the new epoch will count.
    for faulty in @marked { each.save_mark(faulty) }
  }

  @start_epoch(is_rebuild: true)
  for index, state in @conditions {
    if state is :missing { @devices[index].format() }
    if state is not :unreliable { continue }
    @devices[index].replace_with_copy("{@root}/.replacement") catch failure {
      if failure.reason is not :other { fail failure }
      warn(failure.unquoted())
      fail @unreadable(index)
    }
  }
}

pub fn Pool.check_can_attach(self, next: Layout, index: Int) {
  drive = next.drives[index]
  check_no_link(@root, drive)
  if Device(@root, next, index).is_taken() {
    fail Refusal("the folder {drive.label()} already holds a drive")
  }
}

// Sets up the layout's next drive, blank. It's part of the pool once that layout is committed.
pub fn Pool.attach(edit self, next: Layout) {
  @check_can_attach(next, @devices.size)
  var added = Device(@root, next, @devices.size)
  added.make_folder()
  added.format()
  @devices.push(added)
  @conditions.push(:ready)
}

// Removes the drives that were attached, and haven't joined the pool.
pub fn Pool.discard_attached(edit self) {
  count = @catalog.layout.drives.size
  for each in @devices[count..] {
    each.discard()
    _ = io.remove_folder_if_empty("{@root}/{each.drive.location}")
  }

  @devices.truncate(count)
  @conditions.truncate(count)
}

// Returns the catalog's bytes, or fails if some drive has no room for them.
pub fn encode_to_fit(catalog: Catalog) -> List<u8> {
  encoded = encoding.encode(catalog)
  for index, drive in catalog.layout.drives {
    if catalog.layout.is_retired(index) { continue }
    if not device.has_room_for_catalog(drive, encoded.size) {
      fail Refusal("{drive.label()} is too small to hold a catalog of {catalog.files.size} files")
    }
  }

  encoded
}

// Makes `next` the pool's catalog. If this is cut short, the drives that it didn't reach are stale.
// Those in `to_mend` won't be ready either way.
pub fn Pool.commit(edit self, take next: Catalog, to_mend: [Size] = []) {
  require next.is_sound(), next.layout.drives.size == @devices.size

  claim @catalog == if succeeds { next } else { old @catalog }

  // No drive is said to be whole until they've all been synced.
  claim before Device.save_snapshot(_, snapshot) { not snapshot.is_whole or Pool.sync returned _ }

  encoded = encode_to_fit(next)

  // Even a change that wrote no blocks records their length, which a killed run may have added to.
  @sync()
  if next != @catalog { @history.start_generation(encoding.encode(@catalog)) }

  var conditions = @devices.map(each => if each.is_retired() { DriveState.retired } else { :ready })
  for index in to_mend { conditions[index] = :stale }
  @save_snapshots(encoded, conditions)
  @catalog = next
  @conditions = conditions
}

// Commits a catalog in which the attached drives have replaced others. The first record that's
// saved makes the switch, for all of them at once.
pub fn Pool.switch_to(edit self, take next: Catalog, to_mend: [Size]) {
  for index in 0..@catalog.layout.drives.size {
    @devices[index] = Device(@root, next.layout, index)
    if not @devices[index].is_retired() { @devices[index].open(to_write: true) }
  }

  @commit(next, to_mend)

  // They've had every change, so from the next records on, it's marks that keep them from being
  // ready. Then one that can't be mended doesn't stop the next replace.
  for index in to_mend {
    @conditions[index] = :ready
    @marked.add(index)
  }
}

fn Pool.save_snapshots(self, catalog: [u8], conditions: [DriveState]) {
  for index, state in conditions {
    if state is :retired { continue }
    @save_snapshot(@devices[index], catalog, is_whole: state is :ready)
  }
}

fn Pool.save_snapshot(self, target: Device, catalog: [u8], is_whole: Bool) {
  target.save_snapshot(target.snapshot(@id, @history, catalog, is_whole))
}
