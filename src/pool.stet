// A pool is a folder of simulated drives. It keeps nothing of its own: every drive has the whole
// catalog, so any that survives is enough to say what there was.
//
// This module opens the drives and commits changes to them. Which drives belong to the pool is
// decided in survey.stet, and their states are kept in health.stet.
import io
import ./catalog { Catalog }
import ./device { Device }
import ./drive { Drive }
import ./encoding
import ./health { Condition, Health }
import ./history { History }
import ./layout { Layout }
import ./messages { Refusal, warn }
import ./survey { Sighting, Survey }

// `writes` says whether the drives are opened for writing. `replace` only reads them at first.
pub table Access | is_exclusive: Bool | writes: Bool | needs_every_drive: Bool {
  reading        | false              | false        | false
  replacing      | true               | false        | false
  rebuilding     | true               | true         | false
  changing       | true               | true         | true
  adding         | true               | true         | true
}

pub type Pool {
  root: Path,
  id: u64,
  history: History = History {},
  pub readonly catalog: Catalog,
  pub readonly devices: List<Device> = [],
  pub readonly health: Health = Health(Set()),
}
  claim @health.conditions.size == @devices.size

pub fn random_id() -> u64 { Random.bytes(8).load_le64(0) }

// A command that only reads does without a drive that fails. One that writes mustn't act on a
// guess.
fn tolerate(access: Access, failure: io.Error) {
  if access.writes { fail failure }
  warn(failure.unquoted())
}

// A link could put a drive in another location's folder, where it would be lost along with that.
fn check_no_link(root: Path, drive: Drive) {
  folder = io.Folder.open_to_read(root)
  path = "{drive.label()}/blocks"

  // `stat` itself fails at a link above the last name.
  if folder.stat(path)?.kind is some(:link) { fail folder.error(path, :link) }
}

// Opens the pool, which the caller has locked. A folder with no drives in it is an empty pool.
pub fn Pool.open(root: Path, access: Access) -> Pool {
  survey = Survey.of(root)
  for (_, failure) in survey.failures { tolerate(access, failure) }
  newest = survey.newest else {
    if survey.has_drives { fail Refusal("no drive in the pool has a usable catalog") }
    return Pool { root, id: random_id(), catalog: Catalog { layout: Layout.new() } }
  }

  catalog =
    encoding.decode(survey.catalog) else fail Refusal("the catalog on {newest.label} can't be read")
  if not catalog.is_sound() {
    fail Refusal("the catalog on {newest.label} contradicts itself")
  }

  survey.check_agreement(newest, catalog.layout)

  var pool = Pool {
    root,
    id: newest.pool_id,
    history: newest.history,
    health: Health(survey.marked(newest, catalog.layout)),
    catalog,
  }

  for index in 0..pool.catalog.layout.drives.size {
    var opened = Device(root, pool.catalog.layout, index)
    condition = open_drive(root, edit opened, access, survey, newest)
    pool.health.add(opened, condition)
    pool.devices.push(opened)
  }

  pool
}

fn open_drive(
  root: Path,
  edit target: Device,
  access: Access,
  survey: Survey,
  newest: Sighting,
) -> Condition {
  if target.is_retired() { return :retired }

  {
    target.open(to_write: access.writes) catch failure {
      // This may be the last chance to read a drive, so it gets a second try.
      if access is not :replacing { fail failure }
      target.open(to_write: false)
    }

    check_no_link(root, target.drive)
    health.condition_of(target, survey, newest)
  } catch failure {
    tolerate(access, failure)
    if target.is_missing() { Condition.missing } else { Condition.stale }
  }
}

// Records that a drive is faulty, for later commands. Every drive that's up to date gets the mark,
// so that it outlasts this one's being swapped for a copy. A shared lock is enough, since marks are
// only ever added under one.
pub fn Pool.mark_faulty(self, faulty: Size) {
  if @health.marked.has(faulty) { return }

  // Its own comes first, so that if this is cut short, it's faulty whichever others are there.
  var holders = List<Size>()
  for index in 0..@devices.size {
    if index == faulty {
      holders.insert(0, index)
    } else if @health.is_up_to_date(index) {
      holders.push(index)
    }
  }

  label = @devices[faulty].drive.label()
  for index in holders {
    each = @devices[index]
    each.save_mark(faulty) catch failure {
      warn("couldn't record on {each.drive.label()} that {label} is faulty: {failure.unquoted()}")
    }
  }
}

// Leaves just these drives faulty. Their marks have been saved.
pub fn Pool.clear_marks(edit self, kept: Set<Size>) {
  for each in @devices {
    if not each.is_retired() { each.remove_marks(kept) }
  }

  @health.keep_marks(kept)
}

pub fn Pool.holds(self, path: Path) -> Bool { io.is_within(path, @root) }

// Keeps the user's files and the drives' own from being mixed up.
pub fn Pool.check_apart(self, path: Path) {
  if @holds(path) or io.is_within(@root, path) {
    fail Refusal("{path} overlaps the pool's own folder")
  }
}

pub fn Pool.check_outside(self, path: Path) {
  if @holds(path) { fail Refusal("{path} is inside the pool's own folder") }
}

// After a failed sync, a drive may read back blocks that it never saved. So its record is made to
// say that it's unreliable, if that can still be saved.
pub fn Pool.sync(self) {
  for index, each in @devices {
    each.sync() catch failure {
      if index < @catalog.layout.drives.size {
        @mark_unreliable(each) catch second { warn(second.unquoted()) }
      }

      fail failure
    }
  }
}

fn Pool.mark_unreliable(self, target: Device) {
  @save_snapshot(target, encoding.encode(@catalog), is_whole: false)
}

// This comes before any block is written. The parity is about to change, so a drive that has been
// replaced, or a copy of one, mustn't pass for ready if it turns up.
pub fn Pool.start_epoch(edit self) {
  claim @catalog == old @catalog

  @renew_records(@history)
}

// Saves this history on every drive, in a new epoch. If this is cut short, the drives that it
// didn't reach are stale.
fn Pool.renew_records(edit self, take history: History) {
  claim @catalog == old @catalog
  claim before Device.save_snapshot(_, snapshot) { not snapshot.is_whole or Pool.sync returned _ }

  @sync()
  @history = history

  // The step is random, since one that turns up may have the epoch of a command that was cut short.
  @history.epoch += 1 + (random_id() >> 32)
  encoded = encoding.encode(@catalog)
  for index, each in @devices {
    if not each.is_retired() {
      @save_snapshot(each, encoded, is_whole: @health.is_up_to_date(index))
    }
  }
}

// Records that a rebuild has begun, and gets the drives that aren't up to date set for it. Their
// records say so first, so that one that's half rebuilt never passes for ready.
pub fn Pool.prepare_rebuild(edit self) {
  for each in @devices {
    if each.is_retired() { continue }
    each.make_folder()

    // If this is cut short, only the marks on the drives that got the new epoch will count.
    for faulty in @health.marked { each.save_mark(faulty) }
  }

  @renew_records(@history.with_rebuild(encoding.encode(@catalog), random_id()))
  for index, condition in @health.conditions {
    if condition is :missing { @devices[index].format() }
    if condition is not :unreliable { continue }
    @devices[index].replace_with_copy("{@root}/.replacement") catch failure {
      if failure.reason is not :other { fail failure }
      warn(failure.unquoted())
      fail @health.failure_for(index)
    }
  }
}

pub fn Pool.check_can_attach(self, next: Layout, index: Int) {
  drive = next.drives[index]
  check_no_link(@root, drive)
  if Device(@root, next, index).is_taken() {
    fail Refusal("the folder {drive.label()} already holds a drive")
  }
}

// Sets up the layout's next drive, blank. It's part of the pool once that layout is committed.
pub fn Pool.attach(edit self, next: Layout) {
  @check_can_attach(next, @devices.size)
  var added = Device(@root, next, @devices.size)
  added.make_folder()
  added.format()
  @health.add(added, :up_to_date)
  @devices.push(added)
}

// Removes the drives that were attached, and haven't joined the pool.
pub fn Pool.discard_attached(edit self) {
  count = @catalog.layout.drives.size
  for each in @devices[count..] {
    each.discard()
    _ = io.remove_folder_if_empty("{@root}/{each.drive.location}")
  }

  @devices.truncate(count)
  @health.truncate(count)
}

// Returns the catalog's bytes, or fails if some drive has no room for them.
pub fn encode_to_fit(catalog: Catalog) -> List<u8> {
  encoded = encoding.encode(catalog)
  for index, drive in catalog.layout.drives {
    if catalog.layout.is_retired(index) { continue }
    if not device.has_room_for_catalog(drive, encoded.size) {
      fail Refusal("{drive.label()} is too small to hold a catalog of {catalog.files.size} files")
    }
  }

  encoded
}

// Makes `next` the pool's catalog. If this is cut short, the drives that it didn't reach are stale.
//
// Those in `to_mend` have had the change too, but are faulty. Their records say that they aren't
// whole, which keeps them from being ready until the mending has saved their marks. From then on
// they're up to date, so one that can't be mended doesn't stop the next replace.
pub fn Pool.commit(edit self, take next: Catalog, to_mend: [Size] = []) {
  require next.is_sound(), next.layout.drives.size == @devices.size

  claim @catalog == if succeeds { next } else { old @catalog }

  // No drive is said to be whole until they've all been synced.
  claim before Device.save_snapshot(_, snapshot) { not snapshot.is_whole or Pool.sync returned _ }

  encoded = encode_to_fit(next)

  // Even a change that wrote no blocks records their length, which a killed run may have added to.
  @sync()
  if next != @catalog { @history.start_generation(encoding.encode(@catalog)) }

  for index, each in @devices {
    if not each.is_retired() {
      @save_snapshot(each, encoded, is_whole: not to_mend.has(index))
    }
  }

  @catalog = next
  @health = Health.after_change(@devices, @health.marked.union(Set.of(to_mend)))
}

// Commits a catalog in which the attached drives have replaced others. The first record that's
// saved makes the switch, for all of them at once.
pub fn Pool.switch_to(edit self, take next: Catalog, to_mend: [Size]) {
  for index in 0..@catalog.layout.drives.size {
    @devices[index] = Device(@root, next.layout, index)
    if not @devices[index].is_retired() { @devices[index].open(to_write: true) }
  }

  @commit(next, to_mend)
}

fn Pool.save_snapshot(self, target: Device, catalog: [u8], is_whole: Bool) {
  target.save_snapshot(target.snapshot(@id, @history, catalog, is_whole))
}
