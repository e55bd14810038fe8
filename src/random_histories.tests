// Runs random histories through the real program, beside the model in model.tests, and checks the
// rules in NOTES.md after each step.
import random { Rng }
import server/scenarios { CommandResult }
import ./helpers/model {
  Drive, File, Model, Place, blocks_for, is_half_written, room_text, saved_catalog, saved_places,
}
import ./helpers/scene {
  Files, differences, drives_that_are, files_in, listed_as, locations, lose, ok, parity, photo,
  refused, set_files, with_tool,
}
import ./helpers/stopping { Stop, parity_stopped }

// Plays one history. `may_be_torn` is true from a stopped command until its half-written rows have
// been undone.
data Player { rng: Rng, model: Model = Model {}, may_be_torn: Bool = false }

// With no rot, a check has nothing to mark, whatever is missing or half written.
fn expect_check_writes_nothing() {
  before = files_in("pool")
  _ = parity("check")
  expect differences(files_in("pool"), before) == []
}

fn Player.run_stopped(edit self, command: Str) {
  stop = [Stop.failing_call, :kill, :power_cut(0), :power_cut(@rng.below(1000))][@rng.below(4)]
  steps = if stop is :failing_call { 400 } else { 110 }
  _ = parity_stopped(command, stop, after: @rng.below(steps))
  @may_be_torn = true
  @model.expect_within_capacity()
}

// Only a rebuild that's needed is run, so that the next step may meet a half-written row.
fn rebuild_if_asked() {
  if parity("status").stdout.contains("At risk:") { expect parity("rebuild").stderr == "" }
}

// How a command that changes the pool went.
type Ending = finished(CommandResult) | stopped_after_change | stopped_before_change

// Runs a command, and sometimes stops it. It puts or removes the files with these names.
fn Player.run(edit self, command: Str, names: [Text] = []) -> Ending {
  if @model.drives.is_empty() or @rng.below(3) > 0 {
    @may_be_torn = false
    return :finished(parity(command))
  }

  before = saved_catalog()
  @run_stopped(command)
  expect_check_writes_nothing()
  @model.expect_survives_any_loss(in_doubt: names)
  rebuild_if_asked()
  if saved_catalog() == before { :stopped_before_change } else { :stopped_after_change }
}

// Expects a command that finished to have done so quietly, and returns whether it took effect.
fn Ending.took_effect(self, is_well: Bool = true) -> Bool {
  if self is :finished(outcome) {
    expect (outcome.exit_code, outcome.stderr) == (if is_well { 0 } else { 1 }, "")
  }

  self is not :stopped_before_change
}

// Expects each file's unprotected blocks to have moved just if that protected it, and no others to
// have moved at all.
fn Player.expect_moves(edit self) {
  now = saved_places()
  for name in @model.files.keys().sorted() {
    was = @model.files[name]
    if was.is_damaged() or @model.bare_blocks(was) > @model.spaces().0.free() { continue }

    for block, place in was.places {
      expect if @model.has_parity(place.row) {
        now[name][block] == place
      } else {
        @model.has_parity(now[name][block].row)
      }
    }

    @model.files[name].places = now[name]
  }
}

// A copy of one block.
data Transfer { file: Text, from: Place, to: Place }

// Returns what an add has copied: blocks that moved, and those that the new drive now mirrors.
fn transfers(before: Model, after: Model) -> List<Transfer> {
  var found = List<Transfer>()
  for file, was in before.files {
    for block, from in was.places {
      to = after.files[file].places[block]
      if to != from { found.push(Transfer { file, from, to }) }
      if after.has_parity(from.row) and not before.has_parity(from.row) {
        found.push(Transfer {
          file,
          from,
          to: Place { ..from, drive: after.drives_at(from.row)[1] },
        })
      }
    }
  }

  found
}

fn expect_lists(plan: Str, model: Model, copied: [Transfer]) {
  var blocks = Map<Text, Int>()
  for Transfer { file, from, to } in copied {
    blocks.increment("{model.drives[from.drive].label} {model.drives[to.drive].label} {file}")
  }

  listed = plan.lines().filter(line => line.contains("photo"))
  expect listed.map(line => "{line.words().list().join(" ")}").sorted()
    == blocks.map((route, count) => "{room_text(count)} {route}").sorted()
}

// Expects the drives to be as they were, byte for byte, outside the rows that were copied to.
fn expect_writes_only(copied: [Transfer], model: Model, before: Files) {
  after = files_in("pool")
  for drive in model.drives {
    (was, now) = (drive.blocks_in(before), drive.blocks_in(after))
    for at, block in drive.blocks {
      if was[at * 4096..][..4096] == now[at * 4096..][..4096] { continue }
      expect copied.any(transfer => transfer.to.row == block.row)
    }
  }
}

fn Player.add_drive(edit self) {
  location = locations[@rng.below(4)]
  label = "{location}/d{@model.drives.size}"
  capacity = 100_000 + @rng.below(150_000)
  before = copy @model
  var disk_before = files_in("pool")
  _ = disk_before.swap_remove("{label}/blocks")  // An add that was stopped may have left these.
  was_torn = @may_be_torn

  plan = if before.drives.is_empty() { "" } else { ok("plan {label} {capacity}") }
  ending = @run("add {label} {capacity}")
  if ending is :stopped_before_change { return }
  if ending is :stopped_after_change { expect parity("protect").stderr == "" }
  if ending is :finished(outcome) { expect outcome.stdout.starts_with(plan) }

  @model.add_drive(Drive { location, label, capacity })
  @expect_moves()
  copied = transfers(before, @model)
  expect_lists(plan, @model, copied)
  if not was_torn { expect_writes_only(copied, @model, disk_before) }

  copied_damage = copied.any(transfer => before.files[transfer.file].ruined.has(transfer.from))
  _ = ending.took_effect(is_well: not copied_damage)
}

// Expects the plan to count each block of an old drive that holds a file, or a file's parity.
fn expect_lists_bands(plan: Str, before: Model, after: Model) {
  used = before.files.values().flat_map(file => file.places)
  var blocks = Map<Text, Int>()
  for row in Set.of(used.map(place => place.row)).keys().sorted() {
    for column, from in before.drives_at(row) {
      to = after.drives_at(row)[column]
      if to != from and (column == 1 or used.has(Place { drive: from, row })) {
        blocks.increment("{before.drives[from].label} {after.drives[to].label}")
      }
    }
  }

  listed = plan.lines().filter(line => line.ends_with("(bands)"))
  expect listed.map(line => "{line.words().list().join(" ")}")
    == blocks.map((route, count) => "{room_text(count)} {route} (bands)")
}

// Returns one to three drives, which are sometimes at a new location if they may be.
fn Player.buy_drives(edit self, leaving: [Size]) -> List<Drive> {
  own = @model.drives[leaving[0]].location
  other = locations[@rng.below(4)]
  may_move = @model.drives_in(own) == leaving and @model.height_of(other) == 0
  location = if may_move { other } else { own }

  var new = List<Drive>()
  for at in 0..=@rng.below(3) {
    capacity =
      [@model.drives[leaving[0]].capacity, 100_000, 100_000 + @rng.below(200_000)][@rng.below(3)]
    new.push(Drive { location, label: "{location}/d{@model.drives.size + at}", capacity })
  }

  new
}

// Replaces a drive or a location, which is sometimes lost first.
fn Player.replace(edit self) {
  chosen = @model.drives[@rng.choice(@model.serving()) else panic("a pool has a drive")]
  folder: Text = if @rng.below(2) == 0 { chosen.location } else { chosen.label }
  leaving = @model.drives_in(folder)
  new = @buy_drives(leaving)
  command = "replace {folder} {new.map(drive => "{drive.label} {drive.capacity}").join(" ")}"

  before = copy @model
  var planned = copy @model
  if not planned.replace(leaving, new) {
    outcome = parity(command)
    expect (outcome.exit_code, outcome.stdout) == (1, "") and outcome.stderr.contains("less room")
    return
  }

  plan = ok("{command} --plan")
  expect_lists_bands(plan, before, planned)
  has_spare_room =
    new.sum(drive => drive.room()) > leaving.sum(index => before.drives[index].room())

  var after_loss = copy @model
  after_loss.destroy(place => leaving.has(place.drive))
  lost = after_loss
    .names_where(file => file.is_damaged())
    .filter(name => not before.files[name].is_damaged())
  if leaving != @model.serving() and @rng.below(2) == 0 {
    lose(folder)
    @model = after_loss
    if lost.is_empty() {
      expect ok(command).starts_with("{plan}Replaced ")
    } else {
      report = plan + lost.map(name => "Lost: {name}\n").join("")
      outcome = parity(command)
      expect (outcome.exit_code, outcome.stdout) == (1, report)
      forced = parity("{command} --allow-loss")
      expect forced.exit_code == 1 and forced.stdout.starts_with("{report}Replaced ")

      // The plan may have kept room for the lost files, so the model can't say which others moved.
      _ = @model.replace(leaving, new)
      for name, places in saved_places() {
        if not @model.is_protected(@model.files[name]) { @model.files[name].places = places }
      }

      return
    }
  } else {
    ending = @run(command)
    if not ending.took_effect() { return }
    if ending is :finished(outcome) { expect outcome.stdout.starts_with("{plan}Replaced ") }
    if ending is :stopped_after_change and has_spare_room { expect parity("protect").stderr == "" }
  }

  _ = @model.replace(leaving, new)
  if has_spare_room { @expect_moves() }
  expect_lists(plan, @model, transfers(Model { ..before, files: planned.files }, @model))
  @model.expect_survives_any_loss()
}

fn Player.protect(edit self) {
  ending = @run("protect")
  if ending is :stopped_before_change { return }
  @expect_moves()
  _ = ending.took_effect(is_well: @model.files.all((_, file) => @model.is_protected(file)))
}

// Writes a photo or two for `put`, and sometimes one that the pool has. Their sizes are near the
// ends of blocks, and of the free space.
fn Player.shoot(edit self) -> Files {
  (protected, bare) = @model.spaces()
  var photos: Files = Map()
  if @rng.below(4) == 0 and @rng.choice(@model.files.keys()) is some(name) {
    photos[name] = @model.files[name].contents
  }

  for _ in 0..=@rng.below(2) {
    blocks = match @rng.below(8) {
      0 => protected.free()
      1 => protected.free() + bare.free()
      else => @rng.below(12)
    }

    size = max(min(blocks, 40) * 4088 + @rng.below(3) - 1, 0)
    photos["photo{@rng.below(9)}"] = photo(u64(@rng.below(1 << 30)), size)
  }

  for name, contents in photos { scenarios.write_file(name, contents) }
  photos
}

fn Player.put(edit self) {
  photos = @shoot()
  names = photos.keys().sorted()
  may_be_bare = @rng.below(4) > 0
  command = "put {names.join(" ")} --replace{if may_be_bare { " --allow-unprotected" } else { "" }}"

  (protected, bare) = @model.spaces()
  changed = names.filter(name => {
    stored = @model.files.get(name) else return true
    stored.is_damaged() or stored.contents != photos[name]
  })

  needed = changed.sum(name => blocks_for(photos[name]))
  room = protected.free() + if may_be_bare { bare.free() } else { 0 }
  if needed > room {
    kind = if may_be_bare { "space" } else { "protected space" }
    expect parity(command)
      == refused("the files need {room_text(needed)}, but {room_text(room)} of {kind} is free")
    return
  }

  // An empty file takes no room, but needs a second location like any other.
  if not may_be_bare and not changed.is_empty() and not @model.has_parity(0) {
    outcome = parity(command)
    expect (outcome.exit_code, outcome.stdout) == (1, "")
    expect outcome.stderr.contains("protected space")
    return
  }

  ending = @run(command, names)
  if ending is :stopped_before_change { return }

  // A file is protected if there's still room for it.
  places = saved_places()
  var left = protected.free()
  for name in changed {
    file = File { contents: photos[name], places: places[name] }
    does_fit = blocks_for(file.contents) <= left
    expect (@model.bare_blocks(file) == 0) == does_fit
    if does_fit { left -= blocks_for(file.contents) }
    @model.files[name] = file
  }

  // It speaks of just those that aren't protected, whether or not they were there already.
  :finished(outcome) = ending else return
  unprotected = names.filter(name => not @model.is_protected(@model.files[name]))
  expect names.filter(name => outcome.stdout.contains("{name} is unprotected.")) == unprotected

  if may_be_bare or unprotected.is_empty() {
    expect (outcome.exit_code, outcome.stderr) == (0, "")
  } else {
    expect outcome.exit_code == 1 and outcome.stderr.contains("run protect")
  }
}

fn Player.remove(edit self, name: Str) {
  if @run("remove {name}", [name]).took_effect() { _ = @model.files.swap_remove(name) }
}

// Rebuilds, sometimes after a try that's stopped. `lost` are the files that missing drives now
// cost.
fn Player.rebuild(edit self, lost: [Text] = []) {
  if not lost.is_empty() {
    before = files_in("pool")
    refusal = parity("rebuild")
    expect (refusal.exit_code, refusal.stdout) == (1, lost.map(name => "Lost: {name}\n").join(""))
    expect differences(files_in("pool"), before) == []
  }

  command = if lost.is_empty() { "rebuild" } else { "rebuild --allow-loss" }
  if @rng.below(3) == 0 {
    @run_stopped(command)
    @model.expect_restores_all_it_can()
  }

  exit_code = if @model.has_damage() { 1 } else { 0 }
  outcome = parity(command)
  expect (outcome.exit_code, outcome.stderr) == (exit_code, "")
  @may_be_torn = false

  found = parity("check")
  expect found.exit_code == exit_code and not found.stdout.contains("to rebuild")
}

// Loses a location or a drive. Sometimes it turns up again after the rebuild.
fn Player.lose(edit self, folder: Str) {
  gone = @model.drives_in(folder)
  if gone == @model.serving() or gone.is_empty() { return }

  before = copy @model
  originals = files_in("pool/{folder}")
  lose(folder)
  expect_check_writes_nothing()
  @model.destroy(place => gone.has(place.drive))
  @model.expect_restores_all_it_can()

  // Nothing that shares a row with a missing drive is called protected.
  expect listed_as("protected") == before.names_where(file => {
    rows: List<Int> = if file.places.is_empty() { [0] } else { file.places.map(place => place.row) }
    before.is_protected(file)
      and not rows.any(row => before.drives_at(row).any(drive => gone.has(drive)))
  })

  damaged = @model.names_where(file => file.is_damaged())
  @rebuild(lost: damaged.filter(name => not before.files[name].is_damaged()))
  if @rng.below(3) > 0 { return }

  set_files("pool/{folder}", originals)
  @model = before
  expect parity("status").stdout.contains("At risk:")
  @rebuild()
}

// Flips a bit in a row that's in use: in a file's block, in a free one or in the parity.
fn Player.rot(edit self) {
  places =
    @model.files.values().flat_map(file => file.places.filter(place => not file.ruined.has(place)))
  row = @rng.choice(places)?.row else return
  index = @rng.choice(@model.drives_at(row)) else panic("a block is on a drive")
  drive = @model.drives[index]

  var blocks = drive.blocks_in(files_in("pool"))
  at = drive.blocks.find_where(block => block.row == row) else panic("the drive is in that row")
  blocks[at * 4096 + @rng.below(4096)] ^= u8(1 << @rng.below(8))
  scenarios.write_file("pool/{drive.label}/blocks", blocks)

  rotten = Place { drive: index, row }
  is_in_whole_file =
    @model.files.any((_, file) => file.places.has(rotten) and not file.is_damaged())
  @model.destroy(place => place == rotten)
  @model.expect_restores_all_it_can()
  expect parity("check").exit_code == 1

  // No file in that row can spare a location now, unless a journal stands in for what has rotted.
  if is_half_written(row) and not @model.files.any((_, file) => file.places.has(rotten)) {
    expect drives_that_are("faulty") == []
    @model.expect_survives_any_loss()
  } else {
    in_row = @model.names_where(file => file.places.any(place => place.row == row))
    expect listed_as("protected").filter(name => in_row.has(name)) == []
  }

  if is_in_whole_file { expect drives_that_are("faulty") == [drive.label] }
  @rebuild()
}

fn Player.take_step(edit self) {
  match @rng.below(15) {
    0 | 1 => @add_drive()
    2 | 3 => if @rng.choice(@model.files.keys()) is some(name) { @remove(name) }
    4 => @protect()
    5 => @lose(locations[@rng.below(4)])
    6 => @lose("{@model.drives[@rng.below(@model.drives.size)].label}")
    7 => @rot()
    8 => scenarios.power_loss()
    else => @put()
  }
}

fn play(seed: u64, replaces: Bool = false) {
  with_tool(() => {
    var player = Player { rng: random.new(seed) }
    player.add_drive()
    for _ in 0..40 {
      if replaces and player.rng.below(5) == 0 { player.replace() } else { player.take_step() }
      player.model.expect_agrees()
    }

    if not player.may_be_torn {
      expect parity("check").exit_code == if player.model.has_damage() { 1 } else { 0 }
    }

    player.model.expect_survives_any_loss()
    for location in locations {
      player.lose(location)
      player.model.expect_agrees()
    }
  })
}

test "any history keeps the rules" with scenarios {
  set_time_limit(120s)
  play(u64(each(0..40)))
}

test "a history in which a half-written row's free block rots keeps the rules" with scenarios {
  set_time_limit(120s)
  run_as_written()
  play(14605145429585521735)
}

test "a history in which drives are replaced keeps the rules" with scenarios {
  set_time_limit(120s)
  run_as_written()
  play(u64(each(0..40)), replaces: true)
}

// `stet test --for` gives this one new seeds.
test "a history from a generated seed keeps the rules" (seed: u64, replaces: Bool) with scenarios {
  set_time_limit(300s)
  run_as_written()
  play(seed, replaces)
}
