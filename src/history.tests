// Runs random histories through the real program, beside the model in model.tests, and checks the
// rules in NOTES.md after each step.
import random { Rng }
import server/scenarios
import ./model { File, Model, Place, blocks_for, room_text, saved_places }
import ./scene { files_in, listed_as, locations, lose, ok, parity, photo, refused, with_tool }

data History { rng: Rng, model: Model = Model {} }

// Expects each file's unprotected blocks to have moved just if that protected it, and no others to
// have moved at all.
fn History.expect_moves(edit self) {
  now = saved_places()
  for name in @model.files.keys().sorted() {
    was = @model.files[name]
    if @model.bare_blocks(was) > @model.spaces().0.free() { continue }

    for block, place in was.places {
      expect if @model.has_parity(place.row) {
        now[name][block] == place
      } else {
        @model.has_parity(now[name][block].row)
      }
    }

    @model.files[name].places = now[name]
  }
}

// A copy of one block.
data Transfer { file: Text, from: Place, to: Place }

// Returns what an add has copied: blocks that moved, and those that the new drive now mirrors.
fn transfers(before: Model, after: Model) -> List<Transfer> {
  var found = List<Transfer>()
  for file, was in before.files {
    for block, from in was.places {
      to = after.files[file].places[block]
      if to != from { found.push(Transfer { file, from, to }) }
      if after.has_parity(from.row) and not before.has_parity(from.row) {
        found.push(Transfer { file, from, to: Place { ..from, drive: before.drives.size } })
      }
    }
  }

  found
}

fn expect_lists(plan: Str, model: Model, copied: [Transfer]) {
  var blocks = Map<Text, Int>()
  for Transfer { file, from, to } in copied {
    blocks.increment("{model.drives[from.drive].label} {model.drives[to.drive].label} {file}")
  }

  listed = plan.lines().filter(line => line.contains("photo"))
  expect listed.map(line => "{line.words().list().join(" ")}").sorted()
    == blocks.map((route, count) => "{room_text(count)} {route}").sorted()
}

// Expects the drives to be as they were, byte for byte, outside the rows that were copied to.
fn expect_writes_only(copied: [Transfer], model: Model, before: Map<Text, List<u8>>) {
  after = files_in("pool")
  for drive in model.drives {
    (was, now) = (drive.blocks_in(before), drive.blocks_in(after))
    for at in 0..drive.rows {
      if was[at * 4096..][..4096] == now[at * 4096..][..4096] { continue }
      expect copied.any(transfer => transfer.to.row == drive.first_row + at)
    }
  }
}

fn History.add_drive(edit self) {
  location = locations[@rng.below(4)]
  label = "{location}/d{@model.drives.size}"
  capacity = 100_000 + @rng.below(150_000)
  before = copy @model
  disk_before = files_in("pool")

  plan = if before.drives.is_empty() { "" } else { ok("plan {label} {capacity}") }
  expect ok("add {label} {capacity}").starts_with(plan)
  @model.add_drive(location, label, capacity)
  @expect_moves()

  copied = transfers(before, @model)
  expect_lists(plan, @model, copied)
  expect_writes_only(copied, @model, disk_before)
}

fn History.protect(edit self) {
  outcome = parity("protect")
  @expect_moves()
  is_done = @model.files.all((_, file) => @model.is_protected(file))
  expect (outcome.exit_code, outcome.stderr) == (if is_done { 0 } else { 1 }, "")
}

// Writes a photo or two for `put`. Their sizes are near the ends of blocks, and of the free space.
fn History.shoot(edit self) -> Map<Text, List<u8>> {
  (protected, bare) = @model.spaces()
  var photos = Map<Text, List<u8>>()
  for _ in 0..=@rng.below(2) {
    blocks = match @rng.below(8) {
      0 => protected.free()
      1 => protected.free() + bare.free()
      else => @rng.below(12)
    }

    size = max(min(blocks, 40) * 4088 + @rng.below(3) - 1, 0)
    photos["photo{@rng.below(9)}"] = photo(u64(@rng.below(1 << 30)), size)
  }

  for name, contents in photos { scenarios.write_file(name, contents) }
  photos
}

fn History.put(edit self) {
  photos = @shoot()
  names = photos.keys().sorted()
  may_be_bare = @rng.below(4) > 0
  command = "put {names.join(" ")} --replace{if may_be_bare { " --allow-unprotected" } else { "" }}"

  (protected, bare) = @model.spaces()
  changed = names.filter(name => @model.files.get(name)?.contents != photos[name])
  needed = changed.sum(name => blocks_for(photos[name]))
  room = protected.free() + if may_be_bare { bare.free() } else { 0 }
  if needed > room {
    kind = if may_be_bare { "space" } else { "protected space" }
    expect parity(command)
      == refused("the files need {room_text(needed)}, but {room_text(room)} of {kind} is free")
    return
  }

  _ = ok(command)

  // A file is protected if there's still room for it.
  places = saved_places()
  var left = protected.free()
  for name in changed {
    file = File { contents: photos[name], places: places[name] }
    does_fit = blocks_for(file.contents) <= left
    expect (@model.bare_blocks(file) == 0) == does_fit
    if does_fit { left -= blocks_for(file.contents) }
    @model.files[name] = file
  }
}

fn History.remove(edit self, name: Str) {
  _ = ok("remove {name}")
  _ = @model.files.swap_remove(name)
}

fn History.lose_and_rebuild(edit self, location: Str) {
  if @model.drives.all(drive => drive.location == location) { return }

  lost = @model.names_where(file => file.places.any(place => {
    @model.drives[place.drive].location == location and not @model.has_parity(place.row)
  }))

  lose(location)
  expect @model.restorable() == @model.files.keys().filter(name => not lost.has(name)).sorted()
  expect parity("rebuild").exit_code == if lost.is_empty() { 0 } else { 1 }
  expect listed_as("damaged") == lost
  for name in lost { @remove(name) }
}

fn History.take_step(edit self) {
  match @rng.below(10) {
    0 | 1 => @add_drive()
    2 => if @rng.choice(@model.files.keys()) is some(name) { @remove(name) }
    3 => @protect()
    4 => @lose_and_rebuild(locations[@rng.below(4)])
    else => @put()
  }
}

fn play(seed: u64) {
  with_tool(() => {
    var history = History { rng: random.new(seed) }
    history.add_drive()
    for _ in 0..25 {
      history.take_step()
      history.model.expect_agrees()
    }

    _ = ok("check")
    history.model.expect_survives_any_loss()
    for location in locations {
      history.lose_and_rebuild(location)
      history.model.expect_agrees()
    }
  })
}

test "any history keeps the rules" with scenarios {
  set_time_limit(120s)
  play(u64(each(0..30)))
}
