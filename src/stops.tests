// Stops each command that changes a pool at every one of its steps, in each way. `simulate` only
// has time for a sample of these, and a rule such as the journal's matters at just a few of them.
import server/scenarios
import ./helpers/scene {
  Files, differences, drives_that_are, files_in, flip_bit, listed_as, locations, lose, ok, parity,
  restored, set_files, shoot, what_if, with_tool,
}
import ./helpers/sectors { break_sector, with_bad_sectors }
import ./helpers/stopping { Stop, kill_when, parity_stopped, stop_at_each_step }

// A command, and the files that the pool should have before and after it.
data Job {
  command: Text,
  before: Files,
  after: Files,
  safe: List<Text>,  // the files that can lose a location at every step
}

fn shot(folders: [Str]) -> Files {
  var files: Files = Map()
  for folder in folders {
    for name, contents in files_in(folder) { files["{folder}/{name}"] = contents }
  }

  files
}

// The pool has just these files, and none needs any one location.
fn expect_protected(files: Files) {
  expect listed_as("protected") == files.keys().sorted()
  for location in locations {
    what_if(() => {
      lose(location)
      expect differences(restored(), files) == []
    })
  }
}

// The command happened wholly or not at all, and nothing that's owed depends on one location.
fn Job.expect_no_harm(self, exit_code: Int) {
  now = restored()
  expect differences(now, @after) == [] or (differences(now, @before) == [] and exit_code != 0)

  protected = listed_as("protected")
  for location in locations {
    what_if(() => {
      lose(location)
      left = restored()
      expect protected.filter(name => left.get(name) != now.get(name)) == []

      // If the new catalog had only reached that location, the old one is in force again.
      owed = @safe + left.keys()
      expect owed.filter(name => {
        left.get(name) != @before.get(name) and left.get(name) != @after.get(name)
      }) == []
    })
  }
}

// Once any drive's blocks have changed, no earlier copy of a drive fits the others' parity.
fn expect_copies_are_stale(earlier: Files, stop: Stop) {
  now = files_in("pool")

  // A power cut also changes the rows that an earlier put left unsynced, but its journal has those.
  journal = "studio/b/journal"
  if stop is :power_cut(_) and earlier.has(journal) and now.has(journal) { return }

  drives = earlier.keys().filter_map(path => path.strip_suffix("/blocks").map(drive => "{drive}"))
  if drives.all(drive => now["{drive}/blocks"] == earlier["{drive}/blocks"]) { return }

  for drive in drives {
    what_if(() => {
      lose(drive)
      for path, contents in earlier {
        if path.starts_with("{drive}/") { scenarios.write_file("pool/{path}", contents) }
      }

      status = parity("status").stdout
      expect status.lines().any(line => line.starts_with(drive) and line.ends_with("stale"))
    })
  }
}

// Calls `inspect` after each stop of each kind, with the exit code, and then puts the disk back.
fn after_every_stop(command: Str, inspect: fn(Stop, Int)) {
  way = each(Stop.failing_call, :kill, :power_cut(0), :power_cut(1))
  steps = stop_at_each_step(command, way, attempt => {
    if attempt.was_stopped { inspect(attempt.stop, attempt.outcome.exit_code) }
  })

  expect steps > 10  // Even saving the catalog takes more steps than this.
}

// `finish` does what the user would then do to get the job done, after any rebuild.
fn Job.stop_at_every_step(self, finish: fn()) {
  earlier = files_in("pool")
  after_every_stop(@command, (stop, exit_code) => {
    @expect_no_harm(exit_code)
    expect_copies_are_stale(earlier, stop)

    if parity("status").exit_code != 0 { _ = ok("rebuild") }
    finish()
    scenarios.power_loss()
    _ = ok("check")
    expect_protected(@after)
  })
}

// Rows 0 to 13 are protected, on home/a and aunt/c, and home/a has 12 more that aren't.
fn add_small_drives() {
  for drive in ["home/a 150kB", "studio/b 100kB", "aunt/c 100kB"] { _ = ok("add {drive}") }
}

fn put_new(folder: Str, sizes: [Size]) {
  shoot(folder, sizes)
  _ = ok("put {folder} --allow-unprotected")
}

// Ann fills the protected rows of home/a, so what comes next goes beside her, on aunt/c.
fn fill_home_with_ann() {
  add_small_drives()
  put_new("ann", [14 * 4088])
}

test "a put can be stopped at any step" with scenarios {
  set_time_limit(300s)
  run_as_written()
  with_tool(() => {
    fill_home_with_ann()
    put_new("bob", [1])
    before = shot(["ann", "bob"])

    shoot("bob", [2 * 4088, 1])  // One replaces a file, and together they take two windows.
    job = Job {
      command: "put bob --replace",
      before,
      after: shot(["ann", "bob"]),
      safe: before.keys(),
    }

    job.stop_at_every_step(() => { _ = ok(job.command) })
  })
}

test "an add can be stopped at any step" with scenarios {
  set_time_limit(1200s)
  run_as_written()
  with_tool(() => {
    fill_home_with_ann()
    put_new("bob", [14 * 4088])
    put_new("cat", [3 * 4088, 1])

    // It mirrors two of Cat's rows, and the other two are moved.
    files = shot(["ann", "bob", "cat"])
    job = Job {
      command: "add bank/d 110kB",
      before: files,
      after: files,
      safe: ["ann/0.raw", "bob/0.raw"],
    }

    job.stop_at_every_step(() => {
      _ = ok(if ok("status").contains("bank/d") { "protect" } else { job.command })
    })
  })
}

test "a protect can be stopped at any step" with scenarios {
  set_time_limit(300s)
  run_as_written()
  with_tool(() => {
    fill_home_with_ann()
    put_new("bob", [14 * 4088])
    put_new("cat", [2 * 4088, 1])
    _ = ok("remove bob")

    files = shot(["ann", "cat"])
    job = Job { command: "protect", before: files, after: files, safe: ["ann/0.raw"] }
    job.stop_at_every_step(() => { _ = ok("protect") })
  })
}

// Leaves a put cut short where Ann depends on the journal: new blocks are beside hers, and the
// parity doesn't have them, or the other way around.
fn tear_a_put() {
  shoot("torn", [2 * 4088])
  kill_when("put torn", () => {
    lose("home")
    scenarios.remove_file("pool/studio/b/journal")
    not restored().has("ann/0.raw")
  })
}

test "a remove can be stopped at any step, even as it undoes an earlier put" with scenarios {
  set_time_limit(300s)
  run_as_written()
  with_tool(() => {
    fill_home_with_ann()
    put_new("bob", [1, 1])
    tear_a_put()

    job = Job {
      command: "remove bob",
      before: shot(["ann", "bob"]),
      after: shot(["ann"]),
      safe: ["ann/0.raw"],
    }

    job.stop_at_every_step(() => if ok("list").contains("bob") { _ = ok(job.command) })
  })
}

test "a rebuild can be stopped at any step, even when it needs the journal" with scenarios {
  set_time_limit(300s)
  run_as_written()
  with_tool(() => {
    fill_home_with_ann()
    tear_a_put()
    is_home_lost = each(true, false)
    if is_home_lost { lose("home") }

    // A pool that has lost one location can't spare another.
    files = shot(["ann"])
    job = Job {
      command: "rebuild",
      before: files,
      after: files,
      safe: if is_home_lost { [] } else { files.keys() },
    }

    job.stop_at_every_step(() => { _ = ok("rebuild") })
  })
}

fn drives_shown() -> List<Text> {
  status = parity("status").stdout
  status.lines().map(line => "{line.cut(' ').0}").filter(word => word.has('/'))
}

// The pool is left with the old drives or the new ones, and the job can be finished either way.
fn stop_replacing(place: Str, new: Str, files: Files) {
  job = Job {
    command: "replace {place} {new}",
    before: files,
    after: files,
    safe: listed_as("protected"),
  }

  old_drives = drives_shown()
  new_drives = old_drives.filter(label => not label.starts_with(place))
    + new.words().filter(word => word.has('/')).map(word => "{word}")
  after_every_stop(job.command, (stop, exit_code) => {
    job.expect_no_harm(exit_code)
    if drives_shown() == old_drives {
      expect exit_code != 0

      // Until the switch, only a drive that has failed to sync calls for a rebuild.
      if stop is :failing_call and drives_that_are("unreliable") != [] { _ = ok("rebuild") }
      _ = ok(job.command)
    } else {
      expect drives_shown() == new_drives
      if parity("status").exit_code != 0 { _ = ok("rebuild") }
      _ = ok("protect")
    }

    scenarios.power_loss()
    lose(place)
    _ = ok("check")
    expect_protected(files)
  })
}

test "a replace can be stopped at any step" with scenarios {
  set_time_limit(300s)
  run_as_written()
  with_tool(() => {
    fill_home_with_ann()
    put_new("bob", [12 * 4088])
    put_new("dan", [2 * 4088])
    put_new("cat", [3 * 4088, 1])
    _ = ok("remove dan")

    // It mirrors two of Cat's rows, and the other two are moved to where Dan was.
    stop_replacing("aunt", "bank/x 110kB", shot(["ann", "bob", "cat"]))
  })
}

test "a replace of a location that's lost can be stopped at any step" with scenarios {
  set_time_limit(300s)
  run_as_written()
  with_tool(() => {
    fill_home_with_ann()
    lose("home")
    stop_replacing("home", "bank/x 100kB bank/y 100kB", shot(["ann"]))
  })
}

test "a replace of a faulty drive, that has to mend another, can be stopped at any step"
    with scenarios {
  set_time_limit(1200s)
  run_as_written()
  with_tool(() => {
    fill_home_with_ann()
    flip_bit("pool/home/a/blocks", 7)
    _ = parity("check")
    flip_bit("pool/studio/b/blocks", 4096)
    stop_replacing("home", "bank/x 100kB", shot(["ann"]))
  })
}

test "a replace of the drive that has the journal can be stopped at any step" with scenarios {
  set_time_limit(300s)
  run_as_written()
  with_tool(() => {
    fill_home_with_ann()
    tear_a_put()
    stop_replacing("studio", "bank/x 100kB", shot(["ann"]))
  })
}

test "a replace that needs another drive's journal can be stopped at any step" with scenarios {
  set_time_limit(300s)
  run_as_written()
  with_tool(() => {
    fill_home_with_ann()
    tear_a_put()
    lose("home")
    stop_replacing("home", "bank/x 100kB", shot(["ann"]))
  })
}

test "a replace of the only location can be stopped at any step" with scenarios {
  set_time_limit(300s)
  run_as_written()
  with_tool(() => {
    _ = ok("add home/a 110kB")
    put_new("ann", [15 * 4088])
    command = "replace home bank/x 100kB bank/y 100kB"
    after_every_stop(command, (_, _) => {
      expect differences(restored(), shot(["ann"])) == []

      _ = ok(if drives_shown() == ["home/a"] { command } else { "rebuild" })
      scenarios.power_loss()
      lose("home")
      _ = ok("check")
      expect drives_shown() == ["bank/x", "bank/y"]
    })
  })
}

// What can be restored with every location, and without each.
fn restorable() -> List<Files> {
  var found: List<Files> = [restored()]
  for location in locations {
    what_if(() => {
      lose(location)
      found.push(restored())
    })
  }

  found
}

test "a replace beside a bad sector can be stopped at any step, and costs no file" with scenarios {
  set_time_limit(300s)
  run_as_written()
  with_bad_sectors(() => {
    fill_home_with_ann()
    put_new("bob", [4 * 4088])
    break_sector("home/a", 0)
    flip_bit("pool/studio/b/blocks", 2 * 4096)
    _ = parity("check")

    files = shot(["ann", "bob"])
    after_every_stop("replace aunt bank/x 100kB", (_, exit_code) => {
      expect differences(restored(), files) == []
        and exit_code != 0
        and listed_as("protected") == []
    })
  })
}

test "a check can be stopped at any step, and costs no file" with scenarios {
  set_time_limit(300s)
  run_as_written()
  with_tool(() => {
    fill_home_with_ann()
    put_new("bob", [1])
    tear_a_put()

    // A later one would undo the rot, along with what the put hadn't synced.
    scenarios.power_loss()
    flip_bit("pool/home/a/blocks", 5 * 4096)
    flip_bit("pool/studio/b/blocks", 6 * 4096)

    before = restorable()
    after_every_stop("check", (stop, exit_code) => {
      expect exit_code != 0 and drives_that_are("stale") == []
      for at, files in restorable() { expect differences(files, before[at]) == [] }

      // Unless a drive refused its own mark, it doesn't depend on another to stay faulty.
      if stop is not :failing_call and drives_that_are("faulty").has("studio/b") {
        what_if(() => {
          lose("home")
          expect drives_that_are("faulty") == ["studio/b"]
        })
      }

      _ = parity("check")
      scenarios.power_loss()
      faulty = drives_that_are("faulty")
      expect faulty.has("home/a") and faulty.has("studio/b")
    })
  })
}

test "a drive stays faulty until a rebuild has done all of its work" with scenarios {
  set_time_limit(300s)
  run_as_written()
  with_tool(() => {
    fill_home_with_ann()
    put_new("bob", [1, 1])

    // One of Bob's files can't be mended, and the first drive to be renewed misses the check.
    flip_bit("pool/aunt/c/blocks", 7)
    flip_bit("pool/studio/b/blocks", 9)
    flip_bit("pool/aunt/c/blocks", 4096)
    home = files_in("pool/home")
    lose("home")
    _ = parity("check")
    set_files("pool/home", home)

    after_every_stop("rebuild", (_, _) => {
      if drives_that_are("faulty") != ["aunt/c"] {
        expect listed_as("damaged") == ["bob/0.raw"]
        expect not parity("check").stdout.contains("to rebuild")
      }

      _ = parity("rebuild")
      expect listed_as("protected") == ["ann/0.raw", "bob/1.raw"]
    })
  })
}

test "commands that are killed again and again don't overfill a drive" with scenarios {
  set_time_limit(120s)
  run_as_written()
  with_tool(() => {
    fill_home_with_ann()
    put_new("x".repeat(200), List.filled(30, 0))  // The catalog now takes most of its room.
    shoot("bob", [2 * 4088])

    step = each(0..75)
    for _ in 0..8 { _ = parity_stopped("put bob", :kill, after: step) }
    for drive, capacity in Map.of_pairs([
      ("home/a", 150_000),
      ("studio/b", 100_000),
      ("aunt/c", 100_000),
    ]) {
      expect files_in("pool/{drive}").values().sum(contents => contents.size) <= capacity
    }
  })
}
