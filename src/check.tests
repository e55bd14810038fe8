// What `check` finds, which drives it blames, and how that is remembered until a rebuild.
import random
import server/scenarios { CommandResult, main_host }
import ./helpers/flaws { Flaw, expect_restores_just, for_each_trial }
import ./helpers/rows { Role, all_drives, arrange, data_drives, stop_a_put }
import ./helpers/scene {
  differences, drives_that_are, expect_restores, expect_survives_any_loss, files_in, flip_bit,
  listed_as, lose, ok, one_photo, parity, refused, restored, rot_only_block, set_files, shoot,
  two_weddings, what_if, with_tool,
}
import ./helpers/sectors { eight_photos, with_bad_sectors }
import ./helpers/stopping { stop_at_each_step }

// home/a has two files, of a block each, and studio/b has their parity.
fn two_small_files() {
  for drive in ["home/a", "studio/b"] { _ = ok("add {drive} 1MB") }
  shoot("ann", [5, 5])
  _ = ok("put ann")
}

test "a file that check found lost isn't called protected" with scenarios {
  with_tool(() => {
    two_small_files()
    for drive in ["home/a", "studio/b"] { flip_bit("pool/{drive}/blocks", 0) }
    expect parity("check") == CommandResult {
      exit_code: 1,
      stdout: "Lost: ann/0.raw\n1 file (5 B) can be restored, and 1 can't.\n",
    }

    expect listed_as("at risk") == ["ann/0.raw", "ann/1.raw"]
    expect drives_that_are("faulty") == ["home/a", "studio/b"]
    expect parity("status").exit_code == 1

    expect parity("rebuild").exit_code == 1
    expect (listed_as("damaged"), listed_as("protected")) == (["ann/0.raw"], ["ann/1.raw"])
  })
}

test "a drive that has rotted is faulty, though it can be mended" with scenarios {
  with_tool(() => {
    two_small_files()
    drive = each("home/a", "studio/b")
    flip_bit("pool/{drive}/blocks", 0)
    whole = "2 files (10 B) can be restored, and 0 can't.\n"
    found = "{drive}: 1 block to rebuild.\n{whole}"
    expect parity("check") == CommandResult { exit_code: 1, stdout: found }

    expect listed_as("at risk") == ["ann/0.raw", "ann/1.raw"]
    expect drives_that_are("faulty") == [drive]
    expect parity("check") == CommandResult { exit_code: 1, stdout: "{drive} is faulty.\n{found}" }

    expect ok("rebuild") == "{drive}: 1 block rebuilt.\n{whole}"
    expect ok("check") == whole
    expect listed_as("protected") == ["ann/0.raw", "ann/1.raw"]
  })
}

test "put and get speak up about rot, but only check marks the drive" with scenarios {
  with_tool(() => {
    one_photo()
    rot_only_block("home/a")
    expect parity("put ann").exit_code == 1
    expect parity("get --to out") == CommandResult {
      stdout: "Restored 1 file (5 B).\n",
      stderr: "parity: home/a has a bad block: run check\n",
    }

    found = "home/a: 1 block to rebuild.\n1 file (5 B) can be restored, and 0 can't.\n"
    expect parity("check") == CommandResult { exit_code: 1, stdout: found }
    expect ok("list") == "at risk  5 B  ann/vows.cr3\n"
    expect parity("check") == CommandResult { exit_code: 1, stdout: "home/a is faulty.\n{found}" }
  })
}

// Leaves aunt/c faulty.
fn rot_aunt_and_check() {
  flip_bit("pool/aunt/c/blocks", 7)
  expect parity("check").exit_code == 1
}

test "a faulty drive puts just its own groups at risk, and holds up every change" with scenarios {
  with_tool(() => {
    two_weddings()
    rot_aunt_and_check()
    status = parity("status")
    expect status.exit_code == 1 and status.stdout.contains("Protected:   98.1 kB")
    expect status.stdout.contains("At risk:     114.5 kB")

    before = files_in("pool")
    expect parity(each("add bank/d 100kB", "put ann", "remove bob", "protect"))
      == refused("aunt/c is faulty: rebuild the pool first")
    expect parity("check").exit_code == 1
    expect differences(files_in("pool"), before) == []
  })
}

test "faulty drives' good blocks are still used, to mend each other too" with scenarios {
  with_tool(() => {
    two_weddings()
    rot_aunt_and_check()

    // The parity is beside one of aunt/c's free blocks, which can be trusted though it's faulty.
    flip_bit("pool/home/a/blocks", 4096)
    flip_bit("pool/studio/b/blocks", 13 * 4096)
    expect parity("check").exit_code == 1
    expect drives_that_are("faulty") == ["home/a", "studio/b", "aunt/c"]

    expect_restores(["ann", "bob"])
    _ = ok("rebuild")
    expect_survives_any_loss(["ann", "bob"])
  })
}

test "a copy from before the check doesn't clear a drive's mark" with scenarios {
  with_tool(() => {
    two_weddings()
    flip_bit("pool/aunt/c/blocks", 7)
    earlier = files_in("pool/aunt")
    expect parity("check").exit_code == 1

    lose("aunt")
    expect drives_that_are("missing") == ["aunt/c"]
    set_files("pool/aunt", earlier)
    expect drives_that_are("faulty") == ["aunt/c"]
  })
}

test "a drive that missed the rebuild doesn't bring the marks back" with scenarios {
  with_tool(() => {
    two_weddings()
    rot_aunt_and_check()
    drive = each("home/a", "aunt/c")
    earlier = files_in("pool/{drive}")
    _ = ok("rebuild")

    set_files("pool/{drive}", earlier)
    expect (drives_that_are("stale"), drives_that_are("faulty")) == ([drive], [])
    _ = ok("rebuild")
    _ = ok("status")
  })
}

test "a check that can't record a mark says so, and reports the rest" with scenarios {
  with_tool(() => {
    two_small_files()
    flip_bit("pool/home/a/blocks", 0)
    drives = each(["home/a"][..], ["studio/b"][..], ["home/a", "studio/b"][..])
    main_host().edit_disk(disk => disk.denied = drives.map(drive => "pool/{drive}/faulty-0"))

    expect parity("check") == CommandResult {
      exit_code: 1,
      stdout: "home/a: 1 block to rebuild.\n2 files (10 B) can be restored, and 0 can't.\n",
      stderr: drives
        .map(drive => {
          "parity: couldn't record on {drive} that home/a is faulty: pool/{drive}/faulty-0: access is denied\n"
        })
        .join(""),
    }

    expect drives_that_are("faulty").size == if drives.size == 2 { 0 } else { 1 }
  })
}

test "a drive that gives an error is the only one that a check may mark" with scenarios {
  set_time_limit(120s)
  run_as_written()
  with_tool(() => {
    two_weddings()
    _ = ok("remove bob")  // The parity beside Ann now depends on free blocks.

    var marked = Set<Text>()
    _ = stop_at_each_step("check", :failing_call, attempt => {
      outcome = attempt.outcome
      for drive in drives_that_are("faulty") {
        expect outcome.exit_code == 1 and outcome.stderr.contains("pool/{drive}/blocks")
        marked.add(drive)
      }
    })

    expect marked.size == 3
  })
}

// Some drives have rotted in one row of `arrange`'s pool, and one may be away for the check.
data RottenRow { roles: [Role; 3], row: Int, is_torn: Bool, rotten: List<Text>, away: Text? }

// Returns none for the parity drive.
fn RottenRow.role_of(self, drive: Text) -> Role? { @roles[try data_drives.find(drive)] }

// A journal stands in for a half-written row's parity and free blocks.
fn RottenRow.is_read(self, drive: Text) -> Bool {
  drive != @away and not (@is_torn and @role_of(drive) is none | some(:free))
}

// Expects the drives that are known to be bad to be faulty, and those that are good not to be.
fn RottenRow.expect_blames(self, faulty: [Text]) {
  seen = @rotten.filter(drive => @is_read(drive))
  for drive in data_drives {
    match @role_of(drive) {
      some(:kept) => expect faulty.has(drive) == seen.has(drive)
      some(:damaged) if @roles.has(:kept) => expect seen.has(drive) or not faulty.has(drive)
      else => expect not faulty.has(drive)
    }
  }

  // Rot in a free block or a damaged one can't always be told from rot in the parity.
  if seen.all(drive => @role_of(drive) is some(:kept)) { expect not faulty.has("studio/d") }
  can_work_out_parity = @away is not some(drive) or @role_of(drive) is some(:kept)
  if @rotten == ["studio/d"] and seen == @rotten and @roles.has(:kept) and can_work_out_parity {
    expect faulty == ["studio/d"]
  }
}

fn RottenRow.run(self, kept: [Text]) {
  for at, drive in @rotten { flip_bit("pool/{drive}/blocks", @row * 4096 + 100 + at) }
  (before, restorable) = (files_in("pool"), restored())

  if @away is some(drive) { lose(drive) }
  report = parity("check").stdout
  if @away is some(drive) {
    for path, contents in before {
      if path.starts_with("{drive}/") { scenarios.write_file("pool/{path}", contents) }
    }
  }

  faulty = drives_that_are("faulty")
  @expect_blames(faulty)
  expect drives_that_are("ready").size + faulty.size == 4
  expect (files_in("pool") == before) == faulty.is_empty()
  expect differences(restored(), restorable) == []

  // What's still called protected is, as far as this check could see.
  protected = listed_as("protected")
  expect protected.filter(name => report.contains("Lost: {name}")) == []
  if @away is none and not protected.is_empty() { expect_survives_any_loss(kept) }
}

test "whatever has rotted and whoever is away, check marks just what it has seen" with scenarios {
  set_time_limit(300s)
  run_as_written()
  with_tool(() => {
    roles = each(
      [Role.kept, :kept, :kept],
      [Role.free, :kept, :kept],
      [Role.kept, :free, :free],
      [Role.kept, :kept, :damaged],
      [Role.damaged, :free, :kept],
      [Role.free, :damaged, :free],
    )

    kept = arrange(roles)
    is_torn = roles.has(:free) and each(false, true)
    var rng = random.new(1)
    if is_torn { stop_a_put(edit rng) }

    // Only the first row of a damaged file is beyond mending.
    row = if roles.has(:damaged) { each(0, 1) } else { 0 }
    var choices: List<List<Text>> = [[]]
    for at, first in all_drives {
      choices.push([first])
      for second in all_drives[at + 1..] { choices.push([first, second]) }
    }

    for rotten in choices {
      for away in 0..=4 {
        rotten_row = RottenRow { roles, row, is_torn, rotten, away: all_drives.get(away) }
        what_if(() => rotten_row.run(kept))
      }
    }
  })
}

test "a check that marks a drive takes its turn with any other command" with scenarios {
  set_time_limit(120s)
  with_tool(() => {
    two_small_files()
    shoot("bob", [5])
    flip_bit("pool/home/a/blocks", 0)
    other = each("pool put bob", "pool rebuild", "pool status")
    scenarios.check_concurrent("pool check", other, reads: ["pool status", "pool list"])
  })
}

test "checks that run at the same time all record what they find" with scenarios {
  with_tool(() => {
    two_small_files()
    flip_bit("pool/home/a/blocks", 0)
    flip_bit("pool/studio/b/blocks", 4096)
    checks = List.filled_by(3, _ => scenarios.start_command("pool check"))
    for each in checks { expect (each.wait_for_exit(10s), each.stderr()) == (1, "") }
    expect drives_that_are("faulty") == ["home/a", "studio/b"]
  })
}

test "without parity, a bad sector costs just its own photo" with scenarios {
  with_bad_sectors(() => {
    eight_photos()
    lose("studio")
    expect parity("check").stdout
      .ends_with("rebuild.\nLost: w/0.raw\n7 files (3.5 MB) can be restored, and 1 can't.\n")
    expect restored().size == 7
  })
}

fn named_as_lost(report: Str) -> List<Text> {
  report.lines().filter_map(line => line.strip_prefix("Lost: ").map(name => "{name}"))
}

test "a bad sector counts as one bad block, to get and to check" with scenarios {
  set_time_limit(300s)
  run_as_written()
  for_each_trial(trial => {
    expect_restores_just(trial.files(are_lost: false))
    expect named_as_lost(parity("check").stdout) == trial.files(are_lost: true)
    expect_restores_just(trial.files(are_lost: false))

    // A flaw that's alone in its row is always noticed, and so is any bad sector.
    faulty = drives_that_are("faulty")
    for Flaw { drive, row, is_sector } in trial.flaws {
      is_free = data_drives.find(drive) is some(index) and trial.roles[index] is :free
      if is_sector or (trial.bad_in(row).size == 1 and not is_free) { expect faulty.has(drive) }
    }
  })
}
