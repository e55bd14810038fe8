import random
import server/scenarios { CommandResult }
import ./helpers/flaws { Trial, expect_restores_just, for_each_trial }
import ./helpers/rows { Role, all_drives, arrange, stop_a_put }
import ./helpers/scene {
  differences, drives_that_are, expect_survives_any_loss, files_in, flip_bit, listed_as, lose,
  make_link, ok, one_photo, overfull, parity, refused, restored, rot_only_block, set_files, shoot,
  two_weddings, what_if, with_tool,
}
import ./helpers/sectors { break_sector, eight_photos, expect_all_eight, with_bad_sectors }
import ./helpers/stopping { any_stop, kill_when, parity_stopped, stop_at_each_step }

test "a drive, and then its whole location, is replaced by drives of other sizes" with scenarios {
  with_tool(() => {
    for drive in ["home/a 1MB", "home/b 1MB", "studio/c 3MB"] { _ = ok("add {drive}") }
    for name in ["vows", "cake"] { scenarios.write_file("ann/{name}.cr3", "{name}\n") }
    expect ok("put ann") == "Stored 2 files (10 B).\n"
    expect ok("replace studio studio/d 500kB studio/e 1MB --plan") == """
      Group      Band  Data    Parity    Origin
      1      457.9 kB  home/a  studio/d  from group 1, on a new drive
      2      482.4 kB  home/a  studio/e  from group 1, on a new drive
      3      457.9 kB  home/b  studio/e  from group 2, on a new drive
      4      482.4 kB  home/b  none      new

      With parity: 1.4 MB, was 1.9 MB
      Unprotected: 482.4 kB, was 968.9 kB

        Copy  From      To        File
      8.2 kB  studio/c  studio/d  (bands)
      8.2 kB has to be copied.

      """

    expect ok("replace home/a home/big 2MB") == """
      Group      Band  Data      Parity    Origin
      1      940.2 kB  home/big  studio/c  from group 1, on a new drive
      2      940.2 kB  home/b    studio/c  from group 2, unchanged
      3      960.7 kB  studio/c  home/big  from group 3, now with parity
      4        8.2 kB  studio/c  none      from group 3, unchanged

      With parity: 2.8 MB, was 1.9 MB
      Unprotected: 8.2 kB, was 968.9 kB

        Copy  From    To        File
      8.2 kB  home/a  home/big  (bands)
      8.2 kB has to be copied.
      Replaced home/a with home/big.

      """

    for path in ["a/blocks", "big/blocks", "big/catalog", "b/blocks", "b/catalog"] {
      scenarios.write_file("pool/home/{path}", "")
    }

    expect ok("replace home flat/x 1MB flat/y 2MB") == """
      Group      Band  Data      Parity    Origin
      1      940.2 kB  flat/x    studio/c  from group 1, on a new drive
      2      940.2 kB  flat/y    studio/c  from group 2, on a new drive
      3      960.7 kB  studio/c  flat/y    from group 3, on a new drive
      4        8.2 kB  studio/c  none      from group 4, unchanged

      With parity: 2.8 MB, was 2.8 MB
      Unprotected: 8.2 kB, was 8.2 kB

        Copy  From      To      File
      8.2 kB  home/big  flat/x  (bands)
      8.2 kB has to be copied.
      Replaced home with flat/x, flat/y.

      """
    expect ok("check") == "2 files (10 B) can be restored, and 0 can't.\n"
  })
}

test "a plan lists bands, mirrors and moves, needs no drive to be ready and writes nothing"
    with scenarios {
  with_tool(() => {
    overfull()
    for location in ["studio", "aunt"] { lose(location) }
    before = files_in("pool")
    expect ok("replace aunt bank/x 200kB bank/y 100kB --plan").ends_with("""
         Copy  From    To      File
      57.2 kB  aunt/c  bank/x  (bands)
      40.9 kB  home/a  bank/y  bob/0.raw
      16.4 kB  home/a  bank/y  bob/1.raw
      24.5 kB  home/a  bank/x  bob/1.raw
      139.0 kB has to be copied.

      """)
    expect differences(files_in("pool"), before) == []
  })
}

test "malformed arguments are a usage error" with scenarios {
  with_tool(() => {
    arguments = each(
      "home",
      "home h/x",
      "home h/x 1MB h/y",
      "home x 1MB",
      "home h/x 99kB",
      "Home h/x 1MB",
      "home/ h/x 1MB",
      "home/a/b h/x 1MB",
    )
    expect parity("replace {arguments}").exit_code == 2
  })
}

const refusals: List<(Text, Text)> = [
  ("bank bank/x 1MB", "the pool has no drive or location called bank"),
  ("home/b home/x 1MB", "the pool has no drive or location called home/b"),
  ("home/a home/a 1MB", "the pool already has home/a"),
  ("home home/x 1MB home/x 1MB", "home/x is named twice"),
  ("home home/x 1MB bank/y 1MB", "the new drives have to be at one location"),
  ("home/a bank/x 1MB", "home has other drives, so the new ones have to be there too"),
  ("home aunt/x 1MB", "the pool already has drives at aunt: choose home, or a new location"),
  (
    "aunt aunt/x 100kB",
    "the new drives have less room than aunt, and ann/0.raw reaches above them",
  ),
]

test "a replace that breaks a rule says why, and changes nothing" with scenarios {
  run_as_written()
  with_tool(() => {
    two_weddings()
    for drive in ["home/d", "aunt/e"] { _ = ok("add {drive} 100kB") }
    before = files_in("pool")
    for (arguments, reason) in refusals {
      expect parity("replace {arguments} --plan") == refused(reason)
      expect parity("replace {arguments}") == refused(reason)
    }

    expect differences(files_in("pool"), before) == []
  })
}

test "each new drive needs room for the catalog" with scenarios {
  run_as_written()
  with_tool(() => {
    for drive in ["home/a", "studio/b"] { _ = ok("add {drive} 1MB") }
    folder = "x".repeat(200)
    shoot(folder, List.filled(45, 0))
    _ = ok("put {folder}")
    expect parity("replace home home/x 1MB home/y 100kB --plan")
      == refused("home/y is too small to hold a catalog of 45 files")
  })
}

test "every other drive has to be ready, and a new one's folder free" with scenarios {
  run_as_written()
  with_tool(() => {
    two_weddings()
    set_files("pool/bank/x", files_in("pool/aunt/c"))
    expect parity("replace home bank/x 1MB") == refused("the folder bank/x already holds a drive")

    make_link("pool/flat", to: "studio")
    outcome = parity("replace home flat/x 1MB")
    expect (outcome.exit_code, outcome.stdout) == (1, "")

    lose("aunt")
    expect parity("replace home home/x 1MB") == refused("aunt/c is missing: rebuild the pool first")
  })
}

type Trouble = nothing | missing | old_copy | faulty

test "a drive is replaced in any state, and its folder is left as it was" with scenarios {
  run_as_written()
  with_tool(() => {
    two_weddings()
    drive = each("home/a", "studio/b", "aunt/c")
    earlier = files_in("pool/{drive}")

    // Bob's blocks are free now, but the parity of Ann's still depends on them.
    _ = ok("remove bob")
    match each(Trouble.all) {
      :nothing => {}
      :missing => lose(drive)
      :old_copy => set_files("pool/{drive}", earlier)
      :faulty => {
        flip_bit("pool/{drive}/blocks", 6 * 4096)
        _ = parity("check")
        expect drives_that_are("faulty") == [drive]
      }
    }

    before = files_in("pool/{drive}")
    blocks = files_in("pool").filter((path, _) => path.ends_with("/blocks"))
    expect ok("replace {drive} bank/x 100kB bank/y 300kB")
      .ends_with("Replaced {drive} with bank/x, bank/y.\n")
    expect blocks.keys().filter(path => files_in("pool")[path] != blocks[path]) == []
    expect not ok("status").contains(drive) and drives_that_are("ready").size == 4
    _ = ok("check")
    expect_survives_any_loss(["ann"])

    for command in ["put bob", "add bank/z 100kB", "rebuild", "replace bank/x bank/w 200kB"] {
      _ = ok(command)
    }

    expect_survives_any_loss(["ann", "bob"])
    expect files_in("pool/{drive}") == before
  })
}

test "a retired drive's name can't be used again, though its location's can" with scenarios {
  with_tool(() => {
    two_weddings()
    _ = ok("replace home bank/x 300kB")
    lose("home")
    for command in ["add", "plan", "replace bank"] {
      expect parity("{command} home/a 1MB")
        == refused("home/a has been replaced, and its name can't be used again")
    }

    expect parity("replace home bank/y 1MB") == refused("home has been replaced already")
    _ = ok("replace bank home/y 300kB")
    expect_survives_any_loss(["ann", "bob"])
  })
}

test "room that's left over protects files, and those that it can't are named" with scenarios {
  with_tool(() => {
    overfull()
    expect ok("replace aunt aunt/x 150kB")
      .ends_with("Replaced aunt with aunt/x.\nbob/1.raw is unprotected.\n")
    _ = ok("replace studio bank/y 300kB")
    expect listed_as("protected").size == 3
    expect_survives_any_loss(["ann", "bob"])
  })
}

test "a drive is kept if a file can't be recovered, and is ready if it turns up" with scenarios {
  with_tool(() => {
    overfull()
    home = files_in("pool/home")
    lose("home")
    before = files_in("pool")
    outcome = parity("replace home bank/x 300kB")
    expect outcome.exit_code == 1 and outcome.stderr.contains("--allow-loss")
    expect outcome.stdout
      == "{ok("replace home bank/x 300kB --plan")}Lost: bob/0.raw\nLost: bob/1.raw\n"
    expect differences(files_in("pool"), before) == []

    set_files("pool/home", home)
    _ = ok("status")
    _ = ok("replace home bank/x 300kB")
  })
}

test "with --allow-loss, what's lost is listed as damaged, and isn't lost twice" with scenarios {
  with_tool(() => {
    overfull()
    lose("home")
    plan = ok("replace home bank/x 300kB --plan")
    lost = "Lost: bob/0.raw\nLost: bob/1.raw\n"
    damaged = "bob/0.raw is damaged.\nbob/1.raw is damaged.\n"
    expect parity("replace home bank/x 300kB --allow-loss")
      == CommandResult { exit_code: 1, stdout: "{plan}{lost}Replaced home with bank/x.\n{damaged}" }
    expect ok("replace bank bank/y 300kB")
      .ends_with("copied.\nReplaced bank with bank/y.\n{damaged}")
    _ = ok("replace aunt aunt/z 100kB --allow-loss")
    expect_survives_any_loss(["ann"])
  })
}

test "a damaged file is whole again if the old drive that had it has turned up" with scenarios {
  with_tool(() => {
    overfull()
    home = files_in("pool/home")
    lose("home")
    expect parity("rebuild --allow-loss").exit_code == 1
    expect listed_as("damaged").size == 2
    set_files("pool/home", home)
    _ = ok("replace home home/x 300kB")
    expect listed_as("damaged") == [] and restored().size == 3
  })
}

test "a call that fails costs no file, even with --allow-loss" with scenarios {
  set_time_limit(120s)
  run_as_written()
  with_tool(() => {
    for drive in ["home/a 110kB", "studio/b 100kB"] { _ = ok("add {drive}") }
    shoot("ann", [16 * 4088])
    _ = ok("put ann --allow-unprotected")
    files = restored()

    var errors_on_old = 0
    _ = stop_at_each_step("replace home bank/x 110kB --allow-loss", :failing_call, attempt => {
      expect differences(restored(), files) == []

      outcome = attempt.outcome
      if outcome.stderr.contains("studio/b") { expect outcome.exit_code == 1 }
      if outcome.stderr.contains("pool/home") {
        expect outcome.exit_code == 0
        errors_on_old += 1
      }
    })

    expect errors_on_old > 0
  })
}

test "any drive of a half-written row can be replaced, whatever else is in it" with scenarios {
  set_time_limit(120s)
  run_as_written()
  with_tool(() => {
    kept = arrange([:kept, each(Role.all), :free])
    location = each("home", "studio", "aunt", "bank")
    var rng = random.new(u64(each(0..3)))
    stop_a_put(edit rng)

    command = "replace {location} {location}/x 100kB"
    for _ in 0..6 {
      what_if(() => {
        _ = parity_stopped(command, any_stop(edit rng), after: rng.below(90))
        expect_survives_any_loss(kept.map(name => name[..]))
      })
    }

    _ = ok(command)
    scenarios.power_loss()
    expect drives_that_are("ready").size == 4 and not parity("check").stdout.contains("to rebuild")
    expect_survives_any_loss(kept.map(name => name[..]))
  })
}

test "no journal outlasts a replace, even one whose write hadn't begun" with scenarios {
  run_as_written()
  with_tool(() => {
    two_weddings()
    shoot("cat", [4088])
    kill_when("put cat", () => files_in("pool/studio/b").has("journal"))
    _ = ok("replace aunt bank/x 100kB")
    expect not files_in("pool/studio/b").has("journal")
  })
}

test "drives that have slid down can be filled, whatever was on them" with scenarios {
  with_tool(() => {
    for drive in ["home/a 200kB", "studio/b 300kB", "home/c 150kB"] { _ = ok("add {drive}") }
    shoot("ann", [14 * 4088])
    shoot("bob", [49 * 4088])
    shoot("cat", [26 * 4088])
    for command in [
      "put ann bob",
      "remove bob",
      "replace home/a home/x 100kB",
      "put cat",
      "check",
    ] {
      _ = ok(command)
    }

    expect_survives_any_loss(["ann", "cat"])
  })
}

// The rest of these tests have rot or bad sectors.

test "a faulty drive that stays is mended without a word" with scenarios {
  with_tool(() => {
    one_photo()
    rot_only_block("home/a")
    expect parity("check").exit_code == 1
    expect ok("replace studio/b studio/n 1MB") == """
      Group      Band  Data    Parity    Origin
      1      940.2 kB  home/a  studio/n  from group 1, on a new drive

      With parity: 940.2 kB, was 940.2 kB
      Unprotected: 0 B, was 0 B

        Copy  From      To        File
      4.1 kB  studio/b  studio/n  (bands)
      4.1 kB has to be copied.
      Replaced studio/b with studio/n.

      """
    _ = ok("check")
  })
}

test "rot that nobody had seen is mended, even outside the old drive's groups" with scenarios {
  run_as_written()
  with_tool(() => {
    two_weddings()
    flip_bit("pool/{each("home/a", "studio/b")}/blocks", each(2, 20) * 4096)
    _ = ok("replace aunt bank/x 100kB")
    _ = ok("check")
    expect_survives_any_loss(["ann", "bob"])
  })
}

test "a rotten file that would be mirrored or moved is lost, but no other is read" with scenarios {
  with_tool(() => {
    overfull()
    flip_bit("pool/home/a/blocks", 38 * 4096)
    _ = ok("replace aunt aunt/x 100kB")

    command = each("replace studio bank/y 300kB", "replace aunt bank/y 200kB")
    expect parity(command).stdout.ends_with("copied.\nLost: bob/0.raw\n")
    expect parity("{command} --allow-loss").exit_code == 1
    expect listed_as("damaged") == ["bob/0.raw"]
    expect listed_as("protected") == ["ann/0.raw", "bob/1.raw"]
  })
}

test "a check, or a rebuild that stops, doesn't hold up the replace that saves all" with scenarios {
  with_bad_sectors(() => {
    eight_photos()
    flip_bit("pool/studio/b/blocks", 409_600)
    _ = parity("check")
    expect drives_that_are("faulty") == ["home/a", "studio/b"]

    stopped = parity("rebuild")
    expect stopped.exit_code == 1
    expect stopped.stderr.ends_with("parity: home/a can't be read in full: use replace on it\n")

    expect parity("replace home/a home/n 1GB").exit_code == 0
    _ = ok("check")
    expect listed_as("protected").size == 8
    expect_all_eight()
  })
}

test "a lost location is replaced beside a bad sector, whose drive is next" with scenarios {
  with_bad_sectors(() => {
    eight_photos()
    lose("studio")
    kept = parity("replace studio flat/x 1GB")
    expect kept.exit_code == 1 and kept.stdout.ends_with("copied.\nLost: w/0.raw\n")

    outcome = parity("replace studio flat/x 1GB --allow-loss")
    expect outcome.exit_code == 1 and outcome.stdout.contains("Replaced studio with flat/x.\n")
    expect outcome.stderr.ends_with("parity: home/a can't be read in full: replace it next\n")
    expect (drives_that_are("faulty"), drives_that_are("ready")) == (["home/a"], ["flat/x"])

    expect parity("replace home/a home/n 1GB").exit_code == 0
    expect (listed_as("damaged"), listed_as("protected").size) == (["w/0.raw"], 7)
    lose("home")
    expect restored().size == 7
  })
}

test "a stale drive stops a replace, even if it's faulty too" with scenarios {
  with_bad_sectors(() => {
    two_weddings()
    break_sector("home/a", 20)
    _ = parity("check")
    flip_bit("pool/home/a/catalog", 30)
    expect parity("replace aunt aunt/x 100kB") == refused("home/a is stale: rebuild the pool first")
  })
}

test "an unprotected file isn't given up before its own drive is replaced" with scenarios {
  with_bad_sectors(() => {
    overfull()
    break_sector("home/a", 38)
    _ = parity("check")
    before = files_in("pool/home/a")
    expect parity("replace aunt aunt/x 100kB").exit_code == 1
    expect (drives_that_are("faulty"), listed_as("damaged")) == (["home/a"], [])
    expect not differences(files_in("pool/home/a"), before).has("blocks")
    expect parity("replace home home/x 300kB").stdout.ends_with("Lost: bob/0.raw\n")
  })
}

test "no file is moved beside a bad sector, even one in a row that's free" with scenarios {
  with_bad_sectors(() => {
    // Cat's second file will move to rows 0 to 3 of home/a, and Bob's first is in row 0 of aunt/c.
    for drive in ["home/a 300kB", "studio/b 100kB", "aunt/c 100kB"] { _ = ok("add {drive}") }
    shoot("ann", [14 * 4088])
    shoot("bob", [1, 13 * 4088])
    shoot("cat", [40 * 4088, 4 * 4088])
    _ = ok("put ann bob cat --allow-unprotected")
    _ = ok("remove ann bob/1.raw cat/0.raw")
    break_sector("studio/b", each(0, 1))

    outcome = parity("replace aunt aunt/x 110kB")
    expect outcome.exit_code == 1
    expect outcome.stderr.ends_with("replace it next, and then run protect\n")
    expect (drives_that_are("faulty"), listed_as("unprotected")) == (["studio/b"], ["cat/1.raw"])

    expect parity("replace studio studio/x 100kB").exit_code == 0
    _ = ok("protect")
    expect listed_as("protected") == ["bob/0.raw", "cat/1.raw"]
    _ = ok("check")
  })
}

test "a journal is kept while it stands in for parity that can't be read" with scenarios {
  with_bad_sectors(() => {
    kept = arrange([:kept, :kept, :free])
    var rng = random.new(1)
    stop_a_put(edit rng)
    for drive in ["home/d", "studio/d"] { break_sector(drive, 0) }

    for (location, exit_code) in [("aunt", 1), ("studio", 1), ("home", 0)] {
      expect parity("replace {location} {location}/x 100kB").exit_code == exit_code
      expect restored().size == 2
    }

    expect_survives_any_loss(kept.map(name => name[..]))
  })
}

// Replaces a drive with one at its own location, and returns the exit code.
fn replace_one(drive: Str, allows_loss: Bool = false) -> Int {
  location = drive.cut('/').0
  outcome =
    parity("replace {drive} {location}/x 100kB{if allows_loss { " --allow-loss" } else { "" }}")
  expect outcome.stdout.contains("Replaced {drive} with")
  outcome.exit_code
}

// Replaces a drive, and then each one that's left faulty.
fn replace_in_turn(trial: Trial, first: Str) {
  (whole, lost) = (trial.files(are_lost: false), trial.files(are_lost: true))
  var unreadable = all_drives.filter(drive => {
    drive != first and trial.flaws.any(flaw => flaw.is_sector and flaw.drive == drive)
  })

  exit_code = replace_one(first, allows_loss: not lost.is_empty())
  expect (exit_code == 0) == (unreadable.is_empty() and lost.is_empty())
  loop {
    expect drives_that_are("faulty") == unreadable and listed_as("damaged") == lost
    expect_restores_just(whole)
    next = unreadable.pop() else break
    expect (replace_one(next) == 0) == unreadable.is_empty()
  }

  expect listed_as("protected") == whole
  expect_survives_any_loss(whole.map(name => name.cut('/').0))
}

test "replace saves all that can be saved, whether or not check has run" with scenarios {
  set_time_limit(300s)
  run_as_written()
  is_checked = each(false, true)
  var rng = random.new(2)
  for_each_trial(trial => {
    if is_checked { _ = parity("check") }
    replace_in_turn(trial, trial.away.first() else all_drives[rng.below(4)])
  })
}
