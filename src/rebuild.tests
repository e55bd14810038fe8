import random
import server/scenarios { CommandResult }
import ./helpers/flaws { Trial, for_each_trial }
import ./helpers/rows { all_drives }
import ./helpers/scene {
  add_three_drives, differences, expect_survives_any_loss, files_in, flip_bit, listed_as, lose, ok,
  parity, refused, set_files, shoot, two_weddings, with_tool,
}
import ./helpers/sectors { break_sector, with_bad_sectors }
import ./helpers/stopping { kill_when }

const all_whole = "6 files (178.2 kB) can be restored, and 0 can't.\n"

test "check reports a loss and changes nothing, and rebuild mends it" with scenarios {
  with_tool(() => {
    two_weddings()
    lose("aunt")
    before = files_in("pool")
    expect parity("check") == CommandResult {
      exit_code: 1,
      stdout: "aunt/c is missing.\naunt/c: 8 blocks to rebuild.\n{all_whole}",
    }

    expect differences(files_in("pool"), before) == []
    expect ok("rebuild") == "aunt/c: 8 blocks rebuilt.\n{all_whole}"
    expect ok("check") == all_whole
  })
}

// What a drive reads as. Blank blocks at its end needn't be in its file.
fn blocks_of(drive: Str) -> List<u8> {
  var blocks = scenarios.read_file_bytes("pool/{drive}/blocks") else panic("{drive} is missing")
  blocks.grow_to(300_000, 0)
  blocks
}

test "every location can be lost in turn" with scenarios {
  with_tool(() => {
    two_weddings()
    for drive in ["home/a", "studio/b", "aunt/c"] {
      before = blocks_of(drive)
      lose(drive)
      _ = ok("rebuild")
      expect blocks_of(drive) == before
    }
  })
}

test "a flipped bit is mended, in data or in parity" with scenarios {
  with_tool(() => {
    two_weddings()
    drive = each("home/a", "studio/b")
    flip_bit("pool/{drive}/blocks", 5000)
    expect parity("check").exit_code == 1
    expect ok("rebuild") == "{drive}: 1 block rebuilt.\n{all_whole}"
    expect_survives_any_loss(["ann", "bob"])
  })
}

type Mishap = old_copy | cut_short | bad_catalog | bad_journal

test "a stale drive is noticed, and brought up to date" with scenarios {
  with_tool(() => {
    two_weddings()
    earlier = files_in("pool/home")
    shoot("cat", [9000])
    _ = ok("put cat")
    match each(Mishap.all) {
      :old_copy => set_files("pool/home", earlier)
      :cut_short => scenarios.write_file("pool/home/a/blocks", "x")
      :bad_catalog => flip_bit("pool/home/a/catalog", 99)
      :bad_journal => scenarios.write_file("pool/studio/b/journal", "x")
    }

    expect not ok("list").contains("protected")
    _ = ok("rebuild")
    expect_survives_any_loss(["ann", "bob", "cat"])
  })
}

test "a drive that turns up after it was replaced is stale, though no file changed" with scenarios {
  with_tool(() => {
    two_weddings()
    (drive, removed, kept) = each(("aunt/c", "ann", "bob"), ("home/a", "bob", "ann"))
    _ = ok("remove {removed}")

    // The replacement is blank where the removed files were, so the parity no longer fits this one.
    original = files_in("pool/{drive}")
    lose(drive)
    _ = ok("rebuild")
    set_files("pool/{drive}", original)

    expect not ok("list").contains("protected")
    expect parity("remove {kept}") == refused("{drive} is stale: rebuild the pool first")
    _ = ok("rebuild")
    expect_survives_any_loss([kept])
  })
}

test "after two locations are lost, files are damaged until one turns up" with scenarios {
  with_tool(() => {
    two_weddings()
    found = each("home", "aunt")
    drives = files_in("pool/{found}")
    for location in ["home", "aunt"] { lose(location) }

    outcome = parity("rebuild --allow-loss")
    expect outcome.exit_code == 1 and outcome.stdout.contains("Lost: bob/0.raw")
    expect ok("list").count("damaged") == 5
    expect parity("status").stdout.ends_with("Damaged:     5 files (178.2 kB)\n")

    set_files("pool/{found}", drives)
    expect ok("rebuild").ends_with(all_whole)
    expect ok("list").count("protected") == 6
    expect_survives_any_loss(["ann", "bob"])
  })
}

test "a rebuild doesn't give up the photos on drives that are only unplugged" with scenarios {
  with_tool(() => {
    for drive in ["home/a", "studio/b", "aunt/c"] { _ = ok("add {drive} 1MB") }
    for folder in ["ann", "bob"] { shoot(folder, [5000]) }
    _ = ok("put ann")
    plugged_in = files_in("pool")
    for location in ["home", "studio"] { lose(location) }

    before = files_in("pool")
    expect parity("rebuild") == CommandResult {
      exit_code: 1,
      stdout: "Lost: ann/0.raw\n",
      stderr: "parity: 1 file can't be recovered without home/a, studio/b: put the missing drives back, or run rebuild --allow-loss\n",
    }

    expect differences(files_in("pool"), before) == [] and parity("put bob").exit_code == 1
    set_files("pool", plugged_in)
    _ = ok("put bob")
    expect_survives_any_loss(["ann", "bob"])
  })
}

test "two missing drives cost nothing if one had only blank blocks beside the other's"
    with scenarios {
  with_tool(() => {
    add_three_drives()
    shoot("ann", [5000])
    _ = ok("put ann")
    for location in ["home", "aunt"] { lose(location) }
    _ = ok("rebuild")
    expect_survives_any_loss(["ann"])
  })
}

test "a rebuild that was stopped never passes for finished, and can be done again" with scenarios {
  set_time_limit(120s)
  with_tool(() => {
    two_weddings()
    lose("aunt")
    _ = simulate(() => parity("rebuild"))
    if parity("status").exit_code != 0 { _ = ok("rebuild") }

    scenarios.power_loss()
    expect ok("check") == all_whole
  })
}

test "a copy of a drive from before a stopped put is stale" with scenarios {
  run_as_written()
  with_tool(() => {
    add_three_drives()
    shoot("ann", [38 * 4088])
    shoot("bob", [2 * 4088])
    _ = ok("put ann")
    earlier = files_in("pool/studio")

    // Bob's blocks are now beside Ann's, and the copy has neither their parity nor the journal.
    kill_when("put bob", () => files_in("pool/aunt/c")["blocks"].any(byte => byte != 0))
    set_files("pool/studio", earlier)
    expect listed_as("protected") == []
    _ = ok("rebuild")
    expect_survives_any_loss(["ann"])
  })
}

test "a rebuild that stops at a bad sector says which drives to replace" with scenarios {
  with_bad_sectors(() => {
    two_weddings()
    break_sector("home/a", 20)
    earlier = files_in("pool")
    lose("aunt")
    advice = "parity: home/a can't be read in full: use replace on aunt/c, and then on it\n"
    expect parity("rebuild").stderr.ends_with(advice)
    expect parity("replace home/a home/n 300kB").stderr.contains("aunt/c is unreliable")
    expect parity("replace aunt/c aunt/n 100kB").exit_code == 1
    expect parity("replace home/a home/n 300kB").exit_code == 0
    expect_survives_any_loss(["ann", "bob"])

    // A drive that was stale is copied by the second rebuild, which meets the sector sooner.
    set_files("pool", earlier)
    flip_bit("pool/home/a/catalog", 30)
    for _ in 0..2 {
      expect parity("rebuild").stderr.ends_with("use replace on it\n")
    }
  })
}

test "rebuild refuses just if the missing drives alone cost a file, rot or no rot" with scenarios {
  set_time_limit(300s)
  run_as_written()
  var rng = random.new(3)
  for_each_trial(drawn => {
    away = Set.of(drawn.away + [all_drives[rng.below(4)], all_drives[rng.below(4)]]).keys()
    if away.size == 4 { return }
    for drive in away { lose(drive) }

    before = files_in("pool")
    outcome = parity("rebuild")
    lost = Trial { ..drawn, flaws: [], away }.files(are_lost: true)
    expect outcome.stderr.contains("rebuild --allow-loss") == not lost.is_empty()
    if lost.is_empty() { return }

    expect (outcome.exit_code, outcome.stdout) == (1, lost.map(name => "Lost: {name}\n").join(""))
    expect differences(files_in("pool"), before) == []
  })
}
