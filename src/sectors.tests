// Bad sectors, which the fake disk doesn't have. A block that begins with `scar` can't be read, so
// it goes wherever its file is moved, and comes back with the disk after `what_if`.
import random
import system
import server/scenarios
import ./main
import ./rows { arrange, stop_a_put }
import ./scene {
  differences, drives_that_are, expect_survives_any_loss, files_in, flip_bit, listed_as, lose, ok,
  overfull, parity, refused, restored, set_files, shoot, two_weddings,
}

const scar = "this sector is bad"

type ScarredDisk {}

ScarredDisk is Disk {
  forward open,
    open_like,
    open_to_change,
    open_above,
    save_target,
    draft,
    draft_in_turn,
    draft_like,
    create_to_replace,
    publish,
    read_at,
    write_at,
    sync,
    sync_yielding,
    resize,
    reserve,
    truncate_and_reopen,
    size,
    stat_file,
    lock,
    is_locked,
    sync_parent,
    unlink,
    keep_open,
    free_space,
    close,
    real_path

  // This has a copy fall back on reading.
  fn copy_range(
    self,
    _from: system.OpenFile,
    _at: Int,
    _to: system.OpenFile,
    _to_at: Int,
    _count: Int,
  ) -> Disk.copy_range {
    :failed(:invalid)
  }

  fn read_at_yielding(self, f: system.OpenFile, at: Int, edit into: [u8]) -> Disk.read_at_yielding {
    answer = Disk.read_at_yielding(f, at, edit into)
    :ok(size) = answer else return answer
    if into[..size].chunks(4096).any(block => block.starts_with(scar)) { return :failed(:other) }
    answer
  }
}

fn scarred_main() -> u8 {
  with Disk = ScarredDisk {} { main.main() }
}

pub fn with_bad_sectors(scene: fn()) { scenarios.run(scarred_main, autostart: false, scene) }

pub fn break_sector(drive: Str, block: Int) {
  path = "pool/{drive}/blocks"
  var contents = scenarios.read_file_bytes(path) else panic("{drive} is missing")
  contents.grow_to((block + 1) * 4096, 0)
  contents[block * 4096..][..scar.size].copy_from(scar)
  scenarios.write_file(path, contents)
}

// Eight photos are on home/a, and the first of them, w/0.raw, has a bad sector.
fn eight_photos() {
  for drive in ["home/a", "studio/b"] { _ = ok("add {drive} 1GB") }
  shoot("w", List.filled(8, 500_000))
  _ = ok("put w")
  break_sector("home/a", 1)
}

fn expect_all_eight() {
  _ = restored()
  expect differences(files_in("out/w"), files_in("w")) == []
}

test "a bad sector doesn't hide the block that makes up for rot elsewhere" with scenarios {
  with_bad_sectors(() => {
    eight_photos()
    flip_bit("pool/studio/b/blocks", 409_600)
    expect_all_eight()
  })
}

test "without parity, a bad sector costs just its own photo" with scenarios {
  with_bad_sectors(() => {
    eight_photos()
    lose("studio")
    expect parity("check").stdout
      .ends_with("rebuild.\nLost: w/0.raw\n7 files (3.5 MB) can be restored, and 1 can't.\n")
    expect restored().size == 7
  })
}

test "a check, or a rebuild that stops, doesn't hold up the replace that saves all" with scenarios {
  with_bad_sectors(() => {
    eight_photos()
    flip_bit("pool/studio/b/blocks", 409_600)
    _ = parity("check")
    expect drives_that_are("faulty") == ["home/a", "studio/b"]

    stopped = parity("rebuild")
    expect stopped.exit_code == 1
    expect stopped.stderr.ends_with("parity: home/a can't be read in full: use replace on it\n")

    expect parity("replace home/a home/n 1GB").exit_code == 0
    _ = ok("check")
    expect listed_as("protected").size == 8
    expect_all_eight()
  })
}

test "a lost location is replaced beside a bad sector, whose drive is next" with scenarios {
  with_bad_sectors(() => {
    eight_photos()
    lose("studio")
    kept = parity("replace studio flat/x 1GB")
    expect kept.exit_code == 1 and kept.stdout.ends_with("copied.\nLost: w/0.raw\n")

    outcome = parity("replace studio flat/x 1GB --allow-loss")
    expect outcome.exit_code == 1 and outcome.stdout.contains("Replaced studio with flat/x.\n")
    expect outcome.stderr.ends_with("parity: home/a can't be read in full: replace it next\n")
    expect (drives_that_are("faulty"), drives_that_are("ready")) == (["home/a"], ["flat/x"])

    expect parity("replace home/a home/n 1GB").exit_code == 0
    expect (listed_as("damaged"), listed_as("protected").size) == (["w/0.raw"], 7)
    lose("home")
    expect restored().size == 7
  })
}

test "a rebuild that stops at a bad sector says which drives to replace" with scenarios {
  with_bad_sectors(() => {
    two_weddings()
    break_sector("home/a", 20)
    earlier = files_in("pool")
    lose("aunt")
    advice = "parity: home/a can't be read in full: use replace on aunt/c, and then on it\n"
    expect parity("rebuild").stderr.ends_with(advice)
    expect parity("replace home/a home/n 300kB").stderr.contains("aunt/c is unreliable")
    expect parity("replace aunt/c aunt/n 100kB").exit_code == 1
    expect parity("replace home/a home/n 300kB").exit_code == 0
    expect_survives_any_loss(["ann", "bob"])

    // A drive that was stale is copied by the second rebuild, which meets the sector sooner.
    set_files("pool", earlier)
    flip_bit("pool/home/a/catalog", 30)
    for _ in 0..2 {
      expect parity("rebuild").stderr.ends_with("use replace on it\n")
    }
  })
}

test "a stale drive stops a replace, even if it's faulty too" with scenarios {
  with_bad_sectors(() => {
    two_weddings()
    break_sector("home/a", 20)
    _ = parity("check")
    flip_bit("pool/home/a/catalog", 30)
    expect parity("replace aunt aunt/x 100kB") == refused("home/a is stale: rebuild the pool first")
  })
}

test "an unprotected file isn't given up before its own drive is replaced" with scenarios {
  with_bad_sectors(() => {
    overfull()
    break_sector("home/a", 38)
    _ = parity("check")
    before = files_in("pool/home/a")
    expect parity("replace aunt aunt/x 100kB").exit_code == 1
    expect (drives_that_are("faulty"), listed_as("damaged")) == (["home/a"], [])
    expect not differences(files_in("pool/home/a"), before).has("blocks")
    expect parity("replace home home/x 300kB").stdout.ends_with("Lost: bob/0.raw\n")
  })
}

test "no file is moved beside a bad sector, even one in a row that's free" with scenarios {
  with_bad_sectors(() => {
    // Cat's second file will move to rows 0 to 3 of home/a, and Bob's first is in row 0 of aunt/c.
    for drive in ["home/a 300kB", "studio/b 100kB", "aunt/c 100kB"] { _ = ok("add {drive}") }
    shoot("ann", [14 * 4088])
    shoot("bob", [1, 13 * 4088])
    shoot("cat", [40 * 4088, 4 * 4088])
    _ = ok("put ann bob cat --allow-unprotected")
    _ = ok("remove ann bob/1.raw cat/0.raw")
    break_sector("studio/b", each(0, 1))

    outcome = parity("replace aunt aunt/x 110kB")
    expect outcome.exit_code == 1
    expect outcome.stderr.ends_with("replace it next, and then run protect\n")
    expect (drives_that_are("faulty"), listed_as("unprotected")) == (["studio/b"], ["cat/1.raw"])

    expect parity("replace studio studio/x 100kB").exit_code == 0
    _ = ok("protect")
    expect listed_as("protected") == ["bob/0.raw", "cat/1.raw"]
    _ = ok("check")
  })
}

test "a journal is kept while it stands in for parity that can't be read" with scenarios {
  with_bad_sectors(() => {
    kept = arrange([:kept, :kept, :free])
    var rng = random.new(1)
    stop_a_put(edit rng)
    for drive in ["home/d", "studio/d"] { break_sector(drive, 0) }

    for (location, exit_code) in [("aunt", 1), ("studio", 1), ("home", 0)] {
      expect parity("replace {location} {location}/x 100kB").exit_code == exit_code
      expect restored().size == 2
    }

    expect_survives_any_loss(kept.map(name => name[..]))
  })
}
