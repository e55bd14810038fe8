// Bad sectors, which the fake disk doesn't have. A block that begins with `scar` can't be read, so
// it goes wherever its file is moved, and comes back with the disk after `what_if`.
import system
import server/scenarios
import ./main
import ./scene { drives_that_are, listed_as, files_in, flip_bit, lose, ok, parity, restored, shoot }

const scar = "this sector is bad"

type ScarredDisk {}

ScarredDisk is Disk {
  forward open,
    open_like,
    open_to_change,
    open_above,
    save_target,
    draft,
    draft_in_turn,
    draft_like,
    create_to_replace,
    publish,
    copy_range,
    read_at,
    write_at,
    sync,
    sync_yielding,
    resize,
    reserve,
    truncate_and_reopen,
    size,
    stat_file,
    lock,
    is_locked,
    sync_parent,
    unlink,
    keep_open,
    free_space,
    close,
    real_path

  fn read_at_yielding(self, f: system.OpenFile, at: Int, edit into: [u8]) -> Disk.read_at_yielding {
    answer = Disk.read_at_yielding(f, at, edit into)
    :ok(size) = answer else return answer
    if into[..size].chunks(4096).any(block => block.starts_with(scar)) { return :failed(:other) }
    answer
  }
}

fn scarred_main() -> u8 {
  with Disk = ScarredDisk {} { main.main() }
}

pub fn with_bad_sectors(scene: fn()) { scenarios.run(scarred_main, autostart: false, scene) }

pub fn break_sector(drive: Str, block: Int) {
  path = "pool/{drive}/blocks"
  var contents = scenarios.read_file_bytes(path) else panic("{drive} is missing")
  contents.grow_to((block + 1) * 4096, 0)
  contents[block * 4096..][..scar.size].copy_from(scar)
  scenarios.write_file(path, contents)
}

// Eight photos are on home/a, and the first of them, w/0.raw, has a bad sector.
fn eight_photos() {
  for drive in ["home/a", "studio/b"] { _ = ok("add {drive} 1GB") }
  shoot("w", List.filled(8, 500_000))
  _ = ok("put w")
  break_sector("home/a", 1)
}

fn expect_all_eight() {
  _ = restored()
  is_same = files_in("out/w") == files_in("w")
  expect is_same
}

test "a bad sector doesn't hide the block that makes up for rot elsewhere" with scenarios {
  with_bad_sectors(() => {
    eight_photos()
    flip_bit("pool/studio/b/blocks", 409_600)
    expect_all_eight()
  })
}

test "without parity, a bad sector costs just its own photo" with scenarios {
  with_bad_sectors(() => {
    eight_photos()
    lose("studio")
    expect parity("check").stdout
      .ends_with("rebuild.\nLost: w/0.raw\n7 files (3.5 MB) can be restored, and 1 can't.\n")
    expect restored().size == 7
  })
}

test "a check, or a rebuild that stops, doesn't hold up the replace that saves all" with scenarios {
  with_bad_sectors(() => {
    eight_photos()
    flip_bit("pool/studio/b/blocks", 409_600)
    _ = parity("check")
    expect drives_that_are("faulty") == ["home/a", "studio/b"]

    stopped = parity("rebuild")
    expect stopped.exit_code == 1
    expect stopped.stderr.ends_with("parity: home/a can't be read in full: use replace on it\n")

    expect parity("replace home/a home/n 1GB").exit_code == 0
    _ = ok("check")
    expect listed_as("protected").size == 8
    expect_all_eight()
  })
}

test "a lost location is replaced beside a bad sector, whose drive is next" with scenarios {
  with_bad_sectors(() => {
    eight_photos()
    lose("studio")
    kept = parity("replace studio flat/x 1GB")
    expect kept.exit_code == 1 and kept.stdout.ends_with("copied.\nLost: w/0.raw\n")

    outcome = parity("replace studio flat/x 1GB --allow-loss")
    expect outcome.exit_code == 1 and outcome.stdout.contains("Replaced studio with flat/x.\n")
    expect outcome.stderr.ends_with("parity: home/a can't be read in full: replace it next\n")
    expect (drives_that_are("faulty"), drives_that_are("ready")) == (["home/a"], ["flat/x"])

    expect parity("replace home/a home/n 1GB").exit_code == 0
    expect (listed_as("damaged"), listed_as("protected").size) == (["w/0.raw"], 7)
    lose("home")
    expect restored().size == 7
  })
}
