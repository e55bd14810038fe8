// Bad sectors, which the fake disk doesn't have. A block that begins with `scar` can't be read, so
// it goes wherever its file is moved, and comes back with the disk after `what_if`.
import system
import server/scenarios
import ../main
import ./scene { differences, files_in, ok, restored, shoot }

const scar = "this sector is bad"

type ScarredDisk {}

ScarredDisk is Disk {
  forward open,
    open_like,
    open_to_change,
    open_above,
    save_target,
    draft,
    draft_in_turn,
    draft_like,
    create_to_replace,
    publish,
    read_at,
    write_at,
    sync,
    sync_yielding,
    resize,
    reserve,
    truncate_and_reopen,
    size,
    stat_file,
    lock,
    is_locked,
    sync_parent,
    unlink,
    keep_open,
    free_space,
    close,
    real_path

  // This has a copy fall back on reading.
  fn copy_range(
    self,
    _from: system.OpenFile,
    _at: Int,
    _to: system.OpenFile,
    _to_at: Int,
    _count: Int,
  ) -> Disk.copy_range {
    :failed(:invalid)
  }

  fn read_at_yielding(self, f: system.OpenFile, at: Int, edit into: [u8]) -> Disk.read_at_yielding {
    answer = Disk.read_at_yielding(f, at, edit into)
    :ok(size) = answer else return answer
    if into[..size].chunks(4096).any(block => block.starts_with(scar)) { return :failed(:other) }
    answer
  }
}

fn scarred_main() -> u8 {
  with Disk = ScarredDisk {} { main.main() }
}

pub fn with_bad_sectors(scene: fn()) { scenarios.run(scarred_main, autostart: false, scene) }

pub fn break_sector(drive: Str, block: Int) {
  path = "pool/{drive}/blocks"
  var contents = scenarios.read_file_bytes(path) else panic("{drive} is missing")
  contents.grow_to((block + 1) * 4096, 0)
  contents[block * 4096..][..scar.size].copy_from(scar)
  scenarios.write_file(path, contents)
}

// Eight photos are on home/a, and the first of them, w/0.raw, has a bad sector.
pub fn eight_photos() {
  for drive in ["home/a", "studio/b"] { _ = ok("add {drive} 1GB") }
  shoot("w", List.filled(8, 500_000))
  _ = ok("put w")
  break_sector("home/a", 1)
}

pub fn expect_all_eight() {
  _ = restored()
  expect differences(files_in("out/w"), files_in("w")) == []
}
