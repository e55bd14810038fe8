// What `check` finds is remembered until the pool is rebuilt.
import random
import server/scenarios { CommandResult }
import ./rows { Role, arrange, data_drives, stop_a_put }
import ./scene {
  drives_that_are, expect_survives_any_loss, files_in, flip_bit, listed_as, lose, ok, parity,
  restored, set_files, shoot, what_if, with_tool,
}

// home/a has two files, of a block each, and studio/b has their parity.
fn two_small_files() {
  for drive in ["home/a", "studio/b"] { _ = ok("add {drive} 1MB") }
  shoot("ann", [5, 5])
  _ = ok("put ann")
}

test "a file that check found lost isn't called protected" with scenarios {
  with_tool(() => {
    two_small_files()
    for drive in ["home/a", "studio/b"] { flip_bit("pool/{drive}/blocks", 0) }
    expect parity("check") == CommandResult {
      exit_code: 1,
      stdout: "Lost: ann/0.raw\n1 file (5 B) can be restored, and 1 can't.\n",
    }

    expect listed_as("at risk") == ["ann/0.raw", "ann/1.raw"]
    expect drives_that_are("faulty") == ["home/a", "studio/b"]
    expect parity("status").exit_code == 1

    expect parity("rebuild").exit_code == 1
    expect (listed_as("damaged"), listed_as("protected")) == (["ann/0.raw"], ["ann/1.raw"])
  })
}

test "a drive that has rotted is faulty, though it can be mended" with scenarios {
  with_tool(() => {
    two_small_files()
    drive = each("home/a", "studio/b")
    flip_bit("pool/{drive}/blocks", 0)
    whole = "2 files (10 B) can be restored, and 0 can't.\n"
    found = "{drive}: 1 block to rebuild.\n{whole}"
    expect parity("check") == CommandResult { exit_code: 1, stdout: found }

    expect listed_as("at risk") == ["ann/0.raw", "ann/1.raw"]
    expect drives_that_are("faulty") == [drive]
    expect parity("check") == CommandResult { exit_code: 1, stdout: "{drive} is faulty.\n{found}" }

    expect ok("rebuild") == "{drive}: 1 block rebuilt.\n{whole}"
    expect ok("check") == whole
    expect listed_as("protected") == ["ann/0.raw", "ann/1.raw"]
  })
}

const all_drives: List<Text> = ["home/d", "studio/d", "aunt/d", "bank/d"]

// Some drives have rotted in one row of `arrange`'s pool, and one may be away for the check.
data Trial { roles: [Role; 3], row: Int, is_torn: Bool, rotten: List<Text>, away: Text? }

// Returns none for the parity drive.
fn Trial.role_of(self, drive: Text) -> Role? { @roles[try data_drives.find(drive)] }

// A journal stands in for a half-written row's parity and free blocks.
fn Trial.is_read(self, drive: Text) -> Bool {
  drive != @away and not (@is_torn and @role_of(drive) is none | some(:free))
}

// Expects the drives that are known to be bad to be faulty, and those that are good not to be.
fn Trial.expect_blames(self, faulty: [Text]) {
  seen = @rotten.filter(drive => @is_read(drive))
  for drive in data_drives {
    match @role_of(drive) {
      some(:kept) => expect faulty.has(drive) == seen.has(drive)
      some(:damaged) if @roles.has(:kept) => expect seen.has(drive) or not faulty.has(drive)
      else => expect not faulty.has(drive)
    }
  }

  // Rot in a free block or a damaged one can't always be told from rot in the parity.
  if seen.all(drive => @role_of(drive) is some(:kept)) { expect not faulty.has("studio/d") }
  can_work_out_parity = @away is not some(drive) or @role_of(drive) is some(:kept)
  if @rotten == ["studio/d"] and seen == @rotten and @roles.has(:kept) and can_work_out_parity {
    expect faulty == ["studio/d"]
  }
}

fn Trial.run(self, kept: [Text]) {
  for at, drive in @rotten { flip_bit("pool/{drive}/blocks", @row * 4096 + 100 + at) }
  (before, restorable) = (files_in("pool"), restored())

  if @away is some(drive) { lose(drive) }
  report = parity("check").stdout
  if @away is some(drive) {
    for path, contents in before {
      if path.starts_with("{drive}/") { scenarios.write_file("pool/{path}", contents) }
    }
  }

  faulty = drives_that_are("faulty")
  @expect_blames(faulty)
  expect drives_that_are("ready").size + faulty.size == 4
  expect (files_in("pool") == before) == faulty.is_empty()
  is_same = restored() == restorable
  expect is_same

  // What's still called protected is, as far as this check could see.
  protected = listed_as("protected")
  expect protected.filter(name => report.contains("Lost: {name}")) == []
  if @away is none and not protected.is_empty() { expect_survives_any_loss(kept) }
}

test "whatever has rotted and whoever is away, check marks just what it has seen" with scenarios {
  set_time_limit(300s)
  run_as_written()
  with_tool(() => {
    roles = each(
      [Role.kept, :kept, :kept],
      [Role.free, :kept, :kept],
      [Role.kept, :free, :free],
      [Role.kept, :kept, :damaged],
      [Role.damaged, :free, :kept],
      [Role.free, :damaged, :free],
    )

    kept = arrange(roles)
    is_torn = roles.has(:free) and each(false, true)
    var rng = random.new(1)
    if is_torn { stop_a_put(edit rng) }

    // Only the first row of a damaged file is beyond mending.
    row = if roles.has(:damaged) { each(0, 1) } else { 0 }
    var choices: List<List<Text>> = [[]]
    for at, first in all_drives {
      choices.push([first])
      for second in all_drives[at + 1..] { choices.push([first, second]) }
    }

    for rotten in choices {
      for away in 0..=4 {
        trial = Trial { roles, row, is_torn, rotten, away: all_drives.get(away) }
        what_if(() => trial.run(kept))
      }
    }
  })
}
