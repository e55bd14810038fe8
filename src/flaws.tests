// Draws any mix of rot and bad sectors, and works out from the rules what can still be restored.
import random { Rng }
import server/scenarios
import ./rows { Role, all_drives, arrange, data_drives }
import ./scene {
  differences, drives_that_are, expect_survives_any_loss, files_in, flip_bit, listed_as, lose, ok,
  parity, restored, what_if,
}
import ./sectors { break_sector, with_bad_sectors }

// A bad block in `arrange`'s pool.
data Flaw { drive: Text, row: Int, is_sector: Bool }

// `away` are the drives that are missing.
data Trial { roles: [Role; 3], flaws: List<Flaw>, away: List<Text> }

// The flaws are in the bottom two windows, so that they often share a window or a row.
fn Trial.draw(edit rng: Rng, roles: [Role; 3]) -> Trial {
  var flaws = List<Flaw>()
  for _ in 0..=rng.below(4) {
    flaw = Flaw { drive: all_drives[rng.below(4)], row: rng.below(4), is_sector: rng.below(2) == 0 }
    if not flaws.any(each => each.drive == flaw.drive and each.row == flaw.row) { flaws.push(flaw) }
  }

  away: List<Text> = if rng.below(4) == 0 { [all_drives[rng.below(4)]] } else { [] }
  Trial { roles, flaws: flaws.filter(flaw => not away.has(flaw.drive)), away }
}

fn Trial.spoil(self) {
  for at, Flaw { drive, row, is_sector } in @flaws {
    if is_sector {
      break_sector(drive, row)
    } else {
      flip_bit("pool/{drive}/blocks", row * 4096 + 100 + at)
    }
  }

  for drive in @away { lose(drive) }
}

fn Trial.bad_in(self, row: Int) -> List<Text> {
  @away + @flaws.filter(flaw => flaw.row == row).map(flaw => flaw.drive)
}

// A file is lost just if one of its blocks is bad, and so is another in that row.
fn Trial.files(self, are_lost: Bool) -> List<Text> {
  var names = List<Text>()
  for index, drive in data_drives {
    is_lost = any row in 0..4 { @bad_in(row).has(drive) and @bad_in(row).size > 1 }
    if @roles[index] is :kept and is_lost == are_lost { names.push("w{index}/0.raw") }
  }

  names
}

fn expect_restores_just(names: [Text]) {
  files = restored()
  expect files.keys().sorted() == names
  expect names.filter(name => files[name] != files_in("{name.cut('/').0}")["0.raw"]) == []
}

fn named_as_lost(report: Str) -> List<Text> {
  report.lines().filter_map(line => line.strip_prefix("Lost: ").map(name => "{name}"))
}

// Calls `inspect` on many spoiled pools.
fn for_each_trial(inspect: fn(Trial)) {
  with_bad_sectors(() => {
    roles = each([Role.kept, :kept, :kept], [Role.kept, :free, :kept], [Role.free, :free, :kept])
    _ = arrange(roles)
    var rng = random.new(1)
    for _ in 0..100 {
      trial = Trial.draw(edit rng, roles)
      what_if(() => {
        trial.spoil()
        inspect(trial)
      })
    }
  })
}

test "a bad sector counts as one bad block, to get and to check" with scenarios {
  set_time_limit(300s)
  run_as_written()
  for_each_trial(trial => {
    expect_restores_just(trial.files(are_lost: false))
    expect named_as_lost(parity("check").stdout) == trial.files(are_lost: true)
    expect_restores_just(trial.files(are_lost: false))

    // A flaw that's alone in its row is always noticed, and so is any bad sector.
    faulty = drives_that_are("faulty")
    for Flaw { drive, row, is_sector } in trial.flaws {
      is_free = data_drives.find(drive) is some(index) and trial.roles[index] is :free
      if is_sector or (trial.bad_in(row).size == 1 and not is_free) { expect faulty.has(drive) }
    }
  })
}

// Replaces a drive with one at its own location, and returns the exit code.
fn replace_one(drive: Str, allows_loss: Bool = false) -> Int {
  location = drive.cut('/').0
  outcome =
    parity("replace {drive} {location}/x 100kB{if allows_loss { " --allow-loss" } else { "" }}")
  expect outcome.stdout.contains("Replaced {drive} with")
  outcome.exit_code
}

// Replaces a drive, and then each one that's left faulty.
fn Trial.repair(self, first: Str) {
  (whole, lost) = (@files(are_lost: false), @files(are_lost: true))
  var failing = all_drives.filter(drive => {
    drive != first and @flaws.any(flaw => flaw.is_sector and flaw.drive == drive)
  })

  exit_code = replace_one(first, allows_loss: not lost.is_empty())
  expect (exit_code == 0) == (failing.is_empty() and lost.is_empty())
  loop {
    expect drives_that_are("faulty") == failing and listed_as("damaged") == lost
    expect_restores_just(whole)
    next = failing.pop() else break
    expect (replace_one(next) == 0) == failing.is_empty()
  }

  expect listed_as("protected") == whole
  expect_survives_any_loss(whole.map(name => name.cut('/').0))
}

test "replace saves all that can be saved, whether or not check has run" with scenarios {
  set_time_limit(300s)
  run_as_written()
  is_checked = each(false, true)
  var rng = random.new(2)
  for_each_trial(trial => {
    if is_checked { _ = parity("check") }
    trial.repair(trial.away.first() else all_drives[rng.below(4)])
  })
}

// Whether a file's own block is bad.
fn Trial.is_flawed(self, index: Int) -> Bool {
  @flaws.any(flaw => flaw.drive == data_drives[index])
}

test "put passes over a photo just if none of its blocks is bad" with scenarios {
  set_time_limit(300s)
  run_as_written()
  option = each("", " --replace")
  for_each_trial(trial => {
    if not trial.away.is_empty() { return }
    before = files_in("pool")
    for index, role in trial.roles {
      if role is not :kept { continue }
      name = "w{index}/0.raw"
      is_lost = trial.files(are_lost: true).has(name)
      if is_lost and option != "" { continue }

      what_if(() => {
        command = "put w{index}{option}"
        if not trial.is_flawed(index) {
          expect ok(command) == "Stored 0 files (0 B).\n1 file was there already.\n"
          return
        }

        outcome = parity(command)
        expect (outcome.exit_code, outcome.stdout) == (1, "") and outcome.stderr.contains(name)
        expect outcome.stderr.contains("rebuild") == not is_lost
        expect outcome.stderr.contains("can't be recovered: to replace it") == is_lost
        expect differences(files_in("pool"), before) == []
      })
    }
  })
}

test "get suggests check for a photo's bad block, and only if that would mark a drive"
    with scenarios {
  set_time_limit(300s)
  run_as_written()
  for_each_trial(trial => {
    before = files_in("pool")
    outcome = parity("get --to out")
    expect differences(files_in("pool"), before) == []
      and (outcome.exit_code == 0) == trial.files(are_lost: true).is_empty()

    named =
      all_drives.filter(drive => outcome.stderr.contains("{drive} has a bad block: run check"))
    for index, role in trial.roles {
      if role is :kept and trial.is_flawed(index) { expect not named.is_empty() }
    }

    _ = parity("check")
    expect named.filter(drive => not drives_that_are("faulty").has(drive)) == []
    expect not parity("get --to again").stderr.contains("check")
  })
}

test "rebuild refuses just if the missing drives alone cost a file, rot or no rot" with scenarios {
  set_time_limit(300s)
  run_as_written()
  var rng = random.new(3)
  for_each_trial(drawn => {
    away = Set.of(drawn.away + [all_drives[rng.below(4)], all_drives[rng.below(4)]]).keys()
    if away.size == 4 { return }
    for drive in away { lose(drive) }

    before = files_in("pool")
    outcome = parity("rebuild")
    lost = Trial { ..drawn, flaws: [], away }.files(are_lost: true)
    expect outcome.stderr.contains("rebuild --allow-loss") == not lost.is_empty()
    if lost.is_empty() { return }

    expect (outcome.exit_code, outcome.stdout) == (1, lost.map(name => "Lost: {name}\n").join(""))
    expect differences(files_in("pool"), before) == []
  })
}
