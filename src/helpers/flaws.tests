// Draws any mix of rot and bad sectors, and works out from the rules what can still be restored.
// Each command that meets them is tried on these in its own tests.
import random { Rng }
import server/scenarios
import ./rows { Role, all_drives, arrange, data_drives }
import ./scene { files_in, flip_bit, lose, restored, what_if }
import ./sectors { break_sector, with_bad_sectors }

// A bad block in `arrange`'s pool.
pub data Flaw { drive: Text, row: Int, is_sector: Bool }

// `away` are the drives that are missing.
pub data Trial { roles: [Role; 3], flaws: List<Flaw>, away: List<Text> }

// The flaws are in the bottom two windows, so that they often share a window or a row.
fn Trial.draw(edit rng: Rng, roles: [Role; 3]) -> Trial {
  var flaws = List<Flaw>()
  for _ in 0..=rng.below(4) {
    flaw = Flaw { drive: all_drives[rng.below(4)], row: rng.below(4), is_sector: rng.below(2) == 0 }
    if not flaws.any(each => each.drive == flaw.drive and each.row == flaw.row) { flaws.push(flaw) }
  }

  away: List<Text> = if rng.below(4) == 0 { [all_drives[rng.below(4)]] } else { [] }
  Trial { roles, flaws: flaws.filter(flaw => not away.has(flaw.drive)), away }
}

fn Trial.spoil(self) {
  for at, Flaw { drive, row, is_sector } in @flaws {
    if is_sector {
      break_sector(drive, row)
    } else {
      flip_bit("pool/{drive}/blocks", row * 4096 + 100 + at)
    }
  }

  for drive in @away { lose(drive) }
}

pub fn Trial.bad_in(self, row: Int) -> List<Text> {
  @away + @flaws.filter(flaw => flaw.row == row).map(flaw => flaw.drive)
}

// A file is lost just if one of its blocks is bad, and so is another in that row.
pub fn Trial.files(self, are_lost: Bool) -> List<Text> {
  var names = List<Text>()
  for index, drive in data_drives {
    is_lost = any row in 0..4 { @bad_in(row).has(drive) and @bad_in(row).size > 1 }
    if @roles[index] is :kept and is_lost == are_lost { names.push("w{index}/0.raw") }
  }

  names
}

pub fn expect_restores_just(names: [Text]) {
  files = restored()
  expect files.keys().sorted() == names
  expect names.filter(name => files[name] != files_in("{name.cut('/').0}")["0.raw"]) == []
}

// Calls `inspect` on many spoiled pools.
pub fn for_each_trial(inspect: fn(Trial)) {
  with_bad_sectors(() => {
    roles = each([Role.kept, :kept, :kept], [Role.kept, :free, :kept], [Role.free, :free, :kept])
    _ = arrange(roles)
    var rng = random.new(1)
    for _ in 0..100 {
      trial = Trial.draw(edit rng, roles)
      what_if(() => {
        trial.spoil()
        inspect(trial)
      })
    }
  })
}

// Whether a file's own block is bad.
pub fn Trial.is_flawed(self, index: Int) -> Bool {
  @flaws.any(flaw => flaw.drive == data_drives[index])
}
