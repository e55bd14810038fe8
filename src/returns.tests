// Drives that turn up again, after the pool has gone on without them.
import server/scenarios
import ./scene {
  drives_that_are, files_in, kill_when, listed_as, lose, ok, parity, restored, set_files, shoot,
  with_tool,
}

type Files = Map<Text, List<u8>>

fn take_away(location: Str) -> Files {
  drives = files_in("pool/{location}")
  lose(location)
  drives
}

// Puts a location's old drives back, in a pool whose files are all protected. They have to be stale
// or refused, and following the program's advice has to leave every file as it was.
fn expect_harmless_return(location: Str, drives: Files) {
  files = restored()
  expect listed_as("protected") == files.keys().sorted()

  set_files("pool/{location}", drives)
  expect not drives_that_are("ready").any(label => label.starts_with(location))

  before = files_in("pool")
  outcome = parity("rebuild")
  if outcome.exit_code != 0 {
    is_untouched = files_in("pool") == before
    expect is_untouched and outcome.stderr.contains("have different histories")
    lose(location)
    _ = ok("rebuild")
  }

  is_same = restored() == files
  expect is_same and listed_as("protected") == files.keys().sorted()
}

fn store_ann() {
  for drive in ["home/a", "studio/b"] { _ = ok("add {drive} 1MB") }
  for folder in ["ann", "bob"] { shoot(folder, [5000]) }
  _ = ok("put ann")
}

test "a killed replace that only a returning drive recorded doesn't drop a photo" with scenarios {
  run_as_written()
  with_tool(() => {
    store_ann()
    kill_when("replace home flat/x 1MB", () => parity("status").stdout.contains("flat/x"))
    studio = take_away("studio")
    if each(true, false) { lose("flat") }
    _ = ok("rebuild")
    if each(true, false) { _ = ok("put bob") }
    expect_harmless_return("studio", studio)
  })
}

test "nor does a killed remove, or put --replace" with scenarios {
  run_as_written()
  with_tool(() => {
    store_ann()
    files = restored()
    shoot("ann", [6000])
    kill_when(each("remove ann", "put ann --replace"), () => restored() != files)
    home = take_away("home")
    _ = ok("rebuild")
    expect_harmless_return("home", home)
  })
}
