// Drives that turn up again, after the pool has gone on without them.
import server/scenarios
import ./helpers/scene {
  Files, differences, drives_that_are, files_in, listed_as, lose, ok, parity, restored, set_files,
  shoot, what_if, with_tool,
}
import ./helpers/stopping { kill_when, stop_at_each_step }

fn take_away(location: Str) -> Files {
  drives = files_in("pool/{location}")
  lose(location)
  drives
}

// Puts a location's old drives back, in a pool whose files are all protected. They have to be stale
// or refused, and following the program's advice has to leave every file as it was.
fn expect_harmless_return(location: Str, drives: Files) {
  files = restored()
  expect listed_as("protected") == files.keys().sorted()

  set_files("pool/{location}", drives)
  expect not drives_that_are("ready").any(label => label.starts_with(location))

  before = files_in("pool")
  outcome = parity("rebuild")
  if outcome.exit_code != 0 {
    expect differences(files_in("pool"), before) == []
      and outcome.stderr.contains("have different histories")
    lose(location)
    _ = ok("rebuild")
  }

  expect differences(restored(), files) == [] and listed_as("protected") == files.keys().sorted()
}

fn store_ann_on_two_drives() {
  for drive in ["home/a", "studio/b"] { _ = ok("add {drive} 1MB") }
  for folder in ["ann", "bob"] { shoot(folder, [5000]) }
  _ = ok("put ann")
}

test "a killed replace that only a returning drive recorded doesn't drop a photo" with scenarios {
  run_as_written()
  with_tool(() => {
    store_ann_on_two_drives()
    kill_when("replace home flat/x 1MB", () => parity("status").stdout.contains("flat/x"))
    studio = take_away("studio")
    if each(true, false) { lose("flat") }
    _ = ok("rebuild")
    if each(true, false) { _ = ok("put bob") }
    expect_harmless_return("studio", studio)
  })
}

test "a killed remove or put --replace on a returning drive doesn't drop a photo" with scenarios {
  run_as_written()
  with_tool(() => {
    store_ann_on_two_drives()
    files = restored()
    shoot("ann", [6000])
    kill_when(each("remove ann", "put ann --replace"), () => restored() != files)
    home = take_away("home")
    _ = ok("rebuild")
    expect_harmless_return("home", home)
  })
}

test "a killed replace drops no photo if a copy stood in for the drive that recorded it"
    with scenarios {
  with_tool(() => {
    store_ann_on_two_drives()
    spare = files_in("pool/studio")
    kill_when("replace home flat/x 1MB", () => parity("status").stdout.contains("flat/x"))
    studio = take_away("studio")
    set_files("pool/studio", spare)
    _ = ok("put bob")
    expect_harmless_return("studio", studio)
  })
}

test "two locations that recorded a killed replace are refused if both return" with scenarios {
  with_tool(() => {
    store_ann_on_two_drives()
    _ = ok("add aunt/c 1MB")
    kill_when("replace home flat/x 1MB", () => drives_that_are("stale") == ["flat/x"])
    away = ["studio", "aunt"].map(location => (location, take_away(location)))
    for command in ["rebuild --allow-loss", "put bob"] { _ = ok(command) }
    for (location, drives) in away { set_files("pool/{location}", drives) }
    expect parity("rebuild").stderr.contains("have different histories")
  })
}

test "a retired drive that recorded a killed command stays ignored" with scenarios {
  with_tool(() => {
    store_ann_on_two_drives()
    kill_when("remove ann", () => ok("list") == "")
    home = take_away("home")
    _ = ok("replace home flat/x 1MB")
    set_files("pool/home", home)
    for location in ["studio", "flat"] {
      what_if(() => {
        lose(location)
        expect restored().keys() == ["ann/0.raw"]
      })
    }
  })
}

// Calls `inspect` after each kill that leaves the drives' records in a new state, and then puts the
// disk back.
fn after_each_new_state(command: Str, inspect: fn()) {
  var seen = List<(Text, List<Text>)>()
  _ = stop_at_each_step(command, :kill, _ => {
    records = files_in("pool").keys().filter(path => not path.contains("."))
    state = (parity("status").stdout + ok("list"), records)
    if seen.last() == state { return }
    seen.push(state)
    inspect()
  })

  expect seen.size > 2
}

fn blocks() -> Files {
  files_in("pool").filter((path, _) => path.ends_with("blocks"))
}

// What the pool does without a location, once it has been rebuilt.
type Meanwhile = nothing | put | killed_put | remove_and_put

fn Meanwhile.happen(self) {
  if self is :remove_and_put { _ = ok("remove cat") }
  if self is :put | :remove_and_put { _ = ok("put bob") }
  if self is :killed_put {
    before = blocks()
    kill_when("put bob", () => blocks() != before)
  }
}

test "whichever command was killed, no location's return costs a file" with scenarios {
  set_time_limit(300s)
  run_as_written()
  with_tool(() => {
    locations: List<Text> = if each(true, false) {
      ["home", "studio"]
    } else {
      ["home", "studio", "aunt"]
    }

    for location in locations { _ = ok("add {location}/a 100kB") }
    for folder in ["ann", "bob", "cat"] { shoot(folder, [9]) }
    _ = ok("put ann cat")
    shoot("ann", [10])

    command = each(
      "remove ann",
      "put ann --replace",
      "add studio/b 100kB",
      "replace home flat/x 100kB",
      "replace studio/a studio/x 100kB studio/y 100kB",
      "rebuild",
    )

    after_each_new_state(
      command,
      () => for location in locations {
        // A location whose drives have all been retired is no longer the pool's.
        drives = files_in("pool/{location}")
        what_if(() => {
          lose(location)
          if not drives_that_are("missing").any(label => label.starts_with(location)) { return }
          _ = ok("rebuild")
          for meanwhile in Meanwhile.all {
            what_if(() => {
              meanwhile.happen()
              expect_harmless_return(location, drives)
            })
          }
        })
      },
    )
  })
}
