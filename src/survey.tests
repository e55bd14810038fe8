// Which of the drives that are found belong to the pool. returns.tests tries the same rules after
// killed commands.
import server/scenarios { main_host, run_command }
import ./helpers/scene {
  add_three_drives, differences, files_in, flip_bit, listed_as, lose, ok, parity, refused,
  set_files, shoot, with_tool,
}

test "a pool whose catalogs are all damaged isn't taken for an empty one" with scenarios {
  with_tool(() => {
    _ = ok("add home/a 1MB")
    flip_bit("pool/home/a/catalog", 30)
    expect parity("add home/b 1MB") == refused("no drive in the pool has a usable catalog")
  })
}

test "a drive in the wrong place, or from another pool, is refused" with scenarios {
  with_tool(() => {
    add_three_drives()
    set_files("pool/aunt/c", files_in("pool/home/a"))
    expect parity("add home/d 1MB")
      == refused("aunt/c holds the drive home/a: move it back, or out of the pool")

    _ = run_command("other add aunt/c 100kB")
    set_files("pool/aunt/c", files_in("other/aunt/c"))
    expect parity("add home/d 1MB")
      == refused("home/a and aunt/c have different histories: move one out of the pool")
  })
}

test "a drive that went on in another place doesn't wipe out what was stored here" with scenarios {
  with_tool(() => {
    add_three_drives()
    for folder in ["ann", "bob", "cat"] { shoot(folder, [5000]) }
    set_files("away/studio", files_in("pool/studio"))
    lose("studio")
    for command in ["rebuild", "put ann"] { _ = ok(command) }
    for command in ["rebuild", "put bob", "put cat"] {
      expect run_command("away {command}").exit_code == 0
    }

    set_files("pool/studio", files_in("away/studio"))
    outcome = parity("rebuild")
    expect outcome.exit_code == 1 and outcome.stderr.contains("have different histories")
  })
}

// Stores this many new folders in a pool, one at a time, and returns their files' names.
fn go_on(root: Str, changes: Int) -> List<Text> {
  var names = List<Text>()
  for change in 0..changes {
    shoot("{root}{change}", [1])
    expect run_command("{root} put {root}{change}").exit_code == 0
    names.push("{root}{change}/0.raw")
  }

  names
}

test "drives are joined again just if one side has neither stored nor rebuilt" with scenarios {
  set_time_limit(120s)
  run_as_written()
  with_tool(() => {
    add_three_drives()

    // Either the whole pool is copied, or a location is taken away and both sides replace the rest.
    location = each("home", "studio")
    is_copy = each(true, false)
    if is_copy {
      set_files("away", files_in("pool"))
    } else {
      set_files("away/{location}", files_in("pool/{location}"))
      lose(location)
      for root in ["pool", "away"] { expect run_command("{root} rebuild").exit_code == 0 }
    }

    (here, there) = (go_on("pool", each(0..4)), go_on("away", each(0..4)))
    set_files("pool/{location}", files_in("away/{location}"))
    before = files_in("pool")
    outcome = parity("rebuild")
    if is_copy and (here.is_empty() or there.is_empty()) {
      expect outcome.stderr == "" and listed_as("") == here + there
    } else {
      expect outcome.exit_code == 1 and outcome.stderr.contains("have different histories")
      expect differences(files_in("pool"), before) == []
    }
  })
}

type Return = went_on | replaced_the_rest | from_another_pool | unreadable | location_unreadable

test "a retired drive is ignored, however it turns up" with scenarios {
  run_as_written()
  with_tool(() => {
    add_three_drives()
    set_files("away/home", files_in("pool/home"))
    _ = ok("replace home bank/x 300kB")
    here = go_on("pool", 1)

    how = each(Return.all)
    match how {
      :went_on | :replaced_the_rest => {
        expect run_command("away rebuild").exit_code == 0
        if how is :replaced_the_rest {
          for place in ["studio", "aunt"] {
            expect run_command("away replace {place} {place}/y 200kB").exit_code == 0
          }
        }

        _ = go_on("away", 4)
        set_files("pool/home", files_in("away/home"))
      }
      :from_another_pool => {
        _ = run_command("other add home/a 100kB")
        set_files("pool/home", files_in("other/home"))
      }
      :unreadable => main_host().edit_disk(disk => disk.denied = ["pool/home/a/catalog"])
      :location_unreadable => main_host().edit_disk(disk => disk.denied = ["pool/home"])
    }

    before = files_in("pool/home")
    for command in ["status", "protect", "rebuild", "check"] { _ = ok(command) }
    expect listed_as("protected") == here and files_in("pool/home") == before
  })
}

test "two drives that each replaced the other are refused" with scenarios {
  with_tool(() => {
    for drive in ["home/a", "studio/b"] { _ = ok("add {drive} 100kB") }
    set_files("away", files_in("pool"))
    _ = ok("replace home bank/x 100kB")
    expect run_command("away replace studio aunt/y 100kB").exit_code == 0

    lose("bank")
    set_files("pool/home", files_in("away/home"))
    outcome = parity("rebuild")
    expect outcome.exit_code == 1 and outcome.stderr.contains("have different histories")
  })
}
