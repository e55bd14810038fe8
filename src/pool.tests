// What a pool makes of the drives that it finds.
import io
import system
import server/scenarios { main_host, run_command }
import ./helpers/scene {
  add_three_drives, differences, files_in, listed_as, lose, make_link, ok, parity, restored,
  set_files, shoot, two_weddings, with_tool,
}
import ./helpers/stopping { kill_when, stop_at_each_step }

test "a drive that went on in another place doesn't wipe out what was stored here" with scenarios {
  with_tool(() => {
    add_three_drives()
    for folder in ["ann", "bob", "cat"] { shoot(folder, [5000]) }
    set_files("away/studio", files_in("pool/studio"))
    lose("studio")
    for command in ["rebuild", "put ann"] { _ = ok(command) }
    for command in ["rebuild", "put bob", "put cat"] {
      expect run_command("away {command}").exit_code == 0
    }

    set_files("pool/studio", files_in("away/studio"))
    outcome = parity("rebuild")
    expect outcome.exit_code == 1 and outcome.stderr.contains("have different histories")
  })
}

// Stores this many new folders in a pool, one at a time, and returns their files' names.
fn go_on(root: Str, changes: Int) -> List<Text> {
  var names = List<Text>()
  for change in 0..changes {
    shoot("{root}{change}", [1])
    expect run_command("{root} put {root}{change}").exit_code == 0
    names.push("{root}{change}/0.raw")
  }

  names
}

test "drives are joined again just if one side has neither stored nor rebuilt" with scenarios {
  set_time_limit(120s)
  run_as_written()
  with_tool(() => {
    add_three_drives()

    // Either the whole pool is copied, or a location is taken away and both sides replace the rest.
    location = each("home", "studio")
    is_copy = each(true, false)
    if is_copy {
      set_files("away", files_in("pool"))
    } else {
      set_files("away/{location}", files_in("pool/{location}"))
      lose(location)
      for root in ["pool", "away"] { expect run_command("{root} rebuild").exit_code == 0 }
    }

    (here, there) = (go_on("pool", each(0..4)), go_on("away", each(0..4)))
    set_files("pool/{location}", files_in("away/{location}"))
    before = files_in("pool")
    outcome = parity("rebuild")
    if is_copy and (here.is_empty() or there.is_empty()) {
      expect outcome.stderr == "" and listed_as("") == here + there
    } else {
      expect outcome.exit_code == 1 and outcome.stderr.contains("have different histories")
      expect differences(files_in("pool"), before) == []
    }
  })
}

test "a drive whose journal can't be read isn't counted as safe" with scenarios {
  run_as_written()
  with_tool(() => {
    two_weddings()
    shoot("cat", [4088])
    kill_when("put cat", () => files_in("pool/studio/b").has("journal"))
    main_host().edit_disk(disk => disk.denied = ["pool/studio/b/journal"])
    expect not parity("list").stdout.contains("protected")
    expect parity("status").exit_code == 1
  })
}

test "whichever call on a drive fails, it isn't ready, and the others are read" with scenarios {
  set_time_limit(120s)
  run_as_written()
  with_tool(() => {
    two_weddings()
    shoot("cat", [4088])
    kill_when("put cat", () => files_in("pool/studio/b").has("journal"))

    var failures = 0
    _ = stop_at_each_step("status", :failing_call, attempt => {
      for drive in ["home/a", "studio/b", "aunt/c"] {
        if not attempt.outcome.stderr.contains("pool/{drive}") { continue }
        failures += 1
        ready = attempt.outcome.stdout.lines().filter(line => line.ends_with("ready"))
        expect ready.size == 2 and not ready.any(line => line.starts_with(drive))
      }
    })

    expect failures > 10
  })
}

test "a link can't pass one location off as two" with scenarios {
  with_tool(() => {
    _ = ok("add home/a 100kB")
    make_link("pool/studio", to: "home")
    expect parity("add studio/b 100kB").exit_code == 1
    expect ok("status").contains("Protected:   0 B")
  })
}

test "nothing that's kept at another location is counted as safe, or written to" with scenarios {
  run_as_written()
  with_tool(() => {
    two_weddings()

    // Part of aunt/c is moved to home, and a link is left in its place.
    (part, target) =
      each(("aunt", "home/x"), ("aunt/c", "../home/x"), ("aunt/c/blocks", "../../home/x"))
    main_host()
      .run_function(() => {
        io.rename(system.any_path("pool/{part}"), "pool/home/x")
      } catch _ {
        panic("it couldn't be moved")
      })

    make_link("pool/{part}", to: target)

    before = files_in("pool")
    expect not parity("list").stdout.contains("protected")
    expect parity(each("rebuild", "remove ann")).exit_code == 1
    expect differences(files_in("pool"), before) == []
    expect restored().size == 6
  })
}

type Return = went_on | replaced_the_rest | from_another_pool | unreadable | location_unreadable

test "a retired drive is ignored, however it turns up" with scenarios {
  run_as_written()
  with_tool(() => {
    add_three_drives()
    set_files("away/home", files_in("pool/home"))
    _ = ok("replace home bank/x 300kB")
    here = go_on("pool", 1)

    how = each(Return.all)
    match how {
      :went_on | :replaced_the_rest => {
        expect run_command("away rebuild").exit_code == 0
        if how is :replaced_the_rest {
          for place in ["studio", "aunt"] {
            expect run_command("away replace {place} {place}/y 200kB").exit_code == 0
          }
        }

        _ = go_on("away", 4)
        set_files("pool/home", files_in("away/home"))
      }
      :from_another_pool => {
        _ = run_command("other add home/a 100kB")
        set_files("pool/home", files_in("other/home"))
      }
      :unreadable => main_host().edit_disk(disk => disk.denied = ["pool/home/a/catalog"])
      :location_unreadable => main_host().edit_disk(disk => disk.denied = ["pool/home"])
    }

    before = files_in("pool/home")
    for command in ["status", "protect", "rebuild", "check"] { _ = ok(command) }
    expect listed_as("protected") == here and files_in("pool/home") == before
  })
}

test "two drives that each replaced the other are refused" with scenarios {
  with_tool(() => {
    for drive in ["home/a", "studio/b"] { _ = ok("add {drive} 100kB") }
    set_files("away", files_in("pool"))
    _ = ok("replace home bank/x 100kB")
    expect run_command("away replace studio aunt/y 100kB").exit_code == 0

    lose("bank")
    set_files("pool/home", files_in("away/home"))
    outcome = parity("rebuild")
    expect outcome.exit_code == 1 and outcome.stderr.contains("have different histories")
  })
}
