// Which of a pool's drives are ready once it has been opened.
import io
import system
import server/scenarios { main_host }
import ./helpers/scene {
  add_three_drives, differences, files_in, lose, make_link, ok, parity, refused, restored,
  set_files, shoot, two_weddings, with_tool,
}
import ./helpers/stopping { kill_when, stop_at_each_step }

test "a drive whose journal can't be read isn't counted as safe" with scenarios {
  run_as_written()
  with_tool(() => {
    two_weddings()
    shoot("cat", [4088])
    kill_when("put cat", () => files_in("pool/studio/b").has("journal"))
    main_host().edit_disk(disk => disk.denied = ["pool/studio/b/journal"])
    expect not parity("list").stdout.contains("protected")
    expect parity("status").exit_code == 1
  })
}

test "whichever call on a drive fails, it isn't ready, and the others are read" with scenarios {
  set_time_limit(120s)
  run_as_written()
  with_tool(() => {
    two_weddings()
    shoot("cat", [4088])
    kill_when("put cat", () => files_in("pool/studio/b").has("journal"))

    var failures = 0
    _ = stop_at_each_step("status", :failing_call, attempt => {
      for drive in ["home/a", "studio/b", "aunt/c"] {
        if not attempt.outcome.stderr.contains("pool/{drive}") { continue }
        failures += 1
        ready = attempt.outcome.stdout.lines().filter(line => line.ends_with("ready"))
        expect ready.size == 2 and not ready.any(line => line.starts_with(drive))
      }
    })

    expect failures > 10
  })
}

test "a link can't pass one location off as two" with scenarios {
  with_tool(() => {
    _ = ok("add home/a 100kB")
    make_link("pool/studio", to: "home")
    expect parity("add studio/b 100kB").exit_code == 1
    expect ok("status").contains("Protected:   0 B")
  })
}

test "nothing that's kept at another location is counted as safe, or written to" with scenarios {
  run_as_written()
  with_tool(() => {
    two_weddings()

    // Part of aunt/c is moved to home, and a link is left in its place.
    (part, target) =
      each(("aunt", "home/x"), ("aunt/c", "../home/x"), ("aunt/c/blocks", "../../home/x"))
    main_host()
      .run_function(() => {
        io.rename(system.any_path("pool/{part}"), "pool/home/x")
      } catch _ {
        panic("it couldn't be moved")
      })

    make_link("pool/{part}", to: target)

    before = files_in("pool")
    expect not parity("list").stdout.contains("protected")
    expect parity(each("rebuild", "remove ann")).exit_code == 1
    expect differences(files_in("pool"), before) == []
    expect restored().size == 6
  })
}

test "nothing changes while a drive is missing or stale" with scenarios {
  with_tool(() => {
    add_three_drives()
    earlier = files_in("pool/aunt")
    _ = ok("add home/d 1MB")

    lose("aunt")
    expect parity("add home/e 1MB") == refused("aunt/c is missing: rebuild the pool first")
    set_files("pool/aunt", earlier)
    expect parity("add home/e 1MB") == refused("aunt/c is stale: rebuild the pool first")
  })
}
