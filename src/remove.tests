import server/scenarios
import ./helpers/scene {
  add_three_drives, expect_survives_any_loss, files_in, ok, parity, refused, shoot, two_weddings,
  with_tool,
}
import ./helpers/stopping { kill_when }

test "a removed wedding's space is used again, and its neighbors stay protected" with scenarios {
  with_tool(() => {
    two_weddings()
    expect parity("remove ann cat") == refused("the pool has nothing called cat")
    expect ok("remove ann") == "Removed 4 files (158.2 kB).\n"
    expect_survives_any_loss(["bob"])

    shoot("cat", [47 * 4088])
    _ = ok("put cat")
    expect_survives_any_loss(["bob", "cat"])
  })
}

test "a remove doesn't count on blocks that a killed put never synced" with scenarios {
  with_tool(() => {
    add_three_drives()
    for folder in ["ann", "bob"] { shoot(folder, [9000]) }
    _ = ok("put ann")
    size = files_in("pool/home/a")["blocks"].size
    kill_when("put bob", () => files_in("pool/home/a")["blocks"].size > size)
    _ = ok("remove ann")

    scenarios.power_loss()
    _ = ok("status")
  })
}
