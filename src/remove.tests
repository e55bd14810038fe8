import server/scenarios
import ./scene { expect_survives_any_loss, ok, parity, refused, shoot, two_weddings, with_tool }

test "a removed wedding's space is used again, and its neighbors stay protected" with scenarios {
  with_tool(() => {
    two_weddings()
    expect parity("remove ann cat") == refused("the pool has nothing called cat")
    expect ok("remove ann") == "Removed 4 files (158.2 kB).\n"
    expect_survives_any_loss(["bob"])

    shoot("cat", [47 * 4088])
    _ = ok("put cat")
    expect_survives_any_loss(["bob", "cat"])
  })
}
