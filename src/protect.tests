import server/scenarios { CommandResult }
import ./helpers/scene {
  expect_survives_any_loss, flip_bit, ok, overfull, parity, refused, with_tool,
}

test "space that a removal frees can protect other files" with scenarios {
  with_tool(() => {
    overfull()
    expect parity("protect") == CommandResult {
      exit_code: 1,
      stdout: "Protected 0 files (0 B).\nbob/0.raw is unprotected.\nbob/1.raw is unprotected.\n",
    }

    _ = ok("remove ann")
    expect ok("protect") == "Protected 2 files (81.8 kB).\n"
    expect_survives_any_loss(["bob"])
  })
}

test "damage isn't copied under a fresh seal" with scenarios {
  with_tool(() => {
    overfull()
    _ = ok("remove ann")
    flip_bit("pool/home/a/blocks", 38 * 4096)
    expect parity("protect")
      == refused("bob/0.raw is damaged, so nothing was moved: run rebuild, and then protect")
    _ = parity("rebuild")
    expect parity("protect").stdout == "Protected 1 file (40.9 kB).\nbob/0.raw is damaged.\n"
  })
}
