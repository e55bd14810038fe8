import server/scenarios
import ./helpers/scene { add_three_drives, lose, ok, parity, with_tool }

test "status reports the space that can't be protected" with scenarios {
  with_tool(() => {
    add_three_drives()
    expect ok("status") == """
      Drive     Capacity  State
      home/a    300.0 kB  ready
      studio/b  200.0 kB  ready
      aunt/c    100.0 kB  ready

      Group      Band  Data           Parity    Used      Free  State
      1       57.2 kB  home/a aunt/c  studio/b   0 B  114.5 kB  protected
      2       98.1 kB  home/a         studio/b   0 B   98.1 kB  protected
      3      102.2 kB  home/a         none       0 B  102.2 kB  unprotected

      Protected:   212.6 kB (0 B used, 212.6 kB free)
      Unprotected: 102.2 kB (0 B used, 102.2 kB free)

      """
  })
}

test "any number of drives at one location protect nothing" with scenarios {
  with_tool(() => {
    for name in ["a", "b", "c"] { _ = ok("add home/{name} 1PB") }
    expect ok("status").contains("Protected:   0 B")
  })
}

test "a group with a missing drive isn't counted as protected" with scenarios {
  with_tool(() => {
    add_three_drives()
    lose("aunt")
    outcome = parity("status")
    expect outcome.exit_code == 1
    expect outcome.stdout.contains("Protected:   98.1 kB")
    expect outcome.stdout.contains("At risk:     114.5 kB")
  })
}
