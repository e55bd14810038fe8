import server/scenarios
import ./helpers/scene {
  differences, expect_survives_any_loss, files_in, flip_bit, ok, overfull, parity, shoot,
  two_weddings, with_tool,
}

test "a drive joins full groups without any block being written" with scenarios {
  with_tool(() => {
    two_weddings()
    before = files_in("pool")
    expect ok("add bank/d 200kB").contains("Nothing has to be copied.")
    for name, contents in files_in("pool") {
      if name.ends_with("blocks") { expect contents == (before.get(name) else []) }
    }

    shoot("cat", [44 * 4088])
    _ = ok("put cat")
    expect_survives_any_loss(["ann", "bob", "cat"])
  })
}

test "plan lists what has to be copied, and add copies it" with scenarios {
  with_tool(() => {
    overfull()
    before = files_in("pool")
    shown = ok("plan studio/d 200kB")
    expect shown == """
      Group      Band  Data           Parity    Origin
      1       57.2 kB  home/a aunt/c  studio/b  from group 1, unchanged
      2       98.1 kB  home/a         studio/b  from group 2, unchanged
      3      102.2 kB  home/a         studio/d  from group 3, now with parity
      4       53.1 kB  studio/d       none      new

      With parity: 314.8 kB, was 212.6 kB
      Unprotected: 53.1 kB, was 102.2 kB

         Copy  From    To        File
      40.9 kB  home/a  studio/d  bob/0.raw
      40.9 kB  home/a  studio/d  bob/1.raw
      81.8 kB has to be copied.

      """
    expect differences(files_in("pool"), before) == []

    expect ok("add studio/d 200kB") == "{shown}Added studio/d.\n"
    expect_survives_any_loss(["ann", "bob"])
  })
}

test "a file that rotted while it was unprotected doesn't become protected" with scenarios {
  with_tool(() => {
    overfull()
    flip_bit("pool/home/a/blocks", 38 * 4096)
    outcome = parity("add studio/d 200kB")
    expect outcome.exit_code == 1
      and outcome.stdout.ends_with("Added studio/d.\nbob/0.raw is damaged.\n")
    expect ok("list").lines()[1].starts_with("damaged")
  })
}

test "a drive too small to reach the unprotected rows makes room for their files" with scenarios {
  with_tool(() => {
    overfull()
    expect ok("add bank/d 100kB").ends_with("""
      40.9 kB  home/a  bank/d  bob/0.raw
      40.9 kB has to be copied.
      Added bank/d.
      bob/1.raw is unprotected.

      """)
    expect ok("add bank/e 100kB").ends_with("Added bank/e.\n")
    expect_survives_any_loss(["ann", "bob"])
  })
}

test "whatever stops an add, what's listed as protected is, and it can be finished" with scenarios {
  set_time_limit(120s)
  with_tool(() => {
    overfull()
    _ = simulate(() => parity("add bank/d 220kB"))  // It mirrors 5 rows, and moves the rest.
    is_all_protected = ok("list").lines().all(line => line.starts_with("protected"))
    expect_survives_any_loss(if is_all_protected { ["ann", "bob"][..] } else { ["ann"][..] })

    if parity("status").exit_code != 0 { _ = ok("rebuild") }
    _ = ok(if ok("status").contains("bank/d") { "protect" } else { "add bank/d 220kB" })
    scenarios.power_loss()
    _ = ok("check")
    expect_survives_any_loss(["ann", "bob"])
  })
}
