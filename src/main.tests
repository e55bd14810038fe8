import server/scenarios { CommandResult }
import ./helpers/scene { add_three_drives, files_in, ok, parity, refused, shoot, with_tool }

test "a bad drive or capacity is a usage error" with scenarios {
  with_tool(() => {
    arguments =
      each("a 1GB", "Home/a 1GB", "../a 1GB", "h/a/b 1GB", "h/a big", "h/a 99kB", "h/a 2PB")
    expect parity("add {arguments}").exit_code == 2
    expect files_in("pool").is_empty()
  })
}

test "a drive is added only once" with scenarios {
  with_tool(() => {
    add_three_drives()
    expect parity("add home/a 1GB") == refused("the pool already has home/a")
  })
}

test "only add makes a pool" with scenarios {
  with_tool(() => {
    expect parity("status") == refused("pool/: no such file or folder")
    scenarios.write_file("pool/notes", "")
    expect parity("status") == refused("the pool has no drives")
  })
}

table Concurrent | arguments: Str {
  add            | "pool add bank/d 100kB"
  put            | "pool put cat"
  remove         | "pool remove bob"
  rebuild        | "pool rebuild"
  check          | "pool check"
  replace        | "pool replace aunt aunt/x 200kB"
}

test "two commands at once act as if one ran after the other" (
  first: Concurrent,
  second: Concurrent,
) with scenarios {
  set_time_limit(120s)
  with_tool(() => {
    add_three_drives()
    for folder in ["bob", "cat"] { shoot(folder, [5000]) }
    _ = ok("put bob")
    scenarios.check_concurrent(first.arguments, second.arguments, reads: [
      "pool status", "pool check",
    ])
  })
}

test "a photo is stored unprotected, moved to safety, and rebuilt after a loss" with scenarios {
  with_tool(() => {
    expect ok("add home/a 200kB") == """
      Group      Band  Data    Parity  Origin
      1      155.3 kB  home/a  none    new

      With parity: 0 B, was 0 B
      Unprotected: 155.3 kB, was 0 B

      Nothing has to be copied.
      Added home/a.

      """
    expect ok("add studio/b 100kB") == """
      Group     Band  Data    Parity    Origin
      1      57.2 kB  home/a  studio/b  from group 1, now with parity
      2      98.1 kB  home/a  none      from group 1, unchanged

      With parity: 57.2 kB, was 0 B
      Unprotected: 98.1 kB, was 155.3 kB

      Nothing has to be copied.
      Added studio/b.

      """

    for number in 1..=14 {
      scenarios.write_file("ann/{number.zero_pad(2)}.cr3", "vows\n")
    }

    scenarios.write_file("bob/cake.cr3", "cake\n")
    expect ok("put ann bob --allow-unprotected")
      == "Stored 15 files (75 B).\nbob/cake.cr3 is unprotected.\n"
    expect ok("plan aunt/c 100kB") == """
      Group     Band  Data           Parity    Origin
      1      57.2 kB  home/a aunt/c  studio/b  from group 1, with a blank data band
      2      98.1 kB  home/a         none      from group 2, unchanged

      With parity: 114.5 kB, was 57.2 kB
      Unprotected: 98.1 kB, was 98.1 kB

        Copy  From    To      File
      4.1 kB  home/a  aunt/c  bob/cake.cr3
      4.1 kB has to be copied.

      """
    expect ok("remove ann/01.cr3 ann/02.cr3") == "Removed 2 files (10 B).\n"
    expect ok("protect") == "Protected 1 file (5 B).\n"

    scenarios.write_file("pool/home/a/blocks", "")
    stdout = """
      Drive     Capacity  State
      home/a    200.0 kB  stale
      studio/b  100.0 kB  ready

      Group     Band  Data    Parity       Used     Free  State
      1      57.2 kB  home/a  studio/b  53.1 kB   4.1 kB  at risk
      2      98.1 kB  home/a  none          0 B  98.1 kB  unprotected

      Protected:   0 B (0 B used, 0 B free)
      Unprotected: 98.1 kB (0 B used, 98.1 kB free)
      At risk:     57.2 kB (53.1 kB used, 4.1 kB free), until the pool is rebuilt

      """
    expect parity("status") == CommandResult { exit_code: 1, stdout }
    expect ok("rebuild")
      == "home/a: 13 blocks rebuilt.\n13 files (65 B) can be restored, and 0 can't.\n"
  })
}
