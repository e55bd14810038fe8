import server/scenarios
import ./scene { files_in, lose, ok, overfull, parity, refused, shoot, two_weddings, with_tool }

test "a drive, and then its whole location, is replaced by drives of other sizes" with scenarios {
  with_tool(() => {
    for drive in ["home/a 1MB", "home/b 1MB", "studio/c 3MB"] { _ = ok("add {drive}") }
    for name in ["vows", "cake"] { scenarios.write_file("ann/{name}.cr3", "{name}\n") }
    expect ok("put ann") == "Stored 2 files (10 B).\n"
    expect ok("replace studio studio/d 500kB studio/e 1MB --plan") == """
      Group      Band  Data    Parity    Origin
      1      457.9 kB  home/a  studio/d  from group 1, on a new drive
      2      482.4 kB  home/a  studio/e  from group 1, on a new drive
      3      457.9 kB  home/b  studio/e  from group 2, on a new drive
      4      482.4 kB  home/b  none      new

      With parity: 1.4 MB, was 1.9 MB
      Unprotected: 482.4 kB, was 968.9 kB

        Copy  From      To        File
      8.2 kB  studio/c  studio/d  (bands)
      8.2 kB has to be copied.

      """
  })
}

test "a plan lists bands, mirrors and moves, needs no drive to be ready and writes nothing"
    with scenarios {
  with_tool(() => {
    overfull()
    for location in ["studio", "aunt"] { lose(location) }
    before = files_in("pool")
    expect ok("replace aunt bank/x 200kB bank/y 100kB --plan").ends_with("""
         Copy  From    To      File
      57.2 kB  aunt/c  bank/x  (bands)
      40.9 kB  home/a  bank/y  bob/0.raw
      16.4 kB  home/a  bank/y  bob/1.raw
      24.5 kB  home/a  bank/x  bob/1.raw
      139.0 kB has to be copied.

      """)
    expect files_in("pool") == before
  })
}

test "malformed arguments are a usage error" with scenarios {
  with_tool(() => {
    arguments = each(
      "home",
      "home h/x",
      "home h/x 1MB h/y",
      "home x 1MB",
      "home h/x 99kB",
      "Home h/x 1MB",
      "home/ h/x 1MB",
      "home/a/b h/x 1MB",
    )
    expect parity("replace {arguments} --plan").exit_code == 2
  })
}

const refusals: List<(Text, Text)> = [
  ("bank bank/x 1MB", "the pool has no drive or location called bank"),
  ("home/b home/x 1MB", "the pool has no drive or location called home/b"),
  ("home/a home/a 1MB", "the pool already has home/a"),
  ("home home/x 1MB home/x 1MB", "home/x is named twice"),
  ("home home/x 1MB bank/y 1MB", "the new drives have to be at one location"),
  ("home/a bank/x 1MB", "home has other drives, so the new ones have to be there too"),
  ("home aunt/x 1MB", "the pool already has drives at aunt: choose home, or a new location"),
  (
    "aunt aunt/x 100kB",
    "the new drives have less room than aunt, and ann/0.raw reaches above them",
  ),
]

test "a replace that breaks a rule says why, and changes nothing" with scenarios {
  run_as_written()
  with_tool(() => {
    two_weddings()
    for drive in ["home/d", "aunt/e"] { _ = ok("add {drive} 100kB") }
    before = files_in("pool")
    for (arguments, reason) in refusals {
      expect parity("replace {arguments} --plan") == refused(reason)
    }

    expect files_in("pool") == before
  })
}

test "each new drive needs room for the catalog" with scenarios {
  run_as_written()
  with_tool(() => {
    for drive in ["home/a", "studio/b"] { _ = ok("add {drive} 1MB") }
    folder = "x".repeat(200)
    shoot(folder, List.filled(45, 0))
    _ = ok("put {folder}")
    expect parity("replace home home/x 1MB home/y 100kB --plan")
      == refused("home/y is too small to hold a catalog of 45 files")
  })
}
