// What `put --into` finds, and what it calls each file.
import server/scenarios { CommandResult }
import ./scene {
  add_three_drives, files_in, listed_as, make_link, ok, parity, refused, shoot, with_tool,
}

test "what's inside a folder goes under FOLDER, where get and remove find it" with scenarios {
  with_tool(() => {
    add_three_drives()
    folder = each("ann", "2027/ann", "Ann & Zoë/.../.day 1")
    shoot("card/DCIM", [0])
    shoot("card/DCIM/100", [9000])
    expect ok("put card/DCIM --into '{folder}{each("", "/")}'") == "Stored 2 files (9.0 kB).\n"
    expect ok("list")
      == "protected     0 B  {folder}/0.raw\nprotected  9.0 kB  {folder}/100/0.raw\n"

    _ = ok("get '{folder}' --to out")
    expect files_in("out/{folder}") == files_in("card/DCIM")
    expect ok("remove '{folder}/100/0.raw'") == "Removed 1 file (9.0 kB).\n"
    expect ok("remove '{folder}'") == "Removed 1 file (0 B).\n"
  })
}

test "a file by itself goes directly under FOLDER, by its real name" with scenarios {
  with_tool(() => {
    add_three_drives()
    shoot("ann", [5])
    shoot("card/DCIM", [6, 7, 8])
    make_link("card/best", to: "DCIM/2.raw")
    _ = ok("put ann")
    _ = ok("put card/DCIM/1.raw card/best --into ann")
    expect listed_as("protected") == ["ann/0.raw", "ann/1.raw", "ann/2.raw"]
  })
}

test "a link on a card is reported by its name under FOLDER" with scenarios {
  with_tool(() => {
    add_three_drives()
    shoot("card", [5])
    make_link("card/best", to: "0.raw")
    expect parity("put card --into ann") == CommandResult {
      exit_code: 1,
      stdout: "Stored 1 file (5 B).\n",
      stderr: "parity: ann/best was skipped: it isn't a regular file\n",
    }
  })
}

test "a bad FOLDER is a usage error, even with no pool" with scenarios {
  with_tool(() => {
    folder = each("", "/", "//", "/a", "a//", "a//b", ".", "./", "./a", "a/.", "..", "a/../b")
    outcome = parity("put card --into '{folder}'")
    expect (outcome.exit_code, outcome.stdout) == (2, "")
    expect outcome.stderr.contains("FOLDER has to be")
  })
}

test "no name in FOLDER or under it may be both a file and a folder" with scenarios {
  with_tool(() => {
    add_three_drives()
    for folder in ["card", "odd/0.raw"] { shoot(folder, [5]) }
    _ = ok("put card --into ann")
    _ = ok("put odd --into bob")
    before = files_in("pool")

    (arguments, name) = each(
      ("card --into ann/0.raw", "ann/0.raw"),
      ("card --into ann/0.raw/day", "ann/0.raw"),
      ("odd --into ann", "ann/0.raw"),
      ("card --into bob", "bob/0.raw"),
      ("card odd --into cat", "cat/0.raw"),
    )
    expect parity("put {arguments} --replace")
      == refused("{name} would be both a file and a folder")
    expect files_in("pool") == before
  })
}

test "put's help shows --into" with scenarios {
  with_tool(() => { expect ok("put --help").contains("--into FOLDER") })
}
