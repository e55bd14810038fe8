// What `put --into` finds, and what it calls each file.
import server/scenarios { CommandResult }
import ./helpers/scene {
  Files, add_three_drives, differences, files_in, flip_bit, listed_as, make_link, ok, parity,
  refused, restored, set_files, shoot, with_tool,
}
import ./helpers/stopping { stop_at_each_step }

test "what's inside a folder goes under FOLDER, where get and remove find it" with scenarios {
  with_tool(() => {
    add_three_drives()
    folder = each("ann", "2027/ann", "Ann & Zoë/.../.day 1")
    shoot("card/DCIM", [0])
    shoot("card/DCIM/100", [9000])
    expect ok("put card/DCIM --into '{folder}{each("", "/")}'") == "Stored 2 files (9.0 kB).\n"
    expect ok("list")
      == "protected     0 B  {folder}/0.raw\nprotected  9.0 kB  {folder}/100/0.raw\n"

    _ = ok("get '{folder}' --to out")
    expect files_in("out/{folder}") == files_in("card/DCIM")
    expect ok("remove '{folder}/100/0.raw'") == "Removed 1 file (9.0 kB).\n"
    expect ok("remove '{folder}'") == "Removed 1 file (0 B).\n"
  })
}

test "a file by itself goes directly under FOLDER, by its real name" with scenarios {
  with_tool(() => {
    add_three_drives()
    shoot("ann", [5])
    shoot("card/DCIM", [6, 7, 8])
    make_link("card/best", to: "DCIM/2.raw")
    _ = ok("put ann")
    _ = ok("put card/DCIM/1.raw card/best --into ann")
    expect listed_as("protected") == ["ann/0.raw", "ann/1.raw", "ann/2.raw"]
  })
}

test "a link on a card is reported by its name under FOLDER" with scenarios {
  with_tool(() => {
    add_three_drives()
    shoot("card", [5])
    make_link("card/best", to: "0.raw")
    expect parity("put card --into ann") == CommandResult {
      exit_code: 1,
      stdout: "Stored 1 file (5 B).\n",
      stderr: "parity: ann/best was skipped: it isn't a regular file\n",
    }
  })
}

test "a bad FOLDER is a usage error, even with no pool" with scenarios {
  with_tool(() => {
    folder = each("", "/", "//", "/a", "a//", "a//b", ".", "./", "./a", "a/.", "..", "a/../b")
    outcome = parity("put card --into '{folder}'")
    expect (outcome.exit_code, outcome.stdout) == (2, "")
    expect outcome.stderr.contains("FOLDER has to be")
  })
}

test "no name in FOLDER or under it may be both a file and a folder" with scenarios {
  with_tool(() => {
    add_three_drives()
    for folder in ["card", "odd/0.raw"] { shoot(folder, [5]) }
    _ = ok("put card --into ann")
    _ = ok("put odd --into bob")
    before = files_in("pool")

    (arguments, name) = each(
      ("card --into ann/0.raw", "ann/0.raw"),
      ("card --into ann/0.raw/day", "ann/0.raw"),
      ("odd --into ann", "ann/0.raw"),
      ("card --into bob", "bob/0.raw"),
      ("card odd --into cat", "cat/0.raw"),
    )
    expect parity("put {arguments} --replace")
      == refused("{name} would be both a file and a folder")
    expect differences(files_in("pool"), before) == []
  })
}

test "a name that's too long to restore is refused" with scenarios {
  with_tool(() => {
    add_three_drives()
    shoot("card", [5])
    folder = each("x".repeat(256), "2027/{"é".repeat(128)}/ann", "{"x/".repeat(2042)}xx")
    expect parity("put card --into {folder}")
      == refused("this name would be too long to restore: {folder}/0.raw")
    expect ok("list") == ""
  })
}

test "put's help shows --into" with scenarios {
  with_tool(() => { expect ok("put --help").contains("--into FOLDER") })
}

test "each wedding's cards go straight into its folder" with scenarios {
  with_tool(() => {
    for drive in ["home/a", "studio/b"] { _ = ok("add {drive} 1MB") }
    scenarios.write_file("card1/DCIM/100/IMG_1.CR3", "vows\n")
    scenarios.write_file("card1/DCIM/100/IMG_2.CR3", "cake\n")
    expect ok("put card1/DCIM --into 2027/ann") == "Stored 2 files (10 B).\n"

    scenarios.write_file("card2/DCIM/100/IMG_1.CR3", "ring\n")
    scenarios.write_file("spare/DCIM/100/IMG_1.CR3", "ring\n")
    scenarios.write_file("spare/DCIM/100/IMG_2.CR3", "dance\n")
    scenarios.write_file("papers/contract.txt", "paid\n")
    expect ok("put card2/DCIM spare/DCIM papers/contract.txt --into 2027/bob/")
      == "Stored 3 files (16 B).\n"

    scenarios.write_file("spare/DCIM/101/IMG_3.CR3", "kiss\n")
    expect ok("put card2/DCIM spare/DCIM --into 2027/bob")
      == "Stored 1 file (5 B).\n2 files were there already.\n"
    expect parity("put card1/DCIM --into 2027/bob/contract.txt")
      == refused("2027/bob/contract.txt would be both a file and a folder")
    expect parity("put card1/DCIM --into 2027/../ann").exit_code == 2
    expect ok("list") == """
      protected  5 B  2027/ann/100/IMG_1.CR3
      protected  5 B  2027/ann/100/IMG_2.CR3
      protected  5 B  2027/bob/100/IMG_1.CR3
      protected  6 B  2027/bob/100/IMG_2.CR3
      protected  5 B  2027/bob/101/IMG_3.CR3
      protected  5 B  2027/bob/contract.txt

      """
  })
}

fn shoot_with_spare(sizes: [Size]) {
  shoot("card", sizes)
  set_files("spare", files_in("card"))
}

test "a photo that's on several cards needs room once, and is named once" with scenarios {
  with_tool(() => {
    add_three_drives()
    shoot_with_spare([52 * 4088, 0])
    command = "put card spare card/0.raw card --into ann"
    expect ok(command) == "Stored 2 files (212.6 kB).\n"

    shoot_with_spare([52 * 4088, 0, 5])
    expect parity(command) == refused("the files need 4.1 kB, but 0 B of protected space is free")
    expect ok("{command} --allow-unprotected")
      == "Stored 1 file (5 B).\nann/2.raw is unprotected.\n2 files were there already.\n"
    expect parity(command) == CommandResult {
      exit_code: 1,
      stdout: "Stored 0 files (0 B).\nann/2.raw is unprotected.\n3 files were there already.\n",
      stderr: "parity: 1 file isn't protected: run protect, or add another drive\n",
    }
  })
}

fn cards_differ() -> CommandResult {
  refused("two files would be called ann/0.raw, and they differ: card/0.raw and spare/0.raw")
}

test "different photos with one name are refused, even if the pool has one of them" with scenarios {
  with_tool(() => {
    for drive in ["home/a", "studio/b"] { _ = ok("add {drive} 2MB") }
    shoot_with_spare([2 * chunk_size + 1])
    if each(false, true) { _ = ok("put card spare --into ann") }
    flip_bit("spare/0.raw", each(0, chunk_size - 1, chunk_size, 2 * chunk_size))

    before = files_in("pool")
    expect parity("put card spare --into ann") == cards_differ()
    expect parity("put card card spare --into ann --replace") == cards_differ()
    expect differences(files_in("pool"), before) == []
  })
}

test "a failing read never lets different photos pass for one" with scenarios {
  with_tool(() => {
    add_three_drives()
    for card in ["card", "spare"] { shoot(card, [5]) }
    steps = stop_at_each_step("put card spare --into ann", :failing_call, attempt => {
      expect attempt.outcome.exit_code == 1 and ok("list") == ""
    })

    expect steps > 10
  })
}

test "without --into, even the same photo can't come up twice" with scenarios {
  with_tool(() => {
    add_three_drives()
    shoot("ann", [5])
    expect parity("put ann ann") == refused("two files would be called ann/0.raw")
  })
}

type Pick = Int where 0 <= it < 3

// There are few names and contents, so that cards often overlap, and sometimes disagree.
data Shot { card: Pick, name: Pick, contents: Pick }
data Shoot { shots: List<Shot>, folder: Pick, replaces: Bool } where shots.size <= 4

// Runs a put, and expects what a plain model says. `stored` is the model's pool.
fn Shoot.put(self, edit stored: Files) {
  folder = ["ann", "ann/100", "ann 2"][@folder]
  var cards: Files = Map()
  for card in 0..3 { cards["{card}/index"] = [] }
  for shot in @shots {
    name = ["1.raw", "2.raw", "100/1.raw"][shot.name]
    cards["{shot.card}/{name}"] = copy ["a", "b", "a\0"][shot.contents].bytes
  }

  set_files("cards", cards)
  outcome = parity(
    "put cards/0 cards/1 cards/2 --into '{folder}'{if @replaces { " --replace" } else { "" }}"
  )

  photos = Set.of(cards.map((path, contents) => ("{folder}/{path[2..]}", contents))).keys()
  new = photos.filter(((name, contents)) => stored.get(name) != contents)
  do_cards_agree = Set.of(photos.map(((name, _)) => name)).size == photos.size
  if do_cards_agree and (@replaces or not new.any(((name, _)) => stored.has(name))) {
    size = new.sum(((_, contents)) => contents.size)
    var stdout = "Stored {new.size.with_noun("file", "files")} ({size} B).\n"
    had = photos.size - new.size
    if had > 0 {
      stdout += "{had.with_noun("file was", "files were")} there already.\n"
    }

    expect outcome == CommandResult { exit_code: 0, stdout }
    for (name, contents) in new { stored[name] = contents }
  } else {
    expect (outcome.exit_code, outcome.stdout) == (1, "")
  }
}

test "any cards are stored whole under FOLDER, or not at all" (shoots: [Shoot; 4]) with scenarios {
  set_time_limit(120s)
  with_tool(() => {
    add_three_drives()
    var stored: Files = Map()
    for next in shoots {
      next.put(edit stored)
      expect restored() == stored
    }
  })
}
