import server/scenarios { CommandResult }
import ./helpers/flaws { for_each_trial }
import ./helpers/scene {
  add_three_drives, differences, expect_restores, expect_survives_any_loss, files_in, flip_bit,
  listed_as, make_link, ok, one_photo, overfull, parity, refused, rot_only_block, shoot, what_if,
  with_tool,
}

test "a folder is stored under its own name" with scenarios {
  with_tool(() => {
    add_three_drives()
    shoot("shoots/ann", [90_000, 0, 4088])
    expect ok("put shoots/ann/") == "Stored 3 files (94.1 kB).\n"
    expect ok("list") == """
      protected  90.0 kB  ann/0.raw
      protected      0 B  ann/1.raw
      protected   4.1 kB  ann/2.raw

      """
  })
}

test "the protected space fills to its last byte, and no further" with scenarios {
  with_tool(() => {
    add_three_drives()
    before = files_in("pool")
    shoot("ann", [52 * 4088 + 1])
    expect parity("put ann")
      == refused("the files need 216.7 kB, but 212.6 kB of protected space is free")
    expect differences(files_in("pool"), before) == []

    shoot("ann", [52 * 4088])
    _ = ok("put ann")
    expect ok("status").contains("Protected:   212.6 kB (212.6 kB used, 0 B free)")
  })
}

test "the catalog counts against a drive's capacity" with scenarios {
  with_tool(() => {
    add_three_drives()
    folder = "x".repeat(200)
    shoot(folder, List.filled(40, 0))
    expect parity("put {folder}") == refused("home/a is too small to hold a catalog of 40 files")
  })
}

test "names that couldn't be restored together are refused" with scenarios {
  with_tool(() => {
    add_three_drives()
    shoot("2025/ann", [1])
    shoot("2026/ann", [2])
    scenarios.write_file("ann", "")
    expect parity("put 2025/ann 2026/ann") == refused("two files would be called ann/0.raw")
    expect parity("put 2025/ann ann") == refused("ann would be both a file and a folder")
    expect parity("put .") == refused(". overlaps the pool's own folder")
  })
}

test "a link is reported, and the rest is stored" with scenarios {
  with_tool(() => {
    add_three_drives()
    shoot("ann", [5])
    make_link("ann/best", to: "0.raw")
    expect parity("put ann") == CommandResult {
      exit_code: 1,
      stdout: "Stored 1 file (5 B).\n",
      stderr: "parity: ann/best was skipped: it isn't a regular file\n",
    }
  })
}

test "a folder can be put again, but a changed file is replaced only on request" with scenarios {
  with_tool(() => {
    add_three_drives()
    shoot("ann", [9000])
    _ = ok("put ann")
    shoot("ann", [9000, 500])
    expect ok("put ann") == "Stored 1 file (500 B).\n1 file was there already.\n"

    flip_bit("ann/0.raw", 8999)
    expect parity("put ann")
      == refused("the pool has a different ann/0.raw: to replace it, pass --replace")
    expect ok("put ann --replace") == "Stored 1 file (9.0 kB).\n1 file was there already.\n"
    expect_survives_any_loss(["ann"])
  })
}

test "unprotected space is used only on request, and only for what doesn't fit" with scenarios {
  with_tool(() => {
    add_three_drives()
    shoot("ann", [40 * 4088, 27 * 4088, 10 * 4088])
    expect parity("put ann").exit_code == 1
    expect ok("put ann --allow-unprotected")
      == "Stored 3 files (314.8 kB).\nann/1.raw is unprotected.\n"
    expect_restores(["ann"])

    shoot("bob", [1])
    expect parity("put bob --allow-unprotected")
      == refused("the files need 4.1 kB, but 0 B of space is free")
  })
}

test "putting an unprotected file again fails, unless that's allowed" with scenarios {
  with_tool(() => {
    overfull()
    stdout = """
      Stored 0 files (0 B).
      bob/0.raw is unprotected.
      bob/1.raw is unprotected.
      2 files were there already.

      """
    stderr = "parity: 2 files aren't protected: run protect, or add another drive\n"
    expect parity("put bob") == CommandResult { exit_code: 1, stdout, stderr }
    expect ok("put bob --allow-unprotected") == stdout
    _ = ok("put ann")
  })
}

test "a photo that's there already is called safe only once a drive protects it" with scenarios {
  with_tool(() => {
    _ = ok("add home/a 1MB")
    scenarios.write_file("ann/vows.cr3", "vows\n")
    expect ok("put ann --allow-unprotected")
      == "Stored 1 file (5 B).\nann/vows.cr3 is unprotected.\n"
    expect parity("put ann") == CommandResult {
      exit_code: 1,
      stdout: "Stored 0 files (0 B).\nann/vows.cr3 is unprotected.\n1 file was there already.\n",
      stderr: "parity: 1 file isn't protected: run protect, or add another drive\n",
    }

    expect ok("add studio/b 1MB").ends_with("4.1 kB has to be copied.\nAdded studio/b.\n")
    _ = ok("put ann")
  })
}

test "the files beside one that's there already, unprotected, are still stored" with scenarios {
  with_tool(() => {
    overfull()
    _ = ok("remove ann")
    shoot("cat", [5])
    expect parity("put bob cat").exit_code == 1
    expect listed_as("protected") == ["cat/0.raw"]

    _ = ok("protect")
    _ = ok("put bob cat")
  })
}

test "with one location, an empty file is stored only on request" with scenarios {
  with_tool(() => {
    _ = ok("add home/a 1MB")
    scenarios.write_file("empty.xmp", "")
    before = files_in("pool")
    expect parity("put empty.xmp")
      == refused("the files need protected space, but the pool's drives are all at one location")
    expect differences(files_in("pool"), before) == []

    expect ok("put empty.xmp --allow-unprotected")
      == "Stored 1 file (0 B).\nempty.xmp is unprotected.\n"
  })
}

test "a file that's listed as damaged isn't called different, and is no news to get"
    with scenarios {
  with_tool(() => {
    overfull()
    flip_bit("pool/home/a/blocks", 38 * 4096)
    expect parity("rebuild").exit_code == 1
    expect parity("get --to out").stderr == "parity: bob/0.raw can't be recovered\n"
    expect parity("put bob")
      == refused("the pool's copy of bob/0.raw can't be recovered: to replace it, pass --replace")
  })
}

test "rot in a photo that's there already stops the new ones too, until a rebuild" with scenarios {
  with_tool(() => {
    add_three_drives()
    shoot("ann", [9000])
    _ = ok("put ann")
    shoot("ann", [9000, 500])
    flip_bit("pool/home/a/blocks", 2 * 4096)
    expect parity("put ann").exit_code == 1
    expect listed_as("") == ["ann/0.raw"]

    _ = ok("rebuild")
    expect ok("put ann") == "Stored 1 file (500 B).\n1 file was there already.\n"
    expect_survives_any_loss(["ann"])
  })
}

test "put refuses a photo that has rotted, and replaces one that's lost on request" with scenarios {
  with_tool(() => {
    one_photo()
    rot_only_block("home/a")
    expect parity("put ann")
      == refused("the pool's copy of ann/vows.cr3 has a bad block: rebuild the pool first")

    rot_only_block("studio/b")
    expect parity("put ann") == refused(
      "the pool's copy of ann/vows.cr3 can't be recovered: to replace it, pass --replace"
    )
    expect ok("put ann --replace") == "Stored 1 file (5 B).\n"
  })
}

test "put passes over a photo just if none of its blocks is bad" with scenarios {
  set_time_limit(300s)
  run_as_written()
  option = each("", " --replace")
  for_each_trial(trial => {
    if not trial.away.is_empty() { return }
    before = files_in("pool")
    for index, role in trial.roles {
      if role is not :kept { continue }
      name = "w{index}/0.raw"
      is_lost = trial.files(are_lost: true).has(name)
      if is_lost and option != "" { continue }

      what_if(() => {
        command = "put w{index}{option}"
        if not trial.is_flawed(index) {
          expect ok(command) == "Stored 0 files (0 B).\n1 file was there already.\n"
          return
        }

        outcome = parity(command)
        expect (outcome.exit_code, outcome.stdout) == (1, "") and outcome.stderr.contains(name)
        expect outcome.stderr.contains("rebuild") == not is_lost
        expect outcome.stderr.contains("can't be recovered: to replace it") == is_lost
        expect differences(files_in("pool"), before) == []
      })
    }
  })
}
