import server/scenarios { CommandResult, main_host }
import ./helpers/flaws { for_each_trial }
import ./helpers/rows { all_drives }
import ./helpers/scene {
  add_three_drives, differences, drives_that_are, expect_survives_any_loss, files_in, flip_bit,
  lose, make_link, ok, parity, refused, shoot, two_weddings, with_tool,
}
import ./helpers/sectors { eight_photos, expect_all_eight, with_bad_sectors }
import ./helpers/stopping { parity_stopped }

test "every wedding comes back without any one location" with scenarios {
  with_tool(() => {
    two_weddings()
    expect ok("get --to all") == "Restored 6 files (178.2 kB).\n"
    expect_survives_any_loss(["ann", "bob"])
  })
}

test "a flipped bit is read around" with scenarios {
  with_tool(() => {
    two_weddings()
    drive = each("home/a", "studio/b", "aunt/c")
    flip_bit("pool/{drive}/blocks", each(0, 4095))

    // Parity isn't read unless it's needed. The second time, the files are only compared.
    stderr = if drive == "studio/b" { "" } else { "parity: {drive} has a bad block: run check\n" }
    for _ in 0..2 {
      expect parity("get --to out")
        == CommandResult { stdout: "Restored 6 files (178.2 kB).\n", stderr }
      for folder in ["ann", "bob"] { expect files_in("out/{folder}") == files_in(folder) }
    }
  })
}

test "a drive that can't be opened is read around" with scenarios {
  with_tool(() => {
    two_weddings()
    main_host().edit_disk(disk => disk.denied = ["pool/home/a/blocks", "pool/home/a/catalog"])
    outcome = parity("get ann --to out")
    expect outcome.exit_code == 0 and outcome.stderr.contains("access is denied")
    expect files_in("out/ann") == files_in("ann")
  })
}

test "a file that can't be recovered is left out, and the rest are restored" with scenarios {
  with_tool(() => {
    two_weddings()
    lose("studio")
    flip_bit("pool/home/a/blocks", 3 * 4096)
    expect parity("get --to out") == CommandResult {
      exit_code: 1,
      stdout: "Restored 5 files (158.2 kB).\n",
      stderr: "parity: bob/0.raw can't be recovered\nparity: home/a has a bad block: run check\n",
    }

    expect files_in("out/bob").keys() == ["1.raw"]
  })
}

test "a restore can be repeated, and never overwrites an edit" with scenarios {
  with_tool(() => {
    two_weddings()
    expect ok("get bob/ bob/0.raw --to out") == "Restored 2 files (20.0 kB).\n"
    flip_bit("out/bob/0.raw", 19_999)
    edited = files_in("out")
    expect parity("get bob --to out") == CommandResult {
      exit_code: 1,
      stdout: "Restored 1 file (0 B).\n",
      stderr: "parity: bob/0.raw wasn't restored: something else has its name\n",
    }

    expect files_in("out") == edited
  })
}

test "names have to be whole, and the folder has to be outside the pool" with scenarios {
  with_tool(() => {
    two_weddings()
    expect parity("get an --to out") == refused("the pool has nothing called an")
    expect parity("get --to pool/home/a") == refused("pool/home/a is inside the pool's own folder")
  })
}

// Returns the folder's files that aren't whole in out/. A stopped get may leave others there too.
fn unrestored(folder: Str) -> List<Text> {
  shot = files_in(folder)
  differences(shot, files_in("out/{folder}")).filter(name => shot.has(name))
}

test "a power cut in a get leaves no torn file, and the next get finishes the job" with scenarios {
  set_time_limit(120s)
  run_as_written()
  with_tool(() => {
    two_weddings()
    _ = parity_stopped("get bob --to out", :power_cut(each(0..4)), after: each(0..24))
    left = files_in("out/bob")
    expect unrestored("bob").filter(name => left.has(name)) == []

    _ = ok("get bob --to out")
    expect unrestored("bob") == []
  })
}

test "a file in place of one wedding's folder doesn't hold up the next wedding" with scenarios {
  with_tool(() => {
    two_weddings()
    scenarios.write_file("out/ann", "notes")
    outcome = parity("get --to out")
    expect (outcome.exit_code, outcome.stdout) == (1, "Restored 2 files (20.0 kB).\n")
    expect files_in("out/bob") == files_in("bob")
  })
}

type Obstacle = file | folder | link | denied

test "whatever is in the way, get names what it holds up, and restores the rest" with scenarios {
  run_as_written()
  with_tool(() => {
    two_weddings()
    (obstacle, path) = (each(Obstacle.all), each("ann", "ann/0.raw", "bob/0.raw"))
    scenarios.write_file("out/notes", "")
    match obstacle {
      :file => scenarios.write_file("out/{path}", "x")
      :folder => scenarios.write_file("out/{path}/1.raw/x", "x")
      :link => make_link("out/{path}", to: "elsewhere")
      :denied => main_host().edit_disk(disk => disk.denied = ["out/{path}"])
    }

    outcome = parity("get --to out")
    expect outcome.exit_code == 1
    for folder in ["ann", "bob"] {
      for below, contents in files_in(folder) {
        name = "{folder}/{below}"
        is_restored = files_in("out").get(name) == contents
        expect is_restored != outcome.stderr.contains("{name} wasn't restored")
        expect is_restored or name.starts_with(path)
      }
    }
  })
}

test "a wedding that has the pool's name isn't restored onto a drive" with scenarios {
  with_tool(() => {
    add_three_drives()
    shoot("old/pool/aunt/c", [120_000])
    _ = ok("put old/pool")
    expect parity("get --to .").exit_code == 1
    expect files_in("pool/aunt/c").values().sum(contents => contents.size) <= 100_000
  })
}

test "wherever it's told to restore to, get leaves the pool's folder as it was" with scenarios {
  run_as_written()
  with_tool(() => {
    add_three_drives()
    inner = each("pool/x", "pool/studio/b/journal", "pool/bank/d/catalog")
    (to, name) = each((".", inner), ("old/..", inner), ("/here", inner), ("..", "here/{inner}"))
    scenarios.write_file("old/{name}", "x")
    scenarios.write_file("old/pool-too", "y")
    _ = ok("put old/{name.cut('/').0} old/pool-too")

    before = files_in("pool")
    outcome = parity("get --to {to}")
    expect differences(files_in("pool"), before) == []
    expect (outcome.exit_code, outcome.stdout) == (1, "Restored 1 file (1 B).\n")
  })
}

test "a bad sector doesn't hide the block that makes up for rot elsewhere" with scenarios {
  with_bad_sectors(() => {
    eight_photos()
    flip_bit("pool/studio/b/blocks", 409_600)
    expect_all_eight()
  })
}

test "get suggests check for a photo's bad block, and only if that would mark a drive"
    with scenarios {
  set_time_limit(300s)
  run_as_written()
  for_each_trial(trial => {
    before = files_in("pool")
    outcome = parity("get --to out")
    expect differences(files_in("pool"), before) == []
      and (outcome.exit_code == 0) == trial.files(are_lost: true).is_empty()

    named =
      all_drives.filter(drive => outcome.stderr.contains("{drive} has a bad block: run check"))
    for index, role in trial.roles {
      if role is :kept and trial.is_flawed(index) { expect not named.is_empty() }
    }

    _ = parity("check")
    expect named.filter(drive => not drives_that_are("faulty").has(drive)) == []
    expect not parity("get --to again").stderr.contains("check")
  })
}
