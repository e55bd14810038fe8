// What `check` finds is remembered until the pool is rebuilt.
import server/scenarios { CommandResult }
import ./scene { flip_bit, listed_as, ok, parity, shoot, with_tool }

// Returns the drives that `status` shows in this state.
fn drives_that_are(state: Str) -> List<Text> {
  status = parity("status").stdout
  status.lines().filter(line => line.ends_with(state)).map(line => "{line.cut(' ').0}")
}

// home/a has two files, of a block each, and studio/b has their parity.
fn two_small_files() {
  for drive in ["home/a", "studio/b"] { _ = ok("add {drive} 1MB") }
  shoot("ann", [5, 5])
  _ = ok("put ann")
}

test "a file that check found lost isn't called protected" with scenarios {
  with_tool(() => {
    two_small_files()
    for drive in ["home/a", "studio/b"] { flip_bit("pool/{drive}/blocks", 0) }
    expect parity("check") == CommandResult {
      exit_code: 1,
      stdout: "Lost: ann/0.raw\n1 file (5 B) can be restored, and 1 can't.\n",
    }

    expect listed_as("at risk") == ["ann/0.raw", "ann/1.raw"]
    expect drives_that_are("faulty") == ["home/a", "studio/b"]
    expect parity("status").exit_code == 1

    expect parity("rebuild").exit_code == 1
    expect (listed_as("damaged"), listed_as("protected")) == (["ann/0.raw"], ["ann/1.raw"])
  })
}

test "a drive that has rotted is faulty, though it can be mended" with scenarios {
  with_tool(() => {
    two_small_files()
    drive = each("home/a", "studio/b")
    flip_bit("pool/{drive}/blocks", 0)
    whole = "2 files (10 B) can be restored, and 0 can't.\n"
    found = "{drive}: 1 block to rebuild.\n{whole}"
    expect parity("check") == CommandResult { exit_code: 1, stdout: found }

    expect listed_as("at risk") == ["ann/0.raw", "ann/1.raw"]
    expect drives_that_are("faulty") == [drive]
    expect parity("check") == CommandResult { exit_code: 1, stdout: "{drive} is faulty.\n{found}" }

    expect ok("rebuild") == "{drive}: 1 block rebuilt.\n{whole}"
    expect ok("check") == whole
    expect listed_as("protected") == ["ann/0.raw", "ann/1.raw"]
  })
}
