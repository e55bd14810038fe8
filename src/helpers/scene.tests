// Helpers for tests that run the real main on a simulated machine.
import file_details
import io
import random
import system
import xxh
import server/scenarios { CommandResult, main_host, run_command }
import ../main

pub fn parity(command: Str) -> CommandResult { run_command("pool {command}") }

// Runs a command that has to succeed quietly, and returns its output.
pub fn ok(command: Str) -> Text {
  outcome = parity(command)
  expect (outcome.exit_code, outcome.stderr) == (0, "")
  outcome.stdout
}

pub fn refused(message: Str) -> CommandResult {
  CommandResult { exit_code: 1, stderr: "parity: {message}\n" }
}

// The drives of `samples.three_drives`.
pub fn add_three_drives() {
  for drive in ["home/a 300kB", "studio/b 200kB", "aunt/c 100kB"] { _ = ok("add {drive}") }
}

// The contents of some files, by their paths.
pub type Files = Map<Text, List<u8>>

// Returns the paths that only one side has, or whose contents differ. Tests expect this to be empty
// instead of comparing the two, so that a failure prints those paths, and not every byte.
pub fn differences(one: Files, other: Files) -> List<Text> {
  one.keys().filter(path => other.get(path) != one[path])
    + other.keys().filter(path => not one.has(path))
}

test "a file that's changed, or is on only one side, is a difference" {
  one: Files = Map.of_pairs([("same", [1]), ("changed", [1]), ("dropped", [])])
  other: Files = Map.of_pairs([("added", []), ("changed", [2]), ("same", [1])])
  expect differences(one, other) == ["changed", "dropped", "added"]
}

// Returns the files below a folder, by their paths from it.
pub fn files_in(folder: Str) -> Files {
  main_host().edit_disk(disk => {
    var found: Files = Map()
    for path, contents in disk.files {
      if path.strip_prefix("{folder}/") is some(name) { found[name] = contents }
    }

    found
  })
}

// Leaves just these files below a folder.
pub fn set_files(folder: Str, files: Files) {
  for name, _ in files_in(folder) { scenarios.remove_file("{folder}/{name}") }
  for name, contents in files { scenarios.write_file("{folder}/{name}", contents) }
}

// Loses a location or a drive.
pub fn lose(place: Str) { set_files("pool/{place}", Map()) }

pub fn flip_bit(path: Str, at: Int) {
  var contents = scenarios.read_file_bytes(path) else panic("there's no {path}")
  contents[at] ^= 1
  scenarios.write_file(path, contents)
}

pub fn make_link(path: Str, to: Str) {
  main_host()
    .run_function(
      () => {
        io.make_folders(system.any_path(path.cut_last('/').0))
        file_details.make_symlink(system.any_path(to), system.any_path(path))
      } catch _ {
        panic("the link couldn't be made")
      }
    )
}

pub fn photo(seed: u64, size: Size) -> List<u8> {
  var rng = random.new(seed)
  List.filled_by(size, _ => u8(rng.below(256)))
}

// Makes a folder with 0.raw, 1.raw and so on, of these sizes.
pub fn shoot(folder: Str, sizes: [Size]) {
  for index, size in sizes {
    path = "{folder}/{index}.raw"
    scenarios.write_file(path, photo(xxh.xxh64(path), size))
  }
}

pub fn with_tool(scene: fn()) { scenarios.run(main.main, autostart: false, scene) }

// Expects the pool to give back just what each of these folders holds.
pub fn expect_restores(folders: [Str]) {
  for folder in folders {
    set_files("out", Map())
    _ = ok("get {folder} --to out")
    expect differences(files_in("out/{folder}"), files_in(folder)) == []
  }
}

// Returns the names that `list` shows in this state.
pub fn listed_as(state: Str) -> List<Text> {
  listing = ok("list")
  listing.lines()
    .filter(line => line.starts_with(state))
    .map(line => "{line.words().last() else ""}")
}

// Returns the drives that `status` shows in this state.
pub fn drives_that_are(state: Str) -> List<Text> {
  status = parity("status").stdout
  status.lines().filter(line => line.ends_with(state)).map(line => "{line.cut(' ').0}")
}

// Returns all that `get` can restore.
pub fn restored() -> Files {
  set_files("out", Map())
  _ = parity("get --to out")
  files_in("out")
}

// Runs `trial`, and then puts the disk back. What wasn't synced before still isn't, so a later
// power cut can lose it.
pub fn what_if(trial: fn()) {
  saved = main_host().edit_disk(disk => disk.at_snapshot())
  trial()
  main_host().edit_disk(disk => { disk = copy saved })
}

pub const locations: List<Text> = ["home", "studio", "aunt", "bank"]

// Expects these folders back whichever location is lost. It leaves the pool as it was.
pub fn expect_survives_any_loss(folders: [Str]) {
  for location in locations {
    what_if(() => {
      lose(location)
      expect_restores(folders)
    })
  }
}

// Ann's files are on home/a and aunt/c, and Bob's are on home/a.
pub fn two_weddings() {
  add_three_drives()
  shoot("bob", [20_000, 0])
  shoot("ann", [150_000, 1, 4088, 4089])
  for folder in ["bob", "ann"] { _ = ok("put {folder}") }
}

// Ann fills the protected space, so Bob is unprotected, from row 38 of home/a.
pub fn overfull() {
  add_three_drives()
  shoot("ann", [52 * 4088])
  shoot("bob", [10 * 4088, 10 * 4088])
  _ = ok("put ann bob --allow-unprotected")
}

// Ann has one photo, whose block is on home/a. Its parity is on studio/b.
pub fn one_photo() {
  for drive in ["home/a", "studio/b"] { _ = ok("add {drive} 1MB") }
  scenarios.write_file("ann/vows.cr3", "vows\n")
  expect ok("put ann") == "Stored 1 file (5 B).\n"
}

// Leaves the drive with one block, which is bad.
pub fn rot_only_block(drive: Str) {
  scenarios.write_file("pool/{drive}/blocks", "x".repeat(4096))
}
