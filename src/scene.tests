// Helpers for tests that run the real main on a simulated machine.
import server/scenarios { CommandResult, main_host, run_command }

pub fn parity(command: Str) -> CommandResult { run_command("pool {command}") }

// Runs a command that has to succeed quietly, and returns its output.
pub fn ok(command: Str) -> Text {
  outcome = parity(command)
  expect (outcome.exit_code, outcome.stderr) == (0, "")
  outcome.stdout
}

pub fn refused(message: Str) -> CommandResult {
  CommandResult { exit_code: 1, stderr: "parity: {message}\n" }
}

// The drives of `samples.three_drives`.
pub fn add_three_drives() {
  for drive in ["home/a 300kB", "studio/b 200kB", "aunt/c 100kB"] { _ = ok("add {drive}") }
}

// Returns the files below a folder, by their paths from it.
pub fn files_in(folder: Str) -> Map<Text, List<u8>> {
  main_host().edit_disk(disk => {
    var found = Map<Text, List<u8>>()
    for path, contents in disk.files {
      if path.strip_prefix("{folder}/") is some(name) { found[name] = contents }
    }

    found
  })
}

// Leaves just these files below a folder.
pub fn set_files(folder: Str, files: Map<Text, List<u8>>) {
  for name, _ in files_in(folder) { scenarios.remove_file("{folder}/{name}") }
  for name, contents in files { scenarios.write_file("{folder}/{name}", contents) }
}

// Loses a location or a drive.
pub fn lose(place: Str) { set_files("pool/{place}", Map()) }

pub fn flip_bit(path: Str, at: Int) {
  var contents = scenarios.read_file_bytes(path) else panic("there's no {path}")
  contents[at] ^= 1
  scenarios.write_file(path, contents)
}
