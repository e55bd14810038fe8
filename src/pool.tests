// What a pool makes of the drives that it finds.
import server/scenarios { run_command }
import ./scene {
  add_three_drives, files_in, lose, ok, parity, refused, set_files, shoot, with_tool,
}

test "a drive that went on in another place doesn't wipe out what was stored here" with scenarios {
  with_tool(() => {
    add_three_drives()
    for folder in ["ann", "bob", "cat"] { shoot(folder, [5000]) }
    set_files("away/studio", files_in("pool/studio"))
    lose("studio")
    for command in ["rebuild", "put ann"] { _ = ok(command) }
    for command in ["rebuild", "put bob", "put cat"] {
      expect run_command("away {command}").exit_code == 0
    }

    set_files("pool/studio", files_in("away/studio"))
    outcome = parity("rebuild")
    expect outcome.exit_code == 1 and outcome.stderr.contains("have different histories")
  })
}
