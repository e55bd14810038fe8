import server/scenarios
import ./helpers/scene {
  add_three_drives, expect_survives_any_loss, flip_bit, listed_as, lose, ok, parity, shoot,
  with_tool,
}
import ./helpers/stopping { fail_disk_after, mend_disk, parity_stopped }

// Ann has all of the protected rows of home/a, so Bob will go beside her on aunt/c.
fn ann_stored_and_bob_shot() {
  add_three_drives()
  shoot("ann", [38 * 4088])
  shoot("bob", [3 * 4088])
  _ = ok("put ann")
}

test "whatever stops a put, the files that were there can still lose a location" with scenarios {
  set_time_limit(120s)
  with_tool(() => {
    ann_stored_and_bob_shot()
    outcome = simulate(() => parity("put bob"))
    expect_survives_any_loss(["ann"])
    scenarios.power_loss()
    expect_survives_any_loss(["ann"])
    if outcome.exit_code == 0 { expect_survives_any_loss(["bob"]) }

    lose("home")
    _ = ok("rebuild")
    expect_survives_any_loss(["ann"])
  })
}

test "a put that was stopped can be done again" with scenarios {
  set_time_limit(120s)
  with_tool(() => {
    ann_stored_and_bob_shot()
    _ = simulate(() => parity("put bob"))
    if parity("status").exit_code != 0 { _ = ok("rebuild") }
    if not ok("list").contains("bob") { _ = ok("put bob") }

    scenarios.power_loss()
    _ = ok("check")
    expect_survives_any_loss(["ann", "bob"])
  })
}

// A simulation only samples its faults. This stops the put at every one of its changes to the disk.
test "a half-written row is read through the journal, and undone by the next change"
    with scenarios {
  set_time_limit(120s)
  with_tool(() => {
    ann_stored_and_bob_shot()
    changes = each(0..=88)
    fail_disk_after(changes)
    outcome = parity("put bob")
    mend_disk()
    if changes == 88 { expect outcome.exit_code == 0 }
    expect_survives_any_loss(["ann"])

    if parity("status").exit_code != 0 { _ = ok("rebuild") }
    shoot("cat", [1])
    _ = ok("put cat")
    _ = ok("check")
    expect_survives_any_loss(["ann", "cat"])
  })
}

test "a put mends the damage beside it, and doesn't build on it" with scenarios {
  with_tool(() => {
    ann_stored_and_bob_shot()
    flip_bit("pool/home/a/blocks", 7)
    _ = ok("put bob")
    _ = ok("check")
  })
}

test "a stopped put doesn't endanger a file that shares a row with a damaged one" with scenarios {
  set_time_limit(120s)
  run_as_written()
  with_tool(() => {
    _ = ok("add home/a 100kB")
    shoot("old", [14 * 4088])
    _ = ok("put old --allow-unprotected")
    flip_bit("pool/home/a/blocks", 7)
    for drive in ["studio/b", "aunt/c", "bank/d"] { _ = parity("add {drive} 100kB") }

    // Ann is on aunt/c, and Bob will go beside her on bank/d.
    shoot("ann", [14 * 4088])
    shoot("bob", [1])
    _ = ok("put ann")
    _ = parity_stopped("put bob", :kill, after: each(0..70))
    expect listed_as("damaged") == ["old/0.raw"]
    expect_survives_any_loss(["ann"])
  })
}
