// A half-written row has to be as safe as any other, whatever is in it and whatever comes next.
import random { Rng }
import server/scenarios
import ./scene {
  Stop, expect_restores, expect_survives_any_loss, files_in, flip_bit, locations, lose, ok, parity,
  parity_stopped, set_files, shoot, what_if, with_tool,
}

// What a data drive has in row 0.
type Role = kept | damaged | free

const data_drives: List<Text> = ["home/d", "aunt/d", "bank/d"]

// Gives each data drive its role, and returns the folders that are kept.
fn arrange(roles: [Role]) -> List<Text> {
  for location in locations { _ = ok("add {location}/d 100kB") }
  for index in 0..3 { shoot("w{index}", [14 * 4088]) }
  _ = ok("put w0 w1 w2")

  if roles.find(:damaged) is some(index) {
    flip_bit("pool/{data_drives[index]}/blocks", 7)
    flip_bit("pool/studio/d/blocks", 9)
    expect parity("rebuild").exit_code == 1
  }

  var kept = List<Text>()
  for index, role in roles {
    if role is :free { _ = ok("remove w{index}") }
    if role is :kept { kept.push("w{index}") }
  }

  kept
}

fn any_stop(edit rng: Rng) -> Stop {
  if rng.below(3) == 0 { :kill } else { :power_cut(rng.below(1000)) }
}

// Stops a put somewhere between its saving the journal and its removing it.
fn stop_a_put(edit rng: Rng) {
  shoot("torn", [2 * 4088])
  loop {
    (stop, step) = (any_stop(edit rng), rng.below(90))
    var has_journal = false
    what_if(() => {
      _ = parity_stopped("put torn", stop, after: step)
      has_journal = files_in("pool/studio/d").has("journal")
    })

    if has_journal {
      _ = parity_stopped("put torn", stop, after: step)
      return
    }
  }
}

test "after a stopped put, files outlive a location and a stopped rebuild" with scenarios {
  set_time_limit(300s)
  run_as_written()
  with_tool(() => {
    var rng = random.new(u64(each(0..30))), roles = [Role.kept, :damaged, :free]
    rng.shuffle(edit roles)
    kept = arrange(roles)
    stop_a_put(edit rng)
    expect_survives_any_loss(kept)

    lose(data_drives[roles.find(:kept) else panic("one is kept")])
    for step in 0..90 {
      what_if(() => {
        _ = parity_stopped("rebuild", any_stop(edit rng), after: step)
        expect_restores(kept)
      })
    }

    _ = parity("rebuild")
    expect_survives_any_loss(kept)
  })
}

test "after a stopped put, a drive that turns up still brings back its neighbor" with scenarios {
  set_time_limit(120s)
  run_as_written()
  with_tool(() => {
    var rng = random.new(u64(each(0..30))), roles = [Role.kept, :kept, :free]
    rng.shuffle(edit roles)
    kept = arrange(roles)
    stop_a_put(edit rng)

    var away = data_drives
    _ = away.remove(roles.find(:free) else panic("one is free"))
    rng.shuffle(edit away)
    found = files_in("pool/{away[0]}")
    for drive in away { lose(drive) }
    expect parity("rebuild").exit_code == 1

    set_files("pool/{away[0]}", found)
    _ = ok("rebuild")
    expect_survives_any_loss(kept)
  })
}
