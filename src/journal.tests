// A half-written row has to be as safe as any other, whatever is in it and whatever comes next.
import random
import server/scenarios
import ./helpers/rows { Role, arrange, data_drives, stop_a_put }
import ./helpers/scene {
  expect_restores, expect_survives_any_loss, files_in, lose, ok, parity, set_files, what_if,
  with_tool,
}
import ./helpers/stopping { any_stop, parity_stopped }

test "after a stopped put, files outlive a location and a stopped rebuild" with scenarios {
  set_time_limit(300s)
  run_as_written()
  with_tool(() => {
    var rng = random.new(u64(each(0..30))), roles = [Role.kept, :damaged, :free]
    rng.shuffle(edit roles)
    kept = arrange(roles)
    stop_a_put(edit rng)
    expect_survives_any_loss(kept)

    lose(data_drives[roles.find(:kept) else panic("one is kept")])
    for step in 0..90 {
      what_if(() => {
        _ = parity_stopped("rebuild", any_stop(edit rng), after: step)
        expect_restores(kept)
      })
    }

    _ = parity("rebuild")
    expect_survives_any_loss(kept)
  })
}

test "after a stopped put, a drive that turns up still brings back its neighbor" with scenarios {
  set_time_limit(120s)
  run_as_written()
  with_tool(() => {
    var rng = random.new(u64(each(0..30))), roles = [Role.kept, :kept, :free]
    rng.shuffle(edit roles)
    kept = arrange(roles)
    stop_a_put(edit rng)

    var away = data_drives
    _ = away.remove(roles.find(:free) else panic("one is free"))
    rng.shuffle(edit away)
    found = files_in("pool/{away[0]}")
    for drive in away { lose(drive) }
    expect parity("rebuild --allow-loss").exit_code == 1

    set_files("pool/{away[0]}", found)
    _ = ok("rebuild")
    expect_survives_any_loss(kept)
  })
}
