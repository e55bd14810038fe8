// Stops a command part way, as a failing disk, a kill or a power cut would.
import random { Rng }
import server/scenarios { CommandResult, main_host }
import ./scene { parity, what_if }

pub fn fail_disk_after(changes: Int) {
  main_host().edit_disk(disk => disk.failing_changes = [changes])
}

pub fn mend_disk() { main_host().edit_disk(disk => disk.failing_changes = []) }

// A power cut's seed says which writes that weren't synced are lost or torn. With 0, all are lost.
pub type Stop = failing_call | kill | power_cut(seed: Int)

pub fn any_stop(edit rng: Rng) -> Stop {
  if rng.below(3) == 0 { :kill } else { :power_cut(rng.below(1000)) }
}

// `was_stopped` is false if the command finished before it got that far.
pub data Attempt { stop: Stop, was_stopped: Bool, outcome: CommandResult }

// Runs a command that's stopped after this many of its changes to the disk, or for `failing_call`,
// its calls of any kind.
pub fn parity_stopped(command: Str, stop: Stop, after: Int) -> Attempt {
  main_host().edit_disk(disk => match stop {
    :failing_call => disk.failing_calls = [after]
    :kill => disk.snapshot_at = after
    :power_cut(_) => disk.power_loss_after = after
  })

  var outcome = parity(command)
  was_stopped = main_host().edit_disk(disk => {
    was_reached = match stop {
      :failing_call => disk.failing_calls.is_empty()
      :kill => disk.has_snapshot()
      :power_cut(_) => disk.power_loss_after == 0
    }

    disk = disk.at_snapshot()
    if stop is :power_cut(seed) { disk.restart(seed) }
    (disk.failing_calls, disk.snapshot_at, disk.power_loss_after) = ([], -1, -1)
    was_reached
  })

  // A kill is simulated by taking the disk back afterward, so the command itself ran on.
  if was_stopped and stop is :kill { outcome = CommandResult { exit_code: 137 } }
  Attempt { stop, was_stopped, outcome }
}

// Stops a command one step later each time, and returns the first step at which `is_enough`. The
// disk is put back after each attempt. A power cut's seed is varied with the step, unless it's 0.
fn stop_later_until(command: Str, way: Stop, is_enough: fn(Attempt) -> Bool) -> Int {
  var step = 0, is_done = false
  loop {
    stop = if way is :power_cut(seed) { Stop.power_cut(seed * (step + 1)) } else { way }
    what_if(() => {
      is_done = is_enough(parity_stopped(command, stop, after: step))
    })

    if is_done { return step }
    step += 1
  }
}

// Calls `inspect` after stopping the command at each of its steps, and lastly after letting it
// finish. The disk is put back each time. Returns how many times it was stopped.
pub fn stop_at_each_step(command: Str, way: Stop, inspect: fn(Attempt)) -> Int {
  stop_later_until(command, way, attempt => {
    inspect(attempt)
    not attempt.was_stopped
  })
}

// Runs a command, and kills it at the first step after which `has_happened` is true.
pub fn kill_when(command: Str, has_happened: fn() -> Bool) {
  step = stop_later_until(command, :kill, attempt => {
    expect attempt.was_stopped
    has_happened()
  })

  _ = parity_stopped(command, :kill, after: step)
}
