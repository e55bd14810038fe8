// Tracks each drive's state, and refuses the commands that can't go ahead in it.
//
// A state comes from two things: the drive's *condition*, which its own folder shows, and whether
// the pool has a mark that calls it faulty.
import ./device { Device }
import ./messages { Refusal }
import ./survey { Sighting, Survey }
import ./windows { ReadErrors }

// What the user is shown. A drive that isn't ready is still read, since seals show which of its
// blocks are good, but nothing is called safe on the strength of it.
pub type DriveState =
  | ready
  | stale       // It missed a change, or one of its files is damaged or can't be read.
  | unreliable  // It failed to sync, or its rebuild didn't finish.
  | missing
  | faulty   // `check` found a bad block on it, or `replace` did, and it hasn't been mended since.
  | retired  // It has been replaced, so its folder is left alone.

pub fn DriveState.needs_rebuild(self) -> Bool { self is not :ready | :retired }

pub table Condition | unmarked: DriveState | marked: DriveState {
  up_to_date        | :ready               | :faulty
  stale             | :stale               | :faulty
  unreliable        | :unreliable          | :faulty
  missing           | :missing             | :missing
  retired           | :retired             | :retired
}

// The drive gave a read error to a command that can't do without what it holds.
pub data Unreadable { drive: Size, advice: Text }

// The lists have an entry for each of the pool's devices.
pub type Health {
  labels: List<Text> = [],
  pub readonly conditions: List<Condition> = [],
  pub readonly marked: Set<Size>,
}
  claim @labels.size == @conditions.size

pub fn condition_of(opened: Device, survey: Survey, newest: Sighting) -> Condition {
  // A drive is up to date just if it's there, and says that it's whole and has had the latest
  // change, and nothing that it should hold is damaged or cut short.
  claim if succeeds {
    (result is :up_to_date)
      == (not opened.is_missing()
        and not opened.has_damaged_journal
        and survey.by_folder.get(opened.drive.label()) is some(own)
        and own.is_whole
        and own.history.generation == newest.history.generation
        and own.history.epoch == newest.history.epoch
        and any Device.blocks_size(_) returned size { size >= own.blocks_size })
  }

  if opened.is_missing() { return :missing }
  found = survey.by_folder.get(opened.drive.label()) else return :stale
  if not found.is_whole { return :unreliable }
  is_current = found.is_level_with(newest) and not opened.has_damaged_journal
  if is_current and opened.blocks_size() >= found.blocks_size { :up_to_date } else { :stale }
}

// Returns one that has no drives yet.
pub fn Health.new(take marked: Set<Size>) -> Health { Health { marked } }

// Returns the health of drives that have all just recorded a change.
pub fn Health.after_change(devices: [Device], take marked: Set<Size>) -> Health {
  claim result.conditions.size == devices.size

  Health {
    labels: devices.map(each => each.drive.label()),
    conditions: devices.map(each => if each.is_retired() {
      Condition.retired
    } else {
      :up_to_date
    }),
    marked,
  }
}

pub fn Health.add(edit self, each: Device, condition: Condition) {
  claim @conditions == old @conditions + [condition]

  @labels.push(each.drive.label())
  @conditions.push(condition)
}

pub fn Health.truncate(edit self, count: Size) {
  claim @conditions.size == min(count, old @conditions.size)

  @labels.truncate(count)
  @conditions.truncate(count)
}

pub fn Health.keep_marks(edit self, kept: Set<Size>) { @marked = kept }

pub fn Health.is_up_to_date(self, index: Int) -> Bool { @conditions[index] is :up_to_date }

pub fn Health.states(self) -> List<DriveState> {
  claim result.size == @conditions.size and every index, state in result {
    (state is :ready) == (@conditions[index] is :up_to_date and not @marked.has(index))
  }

  var states = List<DriveState>()
  for index, condition in @conditions {
    states.push(if @marked.has(index) { condition.marked } else { condition.unmarked })
  }

  states
}

pub fn Health.needs_rebuild(self) -> Bool { @states().any(state => state.needs_rebuild()) }

pub fn Health.ready_drives(self) -> List<Size> {
  claim every index: Size { result.has(index) == (@states().get(index) is some(:ready)) }
  claim (result.size == @conditions.size) == every state in @states() { state is :ready }

  var ready = List<Size>()
  for index, state in @states() {
    if state is :ready { ready.push(index) }
  }

  ready
}

pub fn Health.missing_drives(self) -> List<Size> {
  var missing = List<Size>()
  for index, condition in @conditions {
    if condition is :missing { missing.push(index) }
  }

  missing
}

// A change needs every drive, or the ones that missed it would have the wrong parity.
pub fn Health.check_all_ready(self) {
  claim succeeds == every state in @states() { state is :ready | :retired }

  for index, state in @states() {
    if state.needs_rebuild() { fail @refusal_for(index, state) }
  }
}

// A replace needs the same of the drives that stay, except that they may be faulty.
pub fn Health.check_up_to_date(self, leaving: [Size]) {
  // So no mark can make it refuse.
  claim succeeds == every index, condition in @conditions {
    condition is :up_to_date | :retired or leaving.has(index)
  }

  for index, condition in @conditions {
    if condition.holds_up_replace() and not leaving.has(index) {
      fail @refusal_for(index, condition.unmarked)
    }
  }
}

fn Condition.holds_up_replace(self) -> Bool { self is not :up_to_date | :retired }

fn Health.refusal_for(self, index: Int, state: DriveState) -> Refusal {
  Refusal("{@labels[index]} is {state.name}: rebuild the pool first")
}

// Stops a command that would otherwise make parity from what a drive didn't say.
pub fn Health.stop_at_read_error(self, unreadable: ReadErrors) {
  claim succeeds == unreadable.is_empty()

  if unreadable.keys().first() is some(drive) { fail @failure_for(drive) }
}

// Any drive that would stop this one's replace has to be replaced first.
pub fn Health.failure_for(self, drive: Size) -> Unreadable {
  var steps = List<Text>()
  for index, condition in @conditions {
    if condition.holds_up_replace() and index != drive { steps.push(@labels[index]) }
  }

  steps.push("it")
  advice = "{@labels[drive]} can't be read in full: use replace on {steps.join(", and then on ")}"
  Unreadable { drive, advice }
}
