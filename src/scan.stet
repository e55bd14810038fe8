// Checks the seals and the parity of rows, and keeps count. This is what `check` has in common with
// a repair. It writes nothing.
import ./catalog { File }
import ./messages { files_text, say }
import ./pool { Pool }
import ./stripe { Stripe }
import ./usage { Usage }
import ./windows { Damage, Window }

// `wrong_blocks` has a count for each drive, and `lost` has the files that can't be recovered.
pub data Findings { wrong_blocks: List<Int>, lost: Set<Size> = Set() }

pub type Scan { usage: Usage, pub readonly findings: Findings }

pub fn Scan.new(pool: Pool) -> Scan {
  Scan {
    usage: Usage.of(pool.catalog.files, pool.devices.size),
    findings: Findings { wrong_blocks: List.filled(pool.devices.size, 0) },
  }
}

// Reads a window into the stripe, and leaves it as it should be on the drives.
pub fn Scan.examine(edit self, pool: Pool, window: Window, edit stripe: Stripe) -> Damage {
  claim stripe.is_fit_to_write()

  windows.describe(edit stripe, window, @usage)
  damage = windows.load(edit stripe, window, pool.devices)
  @findings.lost.add_all(damage.lost)
  stripe.balance()
  for column, drive in window.members {
    @findings.wrong_blocks[drive] += stripe.columns[column].is_changed.count(changed => changed)
  }

  damage
}

// `verb` says what has become of the wrong blocks.
pub fn Findings.print(self, pool: Pool, verb: Str) {
  states = pool.health.states()
  for index, count in @wrong_blocks {
    label = pool.devices[index].drive.label()
    if states[index].needs_rebuild() { say("{label} is {states[index].name}.") }
    if count > 0 { say("{label}: {count.with_noun("block", "blocks")} {verb}.") }
  }

  var whole = List<File>()
  for index, file in pool.catalog.files {
    if @lost.has(index) { say("Lost: {file.name}") } else { whole.push(file) }
  }

  say("{files_text(whole)} can be restored, and {@lost.size} can't.")
}
