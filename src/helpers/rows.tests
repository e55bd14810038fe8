// Sets up a row of four drives with anything in it, for the tests that go through every kind of
// row.
import random { Rng }
import ./scene { files_in, flip_bit, locations, ok, parity, shoot, what_if }
import ./stopping { any_stop, parity_stopped }

// What a data drive has in row 0.
pub type Role = kept | damaged | free

pub const all_drives: List<Text> = ["home/d", "studio/d", "aunt/d", "bank/d"]
pub const data_drives: List<Text> = ["home/d", "aunt/d", "bank/d"]

// Gives each data drive its role, and returns the folders that are kept.
pub fn arrange(roles: [Role]) -> List<Text> {
  for location in locations { _ = ok("add {location}/d 100kB") }
  for index in 0..3 { shoot("w{index}", [14 * 4088]) }
  _ = ok("put w0 w1 w2")

  if roles.find(:damaged) is some(index) {
    flip_bit("pool/{data_drives[index]}/blocks", 7)
    flip_bit("pool/studio/d/blocks", 9)
    expect parity("rebuild").exit_code == 1
  }

  var kept = List<Text>()
  for index, role in roles {
    if role is :free { _ = ok("remove w{index}") }
    if role is :kept { kept.push("w{index}") }
  }

  kept
}

// Stops a put somewhere between its saving the journal and its removing it.
pub fn stop_a_put(edit rng: Rng) {
  shoot("torn", [2 * 4088])
  loop {
    (stop, step) = (any_stop(edit rng), rng.below(90))
    var has_journal = false
    what_if(() => {
      _ = parity_stopped("put torn", stop, after: step)
      has_journal = files_in("pool/studio/d").has("journal")
    })

    if has_journal {
      _ = parity_stopped("put torn", stop, after: step)
      return
    }
  }
}
