// Runs random histories through the real program, beside a model that's just a Map of files, and
// checks the rules in NOTES.md.
import random { Rng }
import server/scenarios
import ./scene { files_in, listed_as, locations, lose, ok, parity, photo, set_files, with_tool }

data Model { capacities: Map<Text, Int> = Map(), files: Map<Text, List<u8>> = Map() }

fn Model.add_drive(edit self, edit rng: Rng) {
  label = "{locations[rng.below(4)]}/d{@capacities.size}"
  capacity = 100_000 + rng.below(150_000)
  _ = ok("add {label} {capacity}")
  @capacities[label] = capacity
}

fn Model.put(edit self, edit rng: Rng) {
  name = "photo{rng.below(9)}"
  contents = photo(u64(rng.below(1 << 30)), max(rng.below(12) * 4088 + rng.below(3) - 1, 0))
  scenarios.write_file(name, contents)
  outcome = parity("put {name} --replace --allow-unprotected")
  if outcome.exit_code == 0 {
    @files[name] = contents
  } else {
    expect outcome.stderr.starts_with("parity: the files need")
  }
}

fn Model.remove(edit self, name: Str) {
  _ = ok("remove {name}")
  _ = @files.swap_remove(name)
}

// Whatever is restored is right, and that includes each of these.
fn Model.expect_restores(self, names: [Text]) {
  set_files("out", Map())
  _ = parity("get --to out")
  restored = files_in("out")
  expect names.filter(name => not restored.has(name)) == []
  expect restored.all((name, contents) => @files.get(name) == contents)
}

fn Model.lose_and_rebuild(edit self, location: Str) {
  if @capacities.all((label, _) => label.starts_with(location)) { return }

  protected = listed_as("protected")
  lose(location)
  @expect_restores(protected)
  _ = parity("rebuild")
  expect listed_as("protected") == protected
  for name in listed_as("damaged") { @remove(name) }
}

fn Model.take_step(edit self, edit rng: Rng) {
  match rng.below(10) {
    0 | 1 => @add_drive(edit rng)
    2 => if rng.choice(@files.keys()) is some(name) { @remove(name) }
    3 => expect parity("protect").stderr == ""
    4 => @lose_and_rebuild(locations[rng.below(4)])
    else => @put(edit rng)
  }
}

test "any history keeps the rules" with scenarios {
  set_time_limit(120s)
  var rng = random.new(u64(each(0..30)))
  with_tool(() => {
    var model = Model {}
    model.add_drive(edit rng)
    for _ in 0..25 {
      model.take_step(edit rng)
      for label, capacity in model.capacities {
        expect files_in("pool/{label}").values().sum(contents => contents.size) <= capacity
      }
    }

    _ = ok("check")
    expect listed_as("") == model.files.keys().sorted()
    model.expect_restores(model.files.keys())
    for location in locations { model.lose_and_rebuild(location) }
  })
}
