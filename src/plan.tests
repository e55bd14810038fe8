import ./samples { extent, file_at, three_drives }

test "a drive at a new location joins the groups, and splits the one that it ends in" {
  current = three_drives([file_at("a", [extent(0, 0, 38)]), file_at("b", [extent(0, 38, 25)])])
  plan = Plan.to_add(current, NewDrive { location: "bank", name: "d", capacity: 250_000 })
  expect plan.origins == [:widened(0), :widened(1), :given_parity(2), :kept(2)]
  expect plan.mirrored.map(piece => piece.extent) == [extent(0, 38, 13)]
  expect plan.catalog.files == current.files and plan.catalog.is_sound()
}

test "a drive at the largest location protects nothing more" {
  plan = Plan.to_add(three_drives([]), NewDrive { location: "home", name: "d", capacity: 900_000 })
  expect plan.origins == [:kept(0), :kept(1), :kept(2), :new]
}
