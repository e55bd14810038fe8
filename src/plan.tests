import ./helpers/samples { extent, file_at, three_drives }

test "a drive at a new location joins the groups, and splits the one that it ends in" {
  current = three_drives([file_at("a", [extent(0, 0, 38)]), file_at("b", [extent(0, 38, 25)])])
  plan = Plan.to_add(current, Drive { location: "bank", name: "d", capacity: 250_000 })
  expect plan.origins == [:widened(0), :widened(1), :given_parity(2), :kept(2)]
  expect plan.mirrored.map(piece => piece.extent) == [extent(0, 38, 13)]
  expect plan.catalog.files == current.files and plan.catalog.is_sound()
}

test "a drive at the largest location protects nothing more" {
  plan = Plan.to_add(three_drives([]), Drive { location: "home", name: "d", capacity: 900_000 })
  expect plan.origins == [:kept(0), :kept(1), :kept(2), :new]
}

fn drive(location: Str, name: Str, rows: Size) -> Drive {
  Drive { location, name, capacity: (40 << 10) + rows * 4096 + 2000 }
}

test "new drives take over each band, and a file is cut where one of them ends" {
  current = three_drives([file_at("a", [extent(0, 10, 20), extent(2, 0, 3)])])
  plan = Plan.to_replace(current, "home", [drive("flat", "x", 20), drive("flat", "y", 43)])
  expect plan.origins == [:taken_over(0), :taken_over(1), :taken_over(1), :taken_over(2)]
  expect plan.catalog.files[0].extents == [extent(3, 10, 10), extent(4, 20, 10), extent(2, 0, 3)]
  expect plan.bands == Map.of_pairs([((0, 3), 10), ((0, 4), 10)]) and plan.catalog.is_sound()
}

test "parity is counted once for each row that has a file, and spare room mirrors the rest" {
  current = three_drives([
    file_at("a", [extent(0, 0, 5), extent(2, 3, 4)]),
    file_at("b", [extent(0, 38, 4)]),
  ])

  plan = Plan.to_replace(current, "studio/b", [drive("studio", "x", 40)])
  expect plan.origins == [:taken_over(0), :taken_over(1), :given_parity(2), :kept(2)]
  expect plan.bands == Map.of_pairs([((1, 3), 7)])
  expect plan.mirrored.map(piece => piece.extent) == [extent(0, 38, 2)]
  expect plan.moves.map(move => move.file) == [1]
  expect Plan.to_replace(current, "studio/b", [drive("studio", "x", 38)]).moves == []
}

test "less room is allowed just if no file on any drive reaches above it" {
  rows = each(19, 20, 21)
  current = three_drives([file_at("a", [extent(0, 0, 20)])])
  if rows < 20 {
    expect Plan.to_replace(current, "studio", [drive("studio", "x", rows)]) fails Refusal {
      message: "the new drives have less room than studio, and a reaches above them",
    }
  } else {
    expect Plan.to_replace(current, "studio", [drive("studio", "x", rows)]).origins
      == [:taken_over(0), :taken_over(1), :new]
  }
}
