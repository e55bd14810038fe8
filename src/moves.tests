import ./helpers/samples { extent, file_at, three_drives }

test "only unprotected blocks move, and only if the whole file is then protected" {
  moves = to_protect(three_drives([
    file_at("a", [extent(0, 0, 41)]),
    file_at("b", [extent(0, 41, 12)]),
    file_at("c", [extent(0, 53, 10)]),
  ]))
  expect moves.map(move => move.file) == [0, 2]
  expect moves[0].steps.map(step => step.from.extent) == [extent(0, 38, 3)]
  expect moves[0].extents == [extent(0, 0, 38), extent(2, 0, 3)]
  expect moves[1].extents == [extent(2, 3, 10)]
}
