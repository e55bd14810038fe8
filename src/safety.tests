import ./helpers/samples { extent, file_at, three_drives }

test "a file is as safe as its least safe block" {
  groups = three_drives([]).layout.groups()
  expect of_file(file_at("a", [extent(0, 0, 38)]), groups, [0, 1, 2]) == :protected
  expect of_file(file_at("a", [extent(0, 0, 39)]), groups, [0, 1, 2]) == :unprotected
  expect of_file(file_at("a", [extent(0, 13, 5)]), groups, [0, 1]) == :at_risk
  expect of_file(file_at("a", [extent(0, 14, 5)]), groups, [0, 1]) == :protected
}

test "even an empty file needs a second location" {
  var layout = Layout.new()
  layout.add("home", "a", 100_000)
  expect of_file(file_at("a", []), layout.groups(), [0]) == :unprotected
  layout.add("studio", "b", 100_000)
  expect of_file(file_at("a", []), layout.groups(), [0, 1]) == :protected
}

test "a block that's in no group isn't protected" {
  groups = three_drives([]).layout.groups()
  file = file_at("a", [extent(0, 10, 5)])
  (start, end) = each((0, 1), (1, 3), (0, 0))
  expect of_file(file, groups[start..end], [0, 1, 2]) == :unprotected
  expect of_file(file_at("a", []), [], [0, 1, 2]) == :unprotected
}
