fn drive_of(capacity: Capacity) -> Drive { Drive { location: "home", name: "a", capacity } }

expect drive_of(min_capacity).rows() == 14

test "a 4 TB drive gives under 0.1% to records" {
  expect drive_of(4_000_000_000_000).rows() * block.size > 3_996_000_000_000
}

test "a name can't be spelled two ways, or leave its folder" {
  expect is_name("aunt-mays_2")
  expect not is_name(each("", "Home", "home ", "..", "a/b"))
}
