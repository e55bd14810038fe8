import ./encoding
import ./helpers/samples { extent, file_at, three_drives }

test "files may touch, cross groups or be empty" {
  catalog = three_drives([
    file_at("a", [extent(0, 0, 5), extent(2, 0, 14)]),
    file_at("b", [extent(0, 5, 58)]),
    file_at("c", []),
  ])
  expect catalog.is_sound()
  expect catalog.find("b") == 1 and catalog.find("bb") is none
}

test "a file can't be shared, on parity, past the end or on no drive" {
  place = each(extent(0, 4, 1), extent(1, 20, 1), extent(2, 13, 2), extent(3, 0, 1))
  expect not three_drives([file_at("a", [extent(0, 0, 5)]), file_at("b", [place])]).is_sound()
}

test "names are in order, and sizes match" {
  expect not three_drives([file_at(each("a", "b"), []), file_at("a", [])]).is_sound()
  expect not three_drives([File { ..file_at("a", []), size: 1 }]).is_sound()
}

test "marking a file as damaged can't make the catalog too large for a drive" {
  file = file_at("a", [])
  expect encoding.encode(three_drives([File { ..file, is_damaged: true }])).size
    == encoding.encode(three_drives([file])).size
}
