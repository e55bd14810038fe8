test "a plain catalog is refused if a stack has a gap or an overlap" {
  below = PlainDrive { location: "home", name: "a", capacity: 100_000, first_row: 0 }
  first_row = each(13, 14, 15)
  layout = PlainLayout { drives: [below, PlainDrive { ..below, name: "b", first_row }] }
  expect (decode(bytes.encode(PlainCatalog { layout })) is not none) == (first_row == 14)
}
