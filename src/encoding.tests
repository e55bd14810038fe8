import ./drive { Drive }
import ./helpers/samples { extent, file_at, three_drives }

test "a plain catalog is refused if a stack has a gap or an overlap" {
  below = PlainDrive { location: "home", name: "a", capacity: 100_000, first_row: 0 }
  first_row = each(13, 14, 15)
  layout = PlainLayout { drives: [below, PlainDrive { ..below, name: "b", first_row }] }
  expect (decode(bytes.encode(PlainCatalog { layout })) is not none) == (first_row == 14)
}

test "a catalog reads back after any of its drives is replaced" {
  var catalog = three_drives([file_at("a", [extent(0, 0, 2)])])
  leaving = Size(each(0..3))
  catalog.layout =
    catalog.layout.replaced([leaving], [Drive { ..catalog.layout.drives[leaving], name: "x" }])
  expect decode(encode(catalog)) == catalog
}
