table Location {
  home
  studio
  aunt
  bank
}

type Small = Int where 100_000 <= it <= 900_000

fn layout_of(drives: [(Location, Small)]) -> Layout {
  var layout = Layout.new()
  for index, (location, capacity) in drives { layout.add(location.name, "d{index}", capacity) }
  layout
}

test "the picture at the top of layout.stet" {
  layout = layout_of([(:home, 200_000), (:home, 200_000), (:studio, 300_000), (:aunt, 100_000)])
  expect layout.groups() == [
    Group { first_row: 0, end_row: 14, members: [0, 2, 3] },
    Group { first_row: 14, end_row: 38, members: [0, 2] },
    Group { first_row: 38, end_row: 63, members: [1, 2] },
    Group { first_row: 63, end_row: 76, members: [1] },
  ]
}

test "each row of each drive is in exactly one group" (drives: List<(Location, Small)>) {
  layout = layout_of(drives)
  groups = layout.groups()
  for index, drive in layout.drives {
    first_row = layout.spans[index].first_row
    var row: Int = first_row
    for group in groups.filter(group => group.members.has(index)) {
      expect group.first_row == row
      row = group.end_row
    }

    expect row == first_row + drive.rows()
  }
}

fn expect_protects_all_but_the_largest(layout: Layout, drives: [Drive]) {
  totals = Location.all.map(location => {
    drives.filter(drive => drive.location == location.name).sum(drive => drive.rows())
  })

  protected = layout.groups().filter(group => group.has_parity())
  expect protected.sum(group => group.rows() * group.data_drives().size)
    == totals.sum() - (totals.max() else 0)
}

test "the protected space is the total less the largest location" (
  drives: List<(Location, Small)>,
) {
  layout = layout_of(drives)
  expect_protects_all_but_the_largest(layout, layout.drives)
}

test "a new drive changes no block's role" (
  drives: List<(Location, Small)>,
  new: (Location, Small),
) {
  after = layout_of(drives + [new]).groups()
  for was in layout_of(drives).groups() {
    for now in after.filter(now => now.first_row < was.end_row and was.first_row < now.end_row) {
      expect now.members.filter(member => member != drives.size) == was.members
      expect now.data_drives().filter(member => member != drives.size) == was.data_drives()
    }
  }
}

test "a saved layout is refused if a stack has a gap or an overlap" {
  drives = layout_of([(:home, 100_000), (:home, 100_000)]).drives
  first_row = each(13, 14, 15)
  spans: List<Span> = [
    Span { drive: 0, first_row: 0, rows: 14 },
    Span { drive: 1, first_row, rows: 14 },
  ]
  saved = bytes.encode(Layout { drives, spans })
  expect (bytes.try_decode<Layout>(saved) is not none) == (first_row == 14)
}

test "a larger drive has the old one's place, and the rest of it goes on top" {
  layout = layout_of([(:home, 100_000), (:home, 100_000), (:studio, 200_000)])
  expect layout.replaced([0], [Drive { location: "home", name: "x", capacity: 150_000 }]).groups()
    == [
      Group { first_row: 0, end_row: 14, members: [3, 2] },
      Group { first_row: 14, end_row: 28, members: [1, 2] },
      Group { first_row: 28, end_row: 38, members: [2, 3] },
      Group { first_row: 38, end_row: 40, members: [3] },
    ]
}

test "the drives above a smaller one slide down" {
  layout = layout_of([(:home, 200_000), (:studio, 200_000), (:home, 100_000)])
  expect layout.replaced([0], [Drive { location: "home", name: "x", capacity: 100_000 }]).groups()
    == [
      Group { first_row: 0, end_row: 14, members: [3, 1] },
      Group { first_row: 14, end_row: 28, members: [1, 2] },
      Group { first_row: 28, end_row: 38, members: [1] },
    ]
}

test "after any replacements, the protected space is still the total less the largest location" (
  drives: List<(Location, Small)>,
  replacements: [(u8, Small, Small?); 4],
) {
  var layout = layout_of([(Location.home, 100_000)] + drives)
  var serving = copy layout.drives
  for turn, (choice, first, second) in replacements {
    gone = serving.remove(Int(choice) % serving.size)
    var new: List<Drive> = [Drive { ..gone, name: "x{turn}", capacity: first }]
    if second is some(capacity) { new.push(Drive { ..gone, name: "y{turn}", capacity }) }
    layout = layout.replaced(layout.drives_in(gone.label()), new)
    serving.append(new)
  }

  expect_protects_all_but_the_largest(layout, serving)
}
