table Location {
  home
  studio
  aunt
  bank
}

type Small = Int where 100_000 <= it <= 900_000

fn layout_of(drives: [(Location, Small)]) -> Layout {
  var layout = Layout.new()
  for index, (location, capacity) in drives { layout.add(location.name, "d{index}", capacity) }
  layout
}

test "the picture at the top of layout.stet" {
  layout = layout_of([(:home, 200_000), (:home, 200_000), (:studio, 300_000), (:aunt, 100_000)])
  expect layout.groups() == [
    Group { first_row: 0, end_row: 14, members: [0, 2, 3] },
    Group { first_row: 14, end_row: 38, members: [0, 2] },
    Group { first_row: 38, end_row: 63, members: [1, 2] },
    Group { first_row: 63, end_row: 76, members: [1] },
  ]
}

test "each row of each drive is in exactly one group" (drives: List<(Location, Small)>) {
  layout = layout_of(drives)
  groups = layout.groups()
  for index, drive in layout.drives {
    first_row = layout.spans[index].first_row
    var row: Int = first_row
    for group in groups.filter(group => group.members.has(index)) {
      expect group.first_row == row
      row = group.end_row
    }

    expect row == first_row + drive.rows()
  }
}

test "the protected space is the total less the largest location" (
  drives: List<(Location, Small)>,
) {
  layout = layout_of(drives)
  totals = Location.all.map(location => {
    layout.drives.filter(drive => drive.location == location.name).sum(drive => drive.rows())
  })

  protected = layout.groups().filter(group => group.has_parity())
  expect protected.sum(group => group.rows() * group.data_drives().size)
    == totals.sum() - (totals.max() else 0)
}

test "a new drive changes no block's role" (
  drives: List<(Location, Small)>,
  new: (Location, Small),
) {
  after = layout_of(drives + [new]).groups()
  for was in layout_of(drives).groups() {
    for now in after.filter(now => now.first_row < was.end_row and was.first_row < now.end_row) {
      expect now.members.filter(member => member != drives.size) == was.members
      expect now.data_drives().filter(member => member != drives.size) == was.data_drives()
    }
  }
}

test "a saved layout is refused if a stack has a gap or an overlap" {
  drives = layout_of([(:home, 100_000), (:home, 100_000)]).drives
  first_row = each(13, 14, 15)
  spans: List<Span> = [
    Span { drive: 0, first_row: 0, rows: 14 },
    Span { drive: 1, first_row, rows: 14 },
  ]
  saved = bytes.encode(Layout { drives, spans })
  expect (bytes.try_decode<Layout>(saved) is not none) == (first_row == 14)
}
