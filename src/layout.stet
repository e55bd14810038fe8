// Slices drives into bands, and joins the bands into parity groups.
//
// Each location's drives are stacked end to end, and the stacks stand side by side. A *row* is the
// blocks at one height, so it has at most one block at each location. The stacks are cut wherever
// any drive ends. Between two cuts, each drive's part is a *band*, and the bands are a *group*.
//
//     home    studio  aunt
//     | b |                   group 4: unprotected
//     | b |   | c |           group 3
//     | a |   | c |           group 2
//     | a |   | c |   | d |   group 1
//
// Each row gives up one block, to parity or because it stands alone, so the protected space is the
// total less the largest location. No scheme has more, as that's all that its loss would leave.
//
// A new drive goes on top of its location's stack, so no block that's in use ever changes rows.
// One that replaces others takes their places in the stack first, and only the rest goes on top.
import bytes { Bytes }
import ./drive { Capacity, Drive, Name }

// A part of a drive that's in consecutive rows. A drive that's added is all one span.
pub data Span { drive: Size, first_row: Size, rows: Size }

pub fn Span.end_row(self) -> Int { @first_row + @rows }
pub fn Span.has_row(self, row: Int) -> Bool { @first_row <= row < @end_row() }

spec fn rows_in(spans: [Span], drive: Int) -> Int {
  spans.sum(span => if span.drive == drive { span.rows } else { 0 })
}

// The drives are in the order that they joined, and are referred to by their index. The order of
// the spans is that of each group's members. A drive that has been replaced is *retired*: it keeps
// its index and its name, but has no span.
pub type Layout { pub readonly drives: List<Drive> = [], pub readonly spans: List<Span> = [] }
  claim every span in @spans { span.drive < @drives.size and span.rows > 0 }
  // Two spans at one location never share a row.
  // allow(slow-guard): a pool has tens of drives.
  claim every later in 0..@spans.size {
    every earlier in 0..later {
      if @drives[@spans[earlier].drive].location == @drives[@spans[later].drive].location {
        @spans[earlier].end_row() <= @spans[later].first_row
      }
    }
  }
  // A stack has no gaps: each span is at the bottom, or on an earlier one.
  // allow(slow-guard): a pool has tens of drives.
  claim every later in 0..@spans.size {
    @spans[later].first_row == 0 or any earlier in 0..later {
      @drives[@spans[earlier].drive].location == @drives[@spans[later].drive].location
        and @spans[earlier].end_row() == @spans[later].first_row
    }
  }
  // No drive is in more rows than it has blocks.
  // allow(slow-guard): a pool has tens of drives.
  claim every index in 0..@drives.size {
    @spans.sum(span => if span.drive == index { span.rows } else { 0 }) <= @drives[index].rows()
  }

pub Layout is Bytes

// `members` are the drives that have a band in these rows, in the order that they joined the group.
// A drive that replaces another has that one's place.
pub data Group { first_row: Int, end_row: Int, members: List<Size> }

// The second drive to join a group holds its parity. The first may hold files by then, and later
// ones join as blank data, which changes no parity.
pub const parity_column = 1

pub fn Group.rows(self) -> Int { @end_row - @first_row }
pub fn Group.has_row(self, row: Int) -> Bool { @first_row <= row < @end_row }
pub fn Group.parity_drive(self) -> Size? { @members.get(parity_column) }
pub fn Group.has_parity(self) -> Bool { @members.size > parity_column }

pub fn Group.data_drives(self) -> List<Size> {
  claim if @has_parity() { result == @members.without(parity_column) } else { result == @members }

  var drives = @members
  if @has_parity() { _ = drives.remove(parity_column) }
  drives
}

pub fn Layout.new() -> Layout { Layout {} }

// This finds retired drives too.
pub fn Layout.find(self, label: Str) -> Size? {
  @drives.find_where(drive => drive.label() == label)
}

pub fn Layout.is_retired(self, drive: Int) -> Bool { not @spans.any(span => span.drive == drive) }

pub fn Layout.retired_labels(self) -> List<Text> {
  var labels = List<Text>()
  for index, drive in @drives {
    if @is_retired(index) { labels.push(drive.label()) }
  }

  labels
}

// Returns the drives that a label or a location stands for, leaving out retired ones.
pub fn Layout.drives_in(self, place: Str) -> List<Size> {
  var found = List<Size>()
  for index, drive in @drives {
    if drive.is_in(place) and not @is_retired(index) { found.push(index) }
  }

  found
}

// Whether the pool has had a drive with this label or at this location, and has none now.
pub fn Layout.has_left(self, place: Str) -> Bool {
  @drives.any(drive => drive.is_in(place)) and @drives_in(place).is_empty()
}

// Returns a drive's spans, from the bottom up, which is also the order of its blocks.
pub fn Layout.spans_of(self, drive: Int) -> List<Span> {
  @spans.filter(span => span.drive == drive)
}

// How many rows the drive is in.
pub fn Layout.rows_on(self, drive: Int) -> Int {
  claim result == rows_in(@spans, drive)

  @spans.sum(span => if span.drive == drive { span.rows } else { 0 })
}

// Puts as many rows as the drive has left, up to `wanted`, on top of its location's stack. Returns
// how many that was.
fn Layout.stack(edit self, drive: Size, wanted: Size) -> Size {
  require drive < @drives.size
  claim @drives == old @drives
  claim result == min(wanted, @drives[drive].rows() - rows_in(old @spans, drive))
  claim every index: Int {
    rows_in(@spans, index) == rows_in(old @spans, index) + if index == drive { result } else { 0 }
  }

  rows = min(wanted, @drives[drive].rows() - @rows_on(drive))
  if rows == 0 { return 0 }

  location = @drives[drive].location
  var top: Size = 0
  for at, span in @spans {
    invariant every below in 0..at {
      if @drives[@spans[below].drive].location == location { @spans[below].end_row() <= top }
    }

    if @drives[span.drive].location == location { top = max(top, span.end_row()) }
  }

  @spans.push(Span { drive, first_row: top, rows })
  rows
}

pub fn Layout.add(edit self, location: Name, name: Name, capacity: Capacity) {
  claim @adds_one_to(old self)
  claim rows_in(@spans, @drives.size - 1) == @drives[@drives.size - 1].rows()

  drive = Drive { location, name, capacity }
  @drives.push(drive)
  _ = @stack(@drives.size - 1, drive.rows())
}

// Returns the layout in which the new drives have the rows of those that are leaving. The stacks
// are built again in order, so if the new drives run out, the spans above them slide down.
pub fn Layout.replaced(self, leaving: [Size], new: [Drive]) -> Layout {
  // All of each new drive is used, none of the old ones, and as much as before of any other.
  claim result.drives == @drives + new
  claim every index in @drives.size..result.drives.size {
    rows_in(result.spans, index) == result.drives[index].rows()
  }

  claim every index in 0..@drives.size {
    rows_in(result.spans, index) == if leaving.has(index) { 0 } else { rows_in(@spans, index) }
  }

  var next = Layout { drives: @drives + new }
  for at, span in @spans {
    invariant every index in 0..@drives.size {
      rows_in(next.spans, index)
        == if leaving.has(index) { 0 } else { rows_in(@spans[..at], index) }
    }

    if leaving.has(span.drive) {
      var rows = span.rows
      for heir in @drives.size..next.drives.size { rows -= next.stack(heir, rows) }
    } else {
      _ = next.stack(span.drive, span.rows)
    }
  }

  for heir in @drives.size..next.drives.size { _ = next.stack(heir, next.drives[heir].rows()) }
  next
}

// No two members are at one location.
pub spec fn Layout.is_spread(self, members: [Size]) -> Bool {
  (every member in members { member < @drives.size }) and every later in 0..members.size {
    every earlier in 0..later {
      @drives[members[earlier]].location != @drives[members[later]].location
    }
  }
}

// Each band lies wholly inside one of its drive's spans.
pub spec fn Layout.holds(self, group: Group) -> Bool {
  every member in group.members {
    member < @drives.size and any span in @spans {
      span.drive == member and span.first_row <= group.first_row and group.end_row <= span.end_row()
    }
  }
}

// The number of rows in the tallest stack.
pub spec fn Layout.height(self) -> Int {
  claim every span in @spans { span.end_row() <= result }
  claim result == 0 or any span in @spans { span.end_row() == result }

  var top = 0
  for span in @spans { top = max(top, span.end_row()) }
  top
}

pub spec fn Layout.is_in_row(self, drive: Int, row: Int) -> Bool {
  any span in @spans { span.drive == drive and span.has_row(row) }
}

// The indexes of the spans that have this row.
pub spec fn Layout.spans_at(self, row: Int) -> [Int] {
  range_list(0, @spans.size).filter(index => @spans[index].has_row(row))
}

// The drives that have a block in this row, in the order of its group.
pub spec fn Layout.drives_at(self, row: Int) -> [Size] {
  @spans_at(row).map(index => @spans[index].drive)
}

// The group has a row, and its members are just the drives that have each of its rows.
pub spec fn Layout.is_group(self, group: Group) -> Bool {
  0 <= group.first_row < group.end_row
    and group.members.size > 0
    and every row in group.first_row..group.end_row { group.members == @drives_at(row) }
}

// Each group begins where the one before it ends, and the first at row 0.
pub spec fn are_stacked(groups: [Group]) -> Bool {
  every at in 0..groups.size { groups[at].first_row == top_of(groups[..at]) }
}

pub spec fn top_of(groups: [Group]) -> Int {
  if groups.size == 0 { 0 } else { groups[groups.size - 1].end_row }
}

// No row of any drive is left out of these groups, or is in two of them.
pub spec fn Layout.is_cut_into(self, groups: [Group]) -> Bool {
  are_stacked(groups)
    and (every group in groups { @is_group(group) })
    and top_of(groups) == @height()
}

spec fn Layout.location_of(self, span: Int) -> Name {
  require 0 <= span < @spans.size

  @drives[@spans[span].drive].location
}

// A span above a row is on a stack that passes through that row.
proof fn Layout.stack_reaches_down(self, index: Int, row: Int) {
  require 0 <= index < @spans.size, 0 <= row < @spans[index].end_row()
  decreases index
  claim any below in 0..index + 1 {
    @location_of(below) == @location_of(index) and @spans[below].has_row(row)
  }

  if row < @spans[index].first_row {
    prove every earlier in 0..index {
      if @spans[earlier].end_row() == @spans[index].first_row {
        any below in 0..earlier + 1 {
          @location_of(below) == @location_of(earlier) and @spans[below].has_row(row)
        }
      }
    } by {
      @stack_reaches_down(earlier, row)
    }
  }
}

// Returns the group that starts at this row, or none if that's above every drive.
fn Layout.group_from(self, first_row: Int) -> Group? {
  proved require first_row >= 0
  claim if result is some(group) {
    group.first_row == first_row
      and @is_spread(group.members)
      and @holds(group)
      and @is_group(group)
  }

  claim if result is none {
    every index in 0..@spans.size { @spans[index].end_row() <= first_row }
  }

  var found = List<Size>()
  for index, span in @spans {
    invariant every at in found { at < index and @spans[at].has_row(first_row) }
    invariant found == range_list(0, index).filter(earlier => @spans[earlier].has_row(first_row))
    invariant every earlier in 0..index {
      if @spans[earlier].has_row(first_row) { found.has(earlier) }
    }

    if span.has_row(first_row) { found.push(index) }
  }

  // A span that begins higher up is on top of one of those.
  prove every index in 0..@spans.size {
    if @spans[index].first_row > first_row {
      any at in found { @spans[at].end_row() <= @spans[index].first_row }
    }
  } by {
    @stack_reaches_down(index, first_row)
  }

  end_row = try found.map(at => @spans[at].end_row()).min()
  prove every row in first_row..end_row { @spans_at(row) == @spans_at(first_row) } by {
    prove every index in 0..@spans.size {
      @spans[index].has_row(row) == @spans[index].has_row(first_row)
    }

    filter_same(
      range_list(0, @spans.size),
      index => @spans[index].has_row(row),
      index => @spans[index].has_row(first_row),
    )
  }

  Group { first_row, end_row, members: found.map(at => @spans[at].drive) }
}

// Returns the groups, from the bottom up.
pub fn Layout.groups(self) -> List<Group> {
  claim every group in result { @is_spread(group.members) and @holds(group) }
  claim @is_cut_into(result)

  var groups = List<Group>(), row = 0
  while @group_from(row) is some(group) {
    invariant 0 <= row <= @height() and row == top_of(groups) and are_stacked(groups)
    decreases @height() - row

    row = group.end_row
    groups.push(group)
  }

  groups
}

// Returns the lowest row that has no parity, or none if they all have it.
pub fn Layout.first_bare_row(self) -> Int? {
  // Only one location reaches such rows, so they're all at the top.
  claim if result is some(first) {
    every row: Int {
      if row >= first { @is_bare(row) }
    }
  }

  groups = @groups()
  first = try groups.first_where(group => not group.has_parity())?.first_row
  proof @is_bare_above(first)
  first
}

// The drives that were there keep their rows and their order.
pub spec fn Layout.adds_one_to(self, before: Layout) -> Bool {
  @drives.size == before.drives.size + 1
    and @drives[..before.drives.size] == before.drives
    and @spans.size == before.spans.size + 1
    and @spans[..before.spans.size] == before.spans
    and @spans[before.spans.size].drive == before.drives.size
}

pub proof fn new_drive_bares_no_row(before: Layout, after: Layout) {
  require after.adds_one_to(before)
  claim every row: Int {
    if after.is_bare(row) { before.is_bare(row) }
  }

  prove every row: Int { before.drives_at(row).size <= after.drives_at(row).size } by {
    filter_same(
      range_list(0, before.spans.size),
      index => before.spans[index].has_row(row),
      index => after.spans[index].has_row(row),
    )
  }
}

// A new drive only joins the end of a row's members. So every block keeps its role: one that held a
// file still does, and so does one that held parity.
pub proof fn new_drive_keeps_groups(before: Layout, after: Layout, was: Group, now: Group) {
  require after.adds_one_to(before)
  require before.is_group(was), after.is_group(now)
  require now.first_row < was.end_row, was.first_row < now.end_row
  claim now.members == was.members or now.members == was.members + [before.drives.size]

  row = max(was.first_row, now.first_row)
  prove was.members == before.drives_at(row) and now.members == after.drives_at(row)
  filter_same(
    range_list(0, before.spans.size),
    index => before.spans[index].has_row(row),
    index => after.spans[index].has_row(row),
  )
}

// Only one location, if any, reaches this row.
pub spec fn Layout.is_bare(self, row: Int) -> Bool { @drives_at(row).size < 2 }

// So the bare rows are all at the top.
pub proof fn Layout.is_bare_above(self, bare_row: Int) {
  require bare_row >= 0, @is_bare(bare_row)
  claim every row: Int {
    if row >= bare_row { @is_bare(row) }
  }

  prove every row: Int {
    if row >= bare_row { @is_bare(row) }
  } by {
    if not @is_bare(row) {
      (first, second) = (@spans_at(row)[0], @spans_at(row)[1])
      prove @location_of(first) != @location_of(second)
      @stack_reaches_down(first, bare_row)
      @stack_reaches_down(second, bare_row)
      prove every index in 0..@spans.size {
        if @spans[index].has_row(bare_row) {
          @spans_at(bare_row).has(index) and @spans_at(bare_row)[0] == index
        }
      }
    }
  }
}
