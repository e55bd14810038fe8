// Slices drives into bands, and joins the bands into parity groups.
//
// Each location's drives are stacked end to end, and the stacks stand side by side. A *row* is the
// blocks at one height, so it has at most one block at each location. The stacks are cut wherever
// any drive ends. Between two cuts, each drive's part is a *band*, and the bands are a *group*.
//
//     home    studio  aunt
//     | b |                   group 4: unprotected
//     | b |   | c |           group 3
//     | a |   | c |           group 2
//     | a |   | c |   | d |   group 1
//
// Each row gives up one block, to parity or because it stands alone, so the protected space is the
// total less the largest location. No scheme has more, as that's all that its loss would leave.
//
// A new drive goes on top of its location's stack, so no block that's in use ever changes rows.
import bytes { Bytes }
import ./drive { Capacity, Drive, Name }

// The drives are in the order that they were added, and are referred to by their index.
pub type Layout { pub readonly drives: List<Drive> = [] }
  // Two drives at one location never share a row.
  // allow(slow-guard): a pool has tens of drives.
  claim every later in 0..@drives.size {
    every earlier in 0..later {
      if @drives[earlier].location == @drives[later].location {
        @drives[earlier].end_row() <= @drives[later].first_row
      }
    }
  }

pub Layout is Bytes

// `members` are the drives that have a band in these rows, oldest first.
pub data Group { first_row: Int, end_row: Int, members: List<Size> }

// The second drive to join a group holds its parity. The first may hold files by then, and later
// ones join as blank data, which changes no parity.
pub const parity_column = 1

pub fn Group.rows(self) -> Int { @end_row - @first_row }
pub fn Group.parity_drive(self) -> Size? { @members.get(parity_column) }
pub fn Group.has_parity(self) -> Bool { @members.size > parity_column }

pub fn Group.data_drives(self) -> List<Size> {
  @members.filter(member => member != @parity_drive())
}

pub fn Layout.new() -> Layout { Layout {} }

pub fn Layout.find(self, label: Str) -> Size? {
  @drives.find_where(drive => drive.label() == label)
}

pub fn Layout.add(edit self, location: Name, name: Name, capacity: Capacity) {
  // The drives that were there keep their rows and their order.
  claim @drives.size == (old @drives).size + 1 and @drives[..@drives.size - 1] == old @drives

  var top: Size = 0
  for at, drive in @drives {
    invariant every below in 0..at {
      if @drives[below].location == location { @drives[below].end_row() <= top }
    }

    if drive.location == location { top = max(top, drive.end_row()) }
  }

  @drives.push(Drive { location, name, capacity, first_row: top })
}

// No two members are at one location.
pub spec fn Layout.is_spread(self, members: [Size]) -> Bool {
  (every member in members { member < @drives.size }) and every later in 0..members.size {
    every earlier in 0..later {
      @drives[members[earlier]].location != @drives[members[later]].location
    }
  }
}

// Each band lies wholly inside its drive.
pub spec fn Layout.holds(self, group: Group) -> Bool {
  every member in group.members {
    member < @drives.size
      and @drives[member].first_row <= group.first_row
      and group.end_row <= @drives[member].end_row()
  }
}

// Returns the group that starts at this row, or none if that's above every drive.
fn Layout.group_from(self, first_row: Int) -> Group? {
  claim if result is some(group) {
    group.first_row == first_row < group.end_row and @is_spread(group.members) and @holds(group)
  }

  var members = List<Size>()
  for index, drive in @drives {
    invariant every member in members { member < index and @drives[member].has_row(first_row) }

    if drive.has_row(first_row) { members.push(index) }
  }

  end_row = try members.map(member => @drives[member].end_row()).min()
  Group { first_row, end_row, members }
}

// Returns the groups, from the bottom up.
pub fn Layout.groups(self) -> List<Group> {
  claim every group in result { @is_spread(group.members) and @holds(group) }

  var groups = List<Group>(), row = 0
  while @group_from(row) is some(group) {
    row = group.end_row
    groups.push(group)
  }

  groups
}
