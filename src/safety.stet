// Decides what may be called safe.
import ./catalog { File }
import ./drive { Name }
import ./layout { Group, Layout, are_stacked, top_of }

// From best to worst.
pub table Safety | text: Str {
  protected      | "protected"
  at_risk        | "at risk"  // It has parity, but a drive in its group has to be rebuilt.
  unprotected    | "unprotected"
  damaged        | "damaged"
}

// The rule, a row at a time. `ready` has the drives that are present and up to date.
pub spec fn of_row(layout: Layout, row: Int, ready: [Size]) -> Safety {
  drives = layout.drives_at(row)
  if drives.size < 2 { return :unprotected }
  if every drive in drives { ready.has(drive) } { :protected } else { :at_risk }
}

pub spec fn are_protected(layout: Layout, start: Int, end: Int, ready: [Size]) -> Bool {
  every row in start..end { of_row(layout, row, ready) is :protected }
}

// An empty file is only in the catalog. That's as safe as the bottom row, which has a drive from
// every location.
pub spec fn is_protected(layout: Layout, file: File, ready: [Size]) -> Bool {
  not file.is_damaged
    and (file.extents.size > 0 or are_protected(layout, 0, 1, ready))
    and every extent in file.extents {
      are_protected(layout, extent.first_row, extent.first_row + extent.rows, ready)
    }
}

pub fn of_group(group: Group, ready: [Size]) -> Safety {
  claim (result is :protected)
    == (group.members.size >= 2 and every member in group.members { ready.has(member) })
  claim (result is :unprotected) == (group.members.size < 2) and result is not :damaged

  if not group.has_parity() { return :unprotected }
  if group.members.all(member => ready.has(member)) { :protected } else { :at_risk }
}

fn worse(a: Safety, b: Safety) -> Safety {
  if Int(a) > Int(b) { a } else { b }
}

// Some rows are as safe as the least safe of their groups. One that's in no group is unprotected.
fn of_rows(start: Size, end: Int, groups: [Group], ready: [Size]) -> Safety {
  claim every layout: Layout {
    if layout.is_cut_into(groups) {
      (result is :protected) == are_protected(layout, start, end, ready)
    }
  }

  var worst = Safety.protected, row: Int = start
  for at, group in groups {
    invariant row >= start
    invariant if are_stacked(groups) { row >= min(end, top_of(groups[..at])) }
    invariant every layout: Layout {
      if layout.is_cut_into(groups) {
        (worst is :protected) == are_protected(layout, start, min(row, end), ready)
      }
    }

    if row >= end or not group.has_row(row) { continue }
    prove every layout: Layout {
      if layout.is_cut_into(groups) {
        are_protected(layout, start, min(group.end_row, end), ready)
          == (are_protected(layout, start, row, ready) and of_group(group, ready) is :protected)
      }
    } by {
      prove of_row(layout, row, ready) == of_group(group, ready)
    }

    worst = worse(worst, of_group(group, ready))
    row = group.end_row
  }

  prove every layout: Layout {
    if layout.is_cut_into(groups) and row < end { of_row(layout, row, ready) is :unprotected }
  }

  if row < end { :unprotected } else { worst }
}

// `groups` are the layout's. They're passed in since they take a while to work out.
pub fn of_file(file: File, groups: [Group], ready: [Size]) -> Safety {
  claim every layout: Layout {
    if layout.is_cut_into(groups) { (result is :protected) == is_protected(layout, file, ready) }
  }

  if file.is_damaged { return :damaged }
  if file.extents.is_empty() { return of_rows(0, 1, groups, ready) }

  var worst = Safety.protected
  for extent in file.extents {
    worst = worse(worst, of_rows(extent.first_row, extent.end_row(), groups, ready))
  }

  worst
}

// The harm to rule out: when a member's location is lost, a group that was called protected still
// has all of its other members, and there's at least one.
pub proof fn protected_outlives_a_location(
  layout: Layout,
  group: Group,
  ready: [Size],
  lost: Size,
) {
  require layout.is_spread(group.members), lost < group.members.size
  require of_group(group, ready) is :protected
  claim group.members.size > 1
  claim every column, member in group.members {
    if column != lost {
      ready.has(member)
        and layout.drives[member].location != layout.drives[group.members[lost]].location
    }
  }
}

// The same for a file. Whichever location is lost, each row that it's in loses at most one block,
// and keeps at least one. All of that row's drives are ready.
pub proof fn protected_file_outlives(location: Name, layout: Layout, file: File, ready: [Size]) {
  require of_file(file, layout.groups(), ready) is :protected
  claim every extent in file.extents {
    every row in extent.first_row..extent.first_row + extent.rows {
      can_spare(location, layout, row, ready)
    }
  } by {
    rows_spare(location, layout, ready)
  }
}

pub spec fn can_spare(location: Name, layout: Layout, row: Int, ready: [Size]) -> Bool {
  drives = layout.drives
  (any kept in 0..drives.size {
    layout.is_in_row(kept, row) and drives[kept].location != location
  })
    and every index, drive in drives {
      if layout.is_in_row(index, row) {
        ready.has(index) and every other in 0..index {
          not (layout.is_in_row(other, row) and drives[other].location == drive.location)
        }
      }
    }
}

proof fn rows_spare(location: Name, layout: Layout, ready: [Size]) {
  claim every row: Int {
    if of_row(layout, row, ready) is :protected { can_spare(location, layout, row, ready) }
  }
}
