// Decides what may be called safe.
import ./catalog { File }
import ./layout { Group, Layout }

// From best to worst.
pub table Safety | text: Str {
  protected      | "protected"
  at_risk        | "at risk"  // It has parity, but a drive in its group has to be rebuilt.
  unprotected    | "unprotected"
  damaged        | "damaged"
}

// `ready` has the drives that are present and up to date.
pub fn of_group(group: Group, ready: [Size]) -> Safety {
  claim (result is :protected)
    == (group.members.size >= 2 and every member in group.members { ready.has(member) })

  if not group.has_parity() { return :unprotected }
  if group.members.all(member => ready.has(member)) { :protected } else { :at_risk }
}

// A file is as safe as the least safe group that it has a block in.
pub fn of_file(file: File, groups: [Group], ready: [Size]) -> Safety {
  claim (result is :protected)
    == (not file.is_damaged and every group in groups {
      if is_in(file, group) { of_group(group, ready) is :protected }
    })

  if file.is_damaged { return :damaged }

  var worst = Safety.protected
  for group in groups {
    if not is_in(file, group) { continue }
    safety = of_group(group, ready)
    if Int(safety) > Int(worst) { worst = safety }
  }

  worst
}

fn is_in(file: File, group: Group) -> Bool {
  claim every extent in file.extents {
    every row in extent.first_row..extent.first_row + extent.rows {
      if group.first_row <= row < group.end_row { result }
    }
  }

  // An empty file is only in the catalog. That's as safe as the bottom group, which has a drive
  // from every location.
  if file.extents.is_empty() { return group.first_row == 0 }
  file.extents.any(extent => extent.rows_in(group) > 0)
}

// The harm to rule out: when a member's location is lost, a group that was called protected still
// has all of its other members, and there's at least one.
pub proof fn protected_outlives_a_location(
  layout: Layout,
  group: Group,
  ready: [Size],
  lost: Size,
) {
  require layout.is_spread(group.members), lost < group.members.size
  require of_group(group, ready) is :protected
  claim group.members.size > 1
  claim every column, member in group.members {
    if column != lost {
      ready.has(member)
        and layout.drives[member].location != layout.drives[group.members[lost]].location
    }
  }
}
