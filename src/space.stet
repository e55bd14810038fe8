// Hands out free blocks.
//
// Groups are filled a *tier* of rows at a time: one drive's part of the tier, then the next
// drive's. So a photo is usually in one piece, while a whole wedding covers whole rows, whose
// parity can be worked out without reading anything.
import ./catalog { Catalog, Extent, band }
import ./usage { Usage }

const default_tier_rows = 16_384  // 64 MiB

pub type FreeList { gaps: Heap<Extent>, tier_rows: Size, pub readonly blocks: Int = 0 }
pub data FreeSpace { protected: FreeList, unprotected: FreeList }

pub fn FreeSpace.of(catalog: Catalog, tier_rows: Size = default_tier_rows) -> FreeSpace {
  usage = Usage.of(catalog.files, catalog.layout.drives.size)
  empty = FreeList { gaps: Heap(), tier_rows }
  var free = FreeSpace { protected: empty, unprotected: empty }
  for group in catalog.layout.groups() {
    edit list = if group.has_parity() { free.protected } else { free.unprotected }
    for drive in group.data_drives() {
      for gap in usage.gaps_in(band(group, drive)) { list.add(gap) }
    }
  }

  free
}

fn is_filled_before(a: Extent, b: Extent, tier_rows: Size) -> Bool {
  (a.first_row / tier_rows, a.drive, a.first_row) < (b.first_row / tier_rows, b.drive, b.first_row)
}

fn FreeList.add(edit self, gap: Extent) {
  tier_rows = @tier_rows
  @gaps.push(gap, (a, b) => is_filled_before(a, b, tier_rows))
  @blocks += gap.rows
}

pub fn FreeList.allocate(edit self, blocks: Int) -> List<Extent> {
  require 0 <= blocks <= @blocks

  tier_rows = @tier_rows
  var taken = List<Extent>(), needed = blocks
  while needed > 0 {
    gap = @gaps.pop((a, b) => is_filled_before(a, b, tier_rows))
      else panic("the gaps add up to `blocks`")
    @blocks -= gap.rows

    rows = min(min(needed, gap.rows), tier_rows - gap.first_row % tier_rows)
    taken.push(Extent { ..gap, rows })
    needed -= rows
    if rows < gap.rows {
      @add(Extent { ..gap, first_row: gap.first_row + rows, rows: gap.rows - rows })
    }
  }

  taken
}
