import ./helpers/samples { extent, file_at, three_drives }

test "a tier is filled across the drives before the next is begun" {
  var free = FreeSpace.of(three_drives([]), tier_rows: 4)
  expect (free.protected.blocks, free.unprotected.blocks) == (52, 25)
  expect free.protected.allocate(3) == [extent(0, 0, 3)]
  expect free.protected.allocate(6) == [extent(0, 3, 1), extent(2, 0, 4), extent(0, 4, 1)]
  expect free.unprotected.allocate(2) == [extent(0, 38, 2)]
}

type Blocks = Int where 0 <= it <= 30
type Step = store(Blocks, is_protected: Bool) | remove(u8)

test "no block is lost or handed out twice" (steps: List<Step>) {
  var stored = three_drives([])
  for number, step in steps {
    var free = FreeSpace.of(stored, tier_rows: 5)
    used = stored.files.sum(file => file.blocks())
    expect used + free.protected.blocks + free.unprotected.blocks == 77

    match step {
      :store(blocks, is_protected) => {
        edit list = if is_protected { free.protected } else { free.unprotected }
        wanted = min(blocks, list.blocks)
        extents = list.allocate(wanted)
        expect extents.sum(each => each.rows) == wanted
        expect extents.all(each => if is_protected {
          each.end_row() <= 38
        } else {
          each.first_row >= 38
        })

        stored.files.push(file_at(number.zero_pad(6), extents))
      }
      :remove(index) => if index < stored.files.size { _ = stored.files.remove(index) }
    }

    expect stored.is_sound()
  }
}
