// Decides which drives are to blame for a bad block. `check` marks them, and `get` names them.
//
// A file's block has a seal, but parity doesn't. It's known to be bad only when the rest of its row
// is known, and doesn't agree with it.
import ./layout { parity_column }
import ./pool { Pool }
import ./stripe { Stripe }
import ./windows { Damage, Window }

type Contents = whole_file | damaged_file | parity | free

// Parity and free blocks count as having passed.
type Seal = passed | mended | failed

// `is_trusted` is true if it could be read, and its drive is up to date.
data Block { contents: Contents, seal: Seal, is_trusted: Bool }

// `is_unbalanced` is true if the row didn't XOR to zero, even after what could be mended was.
data Row { blocks: List<Block>, is_unbalanced: Bool }

fn Row.has_whole_file(self) -> Bool { @blocks.any(each => each.contents is :whole_file) }

fn Row.has_bad_parity(self) -> Bool {
  // Parity covers free and damaged blocks too, and only their own drive can say what they hold.
  has_unknown = @blocks.any(each => {
    not each.is_trusted
      and (each.contents is :free or (each.contents is :damaged_file and each.seal is :failed))
  })

  if has_unknown { return false }

  // Good parity brings back any one block, but never two.
  lost = @blocks.count(each => each.contents is :whole_file and each.seal is :failed)
  if lost > 0 { return lost == 1 }

  // The fault may be in a damaged file's block, which matters only to a whole file beside it.
  @is_unbalanced and (@has_whole_file() or @blocks.all(each => each.seal is not :failed))
}

fn Row.blames(self, block: Block) -> Bool {
  // A drive that's away or behind is never blamed, and a whole file's bad block always is.
  claim if not block.is_trusted { not result }
  claim if block.is_trusted and block.contents is :whole_file {
    result == (block.seal is not :passed)
  }

  block.is_trusted and match block.contents {
    :whole_file => block.seal is not :passed
    :parity => @has_bad_parity()
    :free => false

    // It has rotted since the last repair, and the whole file beside it couldn't be recovered from
    // it.
    :damaged_file =>
      block.seal is :mended and @has_whole_file() and @blocks.all(each => each.is_trusted)
  }
}

// The harm to rule out: with all of its drives there, a row that couldn't bring back a whole file's
// block never goes without blame.
pub proof fn no_danger_goes_unblamed(row: Row) {
  require every each in row.blocks { each.is_trusted }
  require any each in row.blocks { each.contents is :parity }
  require any each in row.blocks { each.contents is :whole_file }
  require every each in row.blocks { each.seal is :passed or each.contents is not :parity | :free }
  require row.is_unbalanced or any each in row.blocks {
    each.seal is :mended or (each.seal is :failed and each.contents is :whole_file)
  }

  claim any each in row.blocks { row.blames(each) }
}

fn Row.of(pool: Pool, window: Window, stripe: Stripe, damage: Damage, row: Int) -> Row {
  var found = Row { blocks: [], is_unbalanced: false }
  for index, drive in window.members {
    column = stripe.columns[index]
    is_bad_sector = damage.unreadable.get(drive) is some(rows) and rows.has(window.first_row + row)
    is_trusted = pool.health.is_up_to_date(drive) and not is_bad_sector
    var block = Block { contents: :free, seal: :passed, is_trusted }

    if column.owners[row] is some(owner) {
      is_damaged = pool.catalog.files[owner.file].is_damaged
      block.contents = if is_damaged { :damaged_file } else { :whole_file }
      if damage.lost.has(owner.file) and column.is_bad(row) {
        block.seal = :failed
        if column.is_changed[row] { found.is_unbalanced = true }
      } else if column.is_changed[row] {
        block.seal = :mended
      }
    } else if index == parity_column {
      // A half-written row's parity has been changed to the journal's, which is no fault.
      block.contents = :parity
      is_half_written = pool.devices[drive].journal?.sum_of(window.first_row + row) is not none
      if column.is_changed[row] and not is_half_written { found.is_unbalanced = true }
    }

    found.blocks.push(block)
  }

  found
}

// Returns the drives that are up to date, but have a bad block in this window. The stripe has been
// loaded. Unless it has been balanced too, parity is judged only where recovery needed it.
pub fn find(pool: Pool, window: Window, stripe: Stripe, damage: Damage) -> Set<Size> {
  var faulty = Set.of(damage.unreadable.keys().filter(drive => pool.health.is_up_to_date(drive)))
  for at in 0..stripe.rows {
    row = Row.of(pool, window, stripe, damage, at)
    for index, block in row.blocks {
      if row.blames(block) { faulty.add(window.members[index]) }
    }
  }

  faulty
}
