// A stripe is a few rows of one group, in memory. All of the parity arithmetic happens here.
//
// In a row that's in use, the XOR of all the blocks is zero. That counts free blocks too, whatever
// they hold, so removing a file changes no parity.
part stripe_terms

import ./block
import ./journal { Journal }
import ./layout { parity_column }
import ./xor {
  byte_of, is_balanced, is_xor_of_others, only_the_xor_balances, same_bytes_same_xor, xor_at,
}

const blank = [u8(0); block.size]

// The file that a block belongs to, by its index in the catalog, and the key of the block's seal.
pub data Owner { file: Size, key: u64 }

// One drive's blocks. Free blocks and parity have no owner.
pub data Column { bytes: List<u8>, owners: List<Owner?>, is_changed: List<Bool> }

// The columns are in the order of the group's members. Rows count from 0 in each stripe.
pub type Stripe { pub readonly rows: Size = 0, pub columns: List<Column> = [] }

pub fn Stripe.new() -> Stripe { Stripe {} }

// Takes a new shape, in which every block is free. It keeps its buffers, and what's in them.
pub fn Stripe.reshape(edit self, width: Size, rows: Size) {
  @rows = rows
  @columns.truncate(width)
  @columns.grow_to(width, Column { bytes: [], owners: [], is_changed: [] })
  for edit column in @columns {
    column.bytes.truncate(rows * block.size)
    column.bytes.grow_to(rows * block.size, 0)
    column.owners = List.filled(rows, none)
    column.is_changed = List.filled(rows, false)
  }
}

pub fn Column.blocks(self, start: Int, end: Int) -> [u8] {
  @bytes[start * block.size..end * block.size]
}

pub fn Column.block(self, row: Int) -> [u8] {
  claim result == @block_at(row) and result.size == block.size

  @blocks(row, row + 1)
}

fn Column.set(edit self, row: Int, contents: [u8]) {
  claim @owners == old @owners and @block_at(row) == contents
  claim every other: Int {
    other == row or @block_at(other) == (old self).block_at(other)
  }

  @bytes[row * block.size..(row + 1) * block.size].copy_from(contents)
  @is_changed[row] = true
}

fn Stripe.set(edit self, index: Int, row: Int, contents: [u8]) {
  claim @differs_only_in(row, old self)
  claim 0 <= index < @columns.size
    and @blocks_at(row) == (old self).blocks_at(row).with_item_at(index, contents)

  @columns[index].set(row, contents)
}

// Fills a free block with part of a file. This leaves the parity to `set_parity`.
pub fn Column.store(edit self, row: Int, payload: [u8], owner: Owner) {
  require @owners[row] is none, payload.size <= block.payload_size
  claim @owners[row] == owner and suits(@block_at(row), owner)
  claim @block_at(row)[..payload.size] == payload
  claim every other: Int {
    other == row or @block_at(other) == (old self).block_at(other)
  }

  edit target = @bytes[row * block.size..(row + 1) * block.size]
  target[..payload.size].copy_from(payload)
  target[payload.size..].fill(0)
  block.seal(edit target, owner.key)
  @owners[row] = owner
  @is_changed[row] = true
}

// Returns the start and end of each run of rows that has to be written back.
pub fn Column.changed_runs(self) -> List<(Int, Int)> {
  var runs = List<(Int, Int)>(), row = 0
  for run in @is_changed.chunks_by(is_changed => is_changed) {
    if run[0] { runs.push((row, row + run.size)) }
    row += run.size
  }

  runs
}

// Has just the blocks that aren't blank written, which is all that a new drive needs.
pub fn Column.mark_all_but_blanks(edit self) {
  for row in 0..@is_changed.size { @is_changed[row] = @block(row) != blank[..] }
}

// Takes back the changes to its free blocks.
pub fn Column.restore_free(edit self, as_read: Column) {
  for row in 0..@owners.size {
    if @owners[row] is not none { continue }
    @set(row, as_read.block(row))
    @is_changed[row] = false
  }
}

// Sets `sum` to the XOR of all but one of a row's blocks, which is what that one should be.
fn Stripe.xor_others(self, left_out: Int, row: Int, edit sum: [u8]) {
  require 0 <= left_out < @columns.size, sum.size == block.size
  claim is_xor_of_others(sum, @blocks_at(row), left_out)

  spec others = @blocks_at(row).with_item_at(left_out, [])
  sum.fill(0)
  for index, column in @columns {
    invariant every at in 0..block.size { sum[at] == xor_at(others[..index], at) }

    if index != left_out { block.xor_into(edit sum, column.block(row)) }
  }
}

pub fn Column.is_bad(self, row: Int) -> Bool {
  claim 0 <= row < @owners.size and result == not suits(@block_at(row), @owners[row])

  @owners[row] is some(owner) and not block.is_sealed(@block(row), owner.key)
}

// Replaces each block that fails its seal with one worked out from the rest of its row. Returns the
// files that have a block for which that didn't work.
pub fn Stripe.recover(edit self) -> Set<Size> {
  claim @has_owners_of(old self)
  claim every row in 0..@rows {
    @has_recovered(row, old self)
      and @keeps_good_blocks(row, old self)
      and @is_reported(row, result)
  }

  var lost = Set<Size>(), candidate = [u8(0); block.size]
  for row in 0..@rows {
    invariant every later in row..@rows { @blocks_at(later) == (old self).blocks_at(later) }
    invariant every done in 0..row { @has_recovered(done, old self) }
    invariant every done in 0..row { @keeps_good_blocks(done, old self) }
    invariant every done in 0..row { @is_reported(done, lost) }

    @recover_row(row, edit candidate, edit lost)
  }

  lost
}

fn Stripe.recover_row(edit self, row: Int, edit candidate: [u8], edit lost: Set<Size>) {
  claim @differs_only_in(row, old self)
  claim @has_recovered(row, old self)
  claim @keeps_good_blocks(row, old self)
  claim @is_reported(row, lost)
  claim every file in old lost { lost.has(file) }

  for index in 0..@columns.size {
    invariant @differs_only_in(row, old self) and @keeps_good_blocks(row, old self)
    invariant every file in old lost { lost.has(file) }
    invariant every done in 0..index {
      @is_good(done, row) or @owner_of(done, row) is some(known) and lost.has(known.file)
    }

    invariant every later in index..@columns.size {
      @blocks_at(row)[later] == (old self).blocks_at(row)[later]
    }

    invariant every gone in 0..index {
      every contents: List<u8> {
        whole = (old self).blocks_at(row).with_item_at(gone, contents)
        if (old self).lacks_only(gone, row)
            and suits(contents, @owner_of(gone, row))
            and is_balanced(whole) {
          @blocks_at(row) == whole
        }
      }
    }

    owner = @columns[index].owners[row] else continue
    if not @columns[index].is_bad(row) { continue }

    prove if (old self).lacks_only(index, row) { @blocks_at(row) == (old self).blocks_at(row) }
    @xor_others(index, row, edit candidate)
    prove every contents: List<u8> {
      if contents.size == block.size
          and is_balanced(@blocks_at(row).with_item_at(index, contents)) {
        contents == candidate
      }
    } by {
      only_the_xor_balances(candidate, @blocks_at(row), index, contents)
    }

    if block.is_sealed(candidate, owner.key) {
      @set(index, row, candidate)
    } else {
      lost.add(owner.file)
    }
  }
}

// Puts the journal's rows back as `start_journal` left them, whatever a stopped write has done to
// their free blocks and their parity. `first_row` is where the stripe starts.
pub fn Stripe.undo_write(edit self, journal: Journal, first_row: Int) {
  claim @has_owners_of(old self)
  claim every row in 0..@rows {
    @blocks_at(row) == (old self).undone(row, journal.sum_of(first_row + row))
  }

  for row in 0..@rows {
    invariant every later in row..@rows { @blocks_at(later) == (old self).blocks_at(later) }
    invariant every done in 0..row {
      @blocks_at(done) == (old self).undone(done, journal.sum_of(first_row + done))
    }

    sum = journal.sum_of(first_row + row) else continue
    @undo_row(row, sum)
  }
}

fn Stripe.undo_row(edit self, row: Int, sum: [u8]) {
  claim @differs_only_in(row, old self)
  claim @blocks_at(row) == (old self).journaled(row, sum)

  for index in 0..@columns.size {
    invariant every done in 0..index {
      @blocks_at(row)[done] == (old self).journaled(row, sum)[done]
    }

    if index != parity_column and @columns[index].owners[row] is not none { continue }
    contents = if index == parity_column { sum } else { blank[..] }
    if @columns[index].block(row) != contents { @set(index, row, contents) }
  }
}

// Makes each row that's in use XOR to zero again, after `recover`. If a row has a block that's
// still bad, that one is changed and the parity is kept, since the row can yet be recovered if a
// lost drive turns up.
pub fn Stripe.balance(edit self) {
  claim @has_owners_of(old self) and @is_fit_to_write()
  claim every row in 0..@rows { @keeps_good_data(row, old self) }

  if @columns.size <= parity_column { return }

  var sum = [u8(0); block.size]
  for row in 0..@rows {
    invariant every done in 0..row { @is_free(done) or is_balanced(@blocks_at(done)) }

    @balance_row(row, edit sum)
  }
}

// Makes each row XOR to zero by a change to this column, unless it has a file's good block there.
pub fn Stripe.balance_by(edit self, index: Int) {
  require 0 <= index < @columns.size
  claim @has_owners_of(old self)
  claim every row in 0..@rows { @is_fitted(index, row, old self) }

  if @columns.size <= parity_column { return }

  var sum = [u8(0); block.size]
  for row in 0..@rows {
    invariant every later in row..@rows { @blocks_at(later) == (old self).blocks_at(later) }

    if @columns[index].owners[row] is not none and not @columns[index].is_bad(row) { continue }
    @xor_others(index, row, edit sum)
    proof only_the_xor_balances(sum, @blocks_at(row), index, sum)
    @set(index, row, sum)
  }
}

fn Stripe.balance_row(edit self, row: Int, edit sum: [u8]) {
  claim @differs_only_in(row, old self)
  claim @is_free(row) or is_balanced(@blocks_at(row))
  claim @keeps_good_data(row, old self)

  if @columns.all(column => column.owners[row] is none) { return }
  @xor_others(parity_column, row, edit sum)
  proof only_the_xor_balances(sum, @blocks_at(row), parity_column, sum)
  if sum == @columns[parity_column].block(row) { return }

  index = @columns.find_where(column => column.is_bad(row)) else parity_column
  @xor_others(index, row, edit sum)
  @set(index, row, sum)
}

// Blanks the free blocks, so that new parity depends only on blocks that were checked or written.
pub fn Stripe.clear_free(edit self) {
  claim @has_owners_of(old self)
  claim every index in 0..@columns.size {
    index == parity_column or @columns[index].is_cleared((old @columns)[index], @rows)
  }

  for index in 0..@columns.size {
    invariant every later in index..@columns.size { @columns[later] == (old @columns)[later] }

    if index != parity_column { @columns[index].clear_free(@rows) }
  }
}

fn Column.clear_free(edit self, rows: Size) {
  claim @owners == old @owners and @is_cleared(old self, rows)

  for row in 0..rows {
    invariant every later in row..rows { @block_at(later) == (old self).block_at(later) }

    if @owners[row] is none { @set(row, blank) }
  }
}

// Blanks the free blocks, and returns the journal that protects the others while new ones are
// written. `first_row` is where the stripe starts.
pub fn Stripe.start_journal(edit self, first_row: Size) -> Journal {
  require @columns.size > parity_column
  claim every row in 0..@rows {
    result.sum_of(first_row + row) is some(sum) and is_balanced((old self).journaled(row, sum))
  }

  @clear_free()
  spec cleared = self
  @set_parity()
  prove every row in 0..@rows {
    is_balanced((old self).journaled(row, @columns[parity_column].block_at(row)))
  } by {
    seen = (old self).journaled(row, @columns[parity_column].block_at(row))
    prove every at in 0..block.size { xor_at(seen, at) == xor_at(@blocks_at(row), at) } by {
      prove every index in 0..seen.size {
        byte_of(seen[index], at) == byte_of(@blocks_at(row)[index], at)
      } by {
        prove index == parity_column
          or @blocks_at(row)[index] == cleared.columns[index].block_at(row)
      }

      same_bytes_same_xor(seen, @blocks_at(row), at)
    }
  }

  Journal { first_row, sums: @columns[parity_column].bytes }
}

pub fn Stripe.set_parity(edit self) {
  claim @has_owners_of(old self)
  claim every row in 0..@rows {
    if @columns.size > parity_column {
      @is_balanced_by(parity_column, row, old self)
    } else {
      @blocks_at(row) == (old self).blocks_at(row)
    }
  }

  if @columns.size <= parity_column { return }

  var sum = [u8(0); block.size]
  for row in 0..@rows {
    invariant every done in 0..row { @is_balanced_by(parity_column, done, old self) }
    invariant every later in row..@rows { @blocks_at(later) == (old self).blocks_at(later) }

    @xor_others(parity_column, row, edit sum)
    proof only_the_xor_balances(sum, @blocks_at(row), parity_column, sum)
    @set(parity_column, row, sum)
  }
}
