// A stripe is a few rows of one group, in memory. All of the parity arithmetic happens here.
//
// In a row that's in use, the XOR of all the blocks is zero. That counts free blocks too, whatever
// they hold, so removing a file changes no parity.
import ./block
import ./journal { Journal }
import ./layout { parity_column }

// The file that a block belongs to, by its index in the catalog, and the key of the block's seal.
pub data Owner { file: Size, key: u64 }

// One drive's blocks. Free blocks and parity have no owner.
pub data Column { bytes: List<u8>, owners: List<Owner?>, is_changed: List<Bool> }

// The columns are in the order of the group's members. Rows count from 0 in each stripe.
pub type Stripe { pub readonly rows: Size = 0, pub columns: List<Column> = [] }

pub fn Stripe.new() -> Stripe { Stripe {} }

// Takes a new shape, in which every block is free. It keeps its buffers, and what's in them.
pub fn Stripe.reshape(edit self, width: Size, rows: Size) {
  @rows = rows
  @columns.truncate(width)
  @columns.grow_to(width, Column { bytes: [], owners: [], is_changed: [] })
  for edit column in @columns {
    column.bytes.truncate(rows * block.size)
    column.bytes.grow_to(rows * block.size, 0)
    column.owners = List.filled(rows, none)
    column.is_changed = List.filled(rows, false)
  }
}

pub fn Column.blocks(self, start: Int, end: Int) -> [u8] {
  @bytes[start * block.size..end * block.size]
}

pub fn Column.block(self, row: Int) -> [u8] { @blocks(row, row + 1) }

fn Column.set(edit self, row: Int, contents: [u8]) {
  @bytes[row * block.size..(row + 1) * block.size].copy_from(contents)
  @is_changed[row] = true
}

// Fills a free block with part of a file. This leaves the parity to `set_parity`.
pub fn Column.store(edit self, row: Int, payload: [u8], owner: Owner) {
  require @owners[row] is none, payload.size <= block.payload_size

  edit target = @bytes[row * block.size..(row + 1) * block.size]
  target[..payload.size].copy_from(payload)
  target[payload.size..].fill(0)
  block.seal(edit target, owner.key)
  @owners[row] = owner
  @is_changed[row] = true
}

// Returns the start and end of each run of rows that has to be written back.
pub fn Column.changed_runs(self) -> List<(Int, Int)> {
  var runs = List<(Int, Int)>(), row = 0
  for run in @is_changed.chunks_by(is_changed => is_changed) {
    if run[0] { runs.push((row, row + run.size)) }
    row += run.size
  }

  runs
}

// Sets `sum` to the XOR of all but one of a row's blocks, which is what that one should be.
fn Stripe.xor_others(self, left_out: Int, row: Int, edit sum: [u8]) {
  sum.fill(0)
  for index, column in @columns {
    if index != left_out { block.xor_into(edit sum, column.block(row)) }
  }
}

fn Column.is_bad(self, row: Int) -> Bool {
  @owners[row] is some(owner) and not block.is_sealed(@block(row), owner.key)
}

// Replaces each block that fails its seal with one worked out from the rest of its row. Returns the
// files that have a block for which that didn't work.
pub fn Stripe.recover(edit self) -> Set<Size> {
  var lost = Set<Size>(), candidate = [u8(0); block.size]
  for index in 0..@columns.size {
    for row in 0..@rows {
      owner = @columns[index].owners[row] else continue
      if not @columns[index].is_bad(row) { continue }

      @xor_others(index, row, edit candidate)
      if block.is_sealed(candidate, owner.key) {
        @columns[index].set(row, candidate)
      } else {
        lost.add(owner.file)
      }
    }
  }

  lost
}

// Replaces the bad blocks that the journal can supply. `first_row` is where the stripe starts.
pub fn Stripe.recover_from(edit self, journal: Journal, first_row: Int) {
  var candidate = [u8(0); block.size]
  for row in 0..@rows {
    sum = journal.sum_of(first_row + row) else continue
    bad = @columns.find_where(column => column.is_bad(row)) else continue
    candidate.copy_from(sum)
    for index, column in @columns {
      if index != bad and column.owners[row] is not none {
        block.xor_into(edit candidate, column.block(row))
      }
    }

    if @columns[bad].owners[row] is some(owner) and block.is_sealed(candidate, owner.key) {
      @columns[bad].set(row, candidate)
    }
  }
}

// Makes each row that's in use XOR to zero again, after `recover`. If a row has a block that's
// still bad, that one is changed and the parity is kept, since the row can yet be recovered if a
// lost drive turns up.
pub fn Stripe.balance(edit self) {
  if @columns.size <= parity_column { return }

  var sum = [u8(0); block.size]
  for row in 0..@rows {
    if @columns.all(column => column.owners[row] is none) { continue }
    @xor_others(parity_column, row, edit sum)
    if sum[..] == @columns[parity_column].block(row) { continue }

    index = @columns.find_where(column => column.is_bad(row)) else parity_column
    @xor_others(index, row, edit sum)
    @columns[index].set(row, sum)
  }
}

// Blanks the free blocks, so that new parity depends only on blocks that were checked or written.
pub fn Stripe.clear_free(edit self) {
  blank = [u8(0); block.size]
  for index, edit column in @columns {
    if index == parity_column { continue }
    for row in 0..column.owners.size {
      if column.owners[row] is none { column.set(row, blank) }
    }
  }
}

pub fn Stripe.set_parity(edit self) {
  if @columns.size <= parity_column { return }

  var sum = [u8(0); block.size]
  for row in 0..@rows {
    @xor_others(parity_column, row, edit sum)
    @columns[parity_column].set(row, sum)
  }
}
