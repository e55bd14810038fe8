// The terms that the claims in stripe.stet use. None of this is compiled.
part of stripe

pub spec fn Column.block_at(self, row: Int) -> [u8] {
  start = row * block.size
  if 0 <= start <= @bytes.size - block.size { @bytes[start..start + block.size] } else { [] }
}

// A row's blocks, in the order of the columns.
pub spec fn Stripe.blocks_at(self, row: Int) -> [[u8]] {
  @columns.map(column => column.block_at(row))
}

pub spec fn Stripe.has_owners_of(self, other: Stripe) -> Bool {
  @rows == other.rows
    and @columns.size == other.columns.size
    and every index in 0..@columns.size { @columns[index].owners == other.columns[index].owners }
}

pub spec fn Stripe.differs_only_in(self, row: Int, other: Stripe) -> Bool {
  @has_owners_of(other)
    and every each in 0..@rows { each == row or @blocks_at(each) == other.blocks_at(each) }
}

pub spec fn Stripe.owner_of(self, index: Int, row: Int) -> Owner? {
  column = @columns.get(index) else return none
  column.owners.get(row) else none
}

// A file's block has to pass its seal. Any other may hold anything.
pub spec fn suits(contents: [u8], owner: Owner?) -> Bool {
  owner is not some(known) or (contents.size == block.size and block.is_sealed(contents, known.key))
}

pub spec fn Stripe.is_good(self, index: Int, row: Int) -> Bool {
  0 <= index < @columns.size and suits(@blocks_at(row)[index], @owner_of(index, row))
}

// This is the row's only bad block.
pub spec fn Stripe.lacks_only(self, gone: Int, row: Int) -> Bool {
  0 <= gone < @columns.size
    and every index in 0..@columns.size { @is_good(index, row) == (index != gone) }
}

// If `was` lacked just one block of this row, and with that block the row had XORed to zero, then
// it's back.
pub spec fn Stripe.has_recovered(self, row: Int, was: Stripe) -> Bool {
  every gone in 0..was.columns.size {
    every lost: List<u8> {
      whole = was.blocks_at(row).with_item_at(gone, lost)
      if was.lacks_only(gone, row) and suits(lost, was.owner_of(gone, row)) and is_balanced(whole) {
        @blocks_at(row) == whole
      }
    }
  }
}

// No block of this row that was good has changed.
pub spec fn Stripe.keeps_good_blocks(self, row: Int, was: Stripe) -> Bool {
  @columns.size == was.columns.size and every index in 0..@columns.size {
    if was.is_good(index, row) { @blocks_at(row)[index] == was.blocks_at(row)[index] }
  }
}

pub spec fn Stripe.is_reported(self, row: Int, lost: Set<Size>) -> Bool {
  every index in 0..@columns.size {
    @is_good(index, row) or @owner_of(index, row) is some(owner) and lost.has(owner.file)
  }
}

// The row XORs to zero, and got there by a change to just this column.
pub spec fn Stripe.is_balanced_by(self, index: Int, row: Int, was: Stripe) -> Bool {
  is_balanced(@blocks_at(row))
    and @columns.get(index) is some(column)
    and column.block_at(row).size == block.size
    and @columns.size == was.columns.size
    and every other in 0..@columns.size {
      other == index or @blocks_at(row)[other] == was.blocks_at(row)[other]
    }
}

// The same, but for the parity.
pub spec fn Stripe.keeps_good_data(self, row: Int, was: Stripe) -> Bool {
  @columns.size == was.columns.size and every index in 0..@columns.size {
    if index != parity_column and was.is_good(index, row) {
      @blocks_at(row)[index] == was.blocks_at(row)[index]
    }
  }
}

// The row is as it was if it has no parity, or this column had a file's good block. Otherwise this
// column has balanced it.
pub spec fn Stripe.is_fitted(self, index: Int, row: Int, was: Stripe) -> Bool {
  is_kept = was.owner_of(index, row) is not none and was.is_good(index, row)
  if is_kept or was.columns.size <= parity_column {
    @blocks_at(row) == was.blocks_at(row)
  } else {
    @is_balanced_by(index, row, was)
  }
}

pub spec fn Stripe.is_free(self, row: Int) -> Bool {
  every index in 0..@columns.size { @owner_of(index, row) is none }
}

// If it has parity, each row that holds part of a file XORs to zero.
pub spec fn Stripe.is_fit_to_write(self) -> Bool {
  @columns.size <= parity_column
    or every row in 0..@rows { @is_free(row) or is_balanced(@blocks_at(row)) }
}

// A row as the journal has it: its sum stands for the parity, and free blocks are blank.
pub spec fn Stripe.journaled(self, row: Int, sum: [u8]) -> [[u8]] {
  range_list(0, @columns.size).map(index => {
    if index == parity_column {
      sum
    } else if @owner_of(index, row) is none {
      blank[..]
    } else {
      @blocks_at(row)[index]
    }
  })
}

// The same, for a row that the journal may not have.
pub spec fn Stripe.undone(self, row: Int, journaled_sum: [u8]?) -> [[u8]] {
  if journaled_sum is some(sum) { @journaled(row, sum) } else { @blocks_at(row) }
}

// In these rows, the free blocks are blank, and the others are as they were.
pub spec fn Column.is_cleared(self, was: Column, rows: Int) -> Bool {
  every row in 0..rows {
    if (was.owners.get(row) else none) is none {
      every byte in @block_at(row) { byte == 0 }
    } else {
      @block_at(row) == was.block_at(row)
    }
  }
}
