// The journal protects stored files while new ones are written beside them.
//
// A row's new blocks and its parity are on different drives, so a power cut can leave some written
// and some not. The parity is then no use to the files that were already in that row. So first the
// XOR of just those files' blocks is saved, on the parity drive. They aren't being changed, so it
// stays right however the write ends.
import bytes { Bytes }
import ./block

// `sums` has one block for each row.
pub data Journal { first_row: Size, sums: List<u8> }

pub Journal is Bytes { is_saved = true }

pub fn Journal.rows(self) -> Size { @sums.size / block.size }

pub fn Journal.sum_of(self, row: Int) -> [u8]? {
  if row < @first_row or row - @first_row >= @rows() { return none }
  @sums[(row - @first_row) * block.size..][..block.size]
}
