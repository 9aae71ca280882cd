// The changes that turn one list of blocks into another of the same size.
//
// The blocks are divided into pages of 16,384. A page has an edit for each block that differs, in
// order, and then a tag of 0. An edit is:
//
//   2 bytes  a tag: 4 times the block's position in the page, plus 1 for colors and 2 for indexes
//   8 bytes  the new colors, if they differ
//   8 bytes  the new indexes, if they differ
//
// An edit's size doesn't depend on its neighbors, so each choice has an exact price.
import cursor { Cursor }
import ./block { Block }
import ./build { Damaged }

const page_blocks = 1 << 14
const tag_size = 2
const end_of_page = 0

pub const half_price = tag_size + block.encoded_size / 2
pub const whole_price = tag_size + block.encoded_size

// Returns the bytes that are written for this many blocks if none of them differs.
pub fn overhead(block_count: Size) -> Size { tag_size * block_count.ceil_div(page_blocks) }

pub fn put(before: [Block], after: [Block], edit output: List<u8>) {
  require before.size == after.size

  var start: Size = 0
  while start < before.size {
    end = min(start + page_blocks, before.size)
    put_page(before[start..end], after[start..end], edit output)
    start = end
  }
}

pub fn apply(edit blocks: [Block], edit input: Cursor) fails Damaged | cursor.Error {
  var start: Size = 0
  while start < blocks.size {
    end = min(start + page_blocks, blocks.size)
    apply_page(edit blocks[start..end], edit input)
    start = end
  }
}

fn put_page(before: [Block], after: [Block], edit output: List<u8>) {
  require before.size == after.size, before.size <= page_blocks

  for position, was in before { put_edit(position, was, after[position], edit output) }
  output.put_le16(end_of_page)
}

fn put_edit(position: Size, was: Block, now: Block, edit output: List<u8>) {
  require position < page_blocks

  if was == now { return }
  (has_colors, has_indexes) = (was.colors != now.colors, was.indexes != now.indexes)
  output.put_le16(u16(4 * position + Int(has_colors) + 2 * Int(has_indexes)))
  if has_colors { output.put_le64(now.colors) }
  if has_indexes { output.put_le64(now.indexes) }
}

fn apply_page(edit blocks: [Block], edit input: Cursor) fails Damaged | cursor.Error {
  for position in 0..blocks.size {
    blocks[position] = read_edit(position, blocks[position], edit input)
  }

  if input.le16() != end_of_page { fail Damaged {} }
}

// Returns the block as it was, and reads nothing, unless the next edit is for this position.
fn read_edit(position: Size, was: Block, edit input: Cursor) -> Block fails Damaged | cursor.Error {
  tag = input.rest.le16(0) else fail Damaged {}
  halves = tag % 4
  if tag / 4 != position or halves == 0 { return was }

  _ = input.bytes(tag_size)
  colors = if halves is 1 | 3 { input.le64() } else { was.colors }
  indexes = if halves is 2 | 3 { input.le64() } else { was.indexes }
  Block { colors, indexes }
}
