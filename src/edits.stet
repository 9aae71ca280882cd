// The changes that turn one list of blocks into another of the same size.
//
// The blocks are divided into pages of 16,384. A page has an edit for each block that differs, in
// order, and then a tag of 0. An edit is:
//
//   2 bytes  a tag: 4 times the block's position in the page, plus 1 for colors and 2 for indexes
//   8 bytes  the new colors, if they differ
//   8 bytes  the new indexes, if they differ
//
// An edit's size doesn't depend on its neighbors, so each choice has an exact price.
import cursor { Cursor }
import ./block { Block }
import ./build { Damaged }

const page_blocks = 1 << 14
const tag_size = 2
const end_of_page = 0

pub const half_price = tag_size + block.encoded_size / 2
pub const fresh_price = tag_size + block.encoded_size

// Returns the bytes that are written for this many blocks if none of them differs.
pub fn overhead(block_count: Size) -> Size { tag_size * block_count.ceil_div(page_blocks) }

pub fn put(before: [Block], after: [Block], edit output: List<u8>) {
  require before.size == after.size

  claim output == old output + pages_from(0, before, after)

  var start: Size = 0
  while start < before.size {
    end = min(start + page_blocks, before.size)
    put_page(before[start..end], after[start..end], edit output)
    start = end
  }
}

pub fn apply(edit blocks: [Block], edit input: Cursor) fails Damaged | cursor.Error {
  // Given what `put` wrote, this leaves exactly the blocks that it was written for, and reads no
  // further.
  claim every after: List<Block> {
    if after.size == blocks.size
        and (old input.rest).starts_with(pages_from(0, old blocks, after)) {
      succeeds
        and blocks == after
        and old input.rest == pages_from(0, old blocks, after) + input.rest
    }
  }

  var start: Size = 0
  while start < blocks.size {
    invariant start <= blocks.size and blocks[start..] == (old blocks)[start..]
    invariant every after: List<Block> {
      if after.size == blocks.size
          and (old input.rest).starts_with(pages_from(0, old blocks, after)) {
        blocks[..start] == after[..start]
          and input.rest
            == pages_from(start, old blocks, after)
              + (old input.rest)[pages_from(0, old blocks, after).size..]
      }
    }

    end = min(start + page_blocks, blocks.size)
    apply_page(edit blocks[start..end], edit input)
    start = end
  }
}

fn put_page(before: [Block], after: [Block], edit output: List<u8>) {
  require before.size == after.size, before.size <= page_blocks

  claim output == old output + edits_from(0, before, after)

  for position, was in before { put_edit(position, was, after[position], edit output) }

  output.put_le16(end_of_page)
}

fn put_edit(position: Size, was: Block, now: Block, edit output: List<u8>) {
  require position < page_blocks

  claim output == old output + edit_bytes(position, was, now)

  if was == now { return }
  (has_colors, has_indexes) = (was.colors != now.colors, was.indexes != now.indexes)
  output.put_le16(u16(4 * position + Int(has_colors) + 2 * Int(has_indexes)))
  if has_colors { output.put_le64(now.colors) }
  if has_indexes { output.put_le64(now.indexes) }
}

fn apply_page(edit blocks: [Block], edit input: Cursor) fails Damaged | cursor.Error {
  require blocks.size <= page_blocks

  claim every after: List<Block> {
    if after.size == blocks.size
        and (old input.rest).starts_with(edits_from(0, old blocks, after)) {
      succeeds
        and blocks == after
        and old input.rest == edits_from(0, old blocks, after) + input.rest
    }
  }

  for position in 0..blocks.size {
    invariant every after: List<Block> {
      if after.size == blocks.size
          and (old input.rest).starts_with(edits_from(0, old blocks, after)) {
        blocks[..position] == after[..position]
          and input.rest
            == edits_from(position, old blocks, after)
              + (old input.rest)[edits_from(0, old blocks, after).size..]
      }
    }

    blocks[position] = read_edit(position, blocks[position], edit input)
  }

  if input.le16() != end_of_page { fail Damaged {} }
}

// Returns the block as it was, and reads nothing, unless the next edit is for this position.
fn read_edit(position: Size, was: Block, edit input: Cursor) -> Block fails Damaged | cursor.Error {
  require position < page_blocks

  claim if has_tag_beyond(old input.rest, position) {
    succeeds and result == was and input.rest == old input.rest
  }

  claim every now: Block {
    if now != was and (old input.rest).starts_with(edit_bytes(position, was, now)) {
      succeeds and result == now and old input.rest == edit_bytes(position, was, now) + input.rest
    }
  }

  tag = input.rest.le16(0) else fail Damaged {}
  halves = tag % 4
  if tag / 4 != position or halves == 0 { return was }

  _ = input.bytes(tag_size)
  colors = if halves is 1 | 3 { input.le64() } else { was.colors }
  indexes = if halves is 2 | 3 { input.le64() } else { was.indexes }
  Block { colors, indexes }
}

// ## The format, as the claims describe it

pub spec fn pages_from(start: Int, before: [Block], after: [Block]) -> List<u8> {
  decreases before.size - start

  if not (0 <= start < before.size) or before.size != after.size { return [] }
  end = min(start + page_blocks, before.size)
  edits_from(0, before[start..end], after[start..end]) + pages_from(end, before, after)
}

spec fn edits_from(position: Int, before: [Block], after: [Block]) -> List<u8> {
  decreases before.size - position
  claim has_tag_beyond(result, position - 1)

  if not (0 <= position < min(page_blocks, min(before.size, after.size))) { return [0, 0] }
  edit_bytes(position, before[position], after[position]) + edits_from(position + 1, before, after)
}

spec fn edit_bytes(position: Int, was: Block, now: Block) -> List<u8> {
  if was == now { return [] }
  if was.indexes == now.indexes { return tag_bytes(4 * position + 1) + now.colors.le_bytes() }
  if was.colors == now.colors { return tag_bytes(4 * position + 2) + now.indexes.le_bytes() }
  tag_bytes(4 * position + 3) + now.colors.le_bytes() + now.indexes.le_bytes()
}

pub spec fn price_of(was: Block, now: Block) -> Int {
  claim result == edit_bytes(0, was, now).size

  if was == now {
    0
  } else if was.colors == now.colors or was.indexes == now.indexes {
    10
  } else {
    18
  }
}

spec fn tag_bytes(tag: Int) -> List<u8> { [u8.wrap(tag), u8.wrap(tag / 256)] }

// Whether the first tag ends the page, or is for a later position.
spec fn has_tag_beyond(bytes: [u8], position: Int) -> Bool {
  if bytes.size < tag_size { return false }
  tag = Int(bytes[0]) + 256 * Int(bytes[1])
  tag == end_of_page or tag / 4 > position
}
