// A texture that borrows blocks from one of the old build's, its lender. A patch writes it as:
//
//   its name, its width and its height, as they're written in a build
//   in order, each of its blocks that the lender has none for at the same x and y
import cursor { Cursor }
import ./block { Block }
import ./build { Build, Damaged, Texture }
import ./picture { Dimensions }

pub fn put(
  previous: Build,
  lender: Size,
  texture: Texture,
  blocks: [Block],
  edit output: List<u8>,
) {
  require lender < previous.textures.size

  claim output == old output + bytes_of(previous, lender, texture, blocks)

  build.put_heading(texture, edit output)
  for position, own in blocks {
    if previous.lent_block(lender, texture.dimensions, position) is none {
      output.put_le64(own.colors)
      output.put_le64(own.indexes)
    }
  }
}

// Adds the texture that comes next in the input.
pub fn read(previous: Build, lender: Size, edit next: Build, edit input: Cursor)
    fails Damaged | cursor.Error {
  require lender < previous.textures.size

  claim if succeeds { next.textures.size == old next.textures.size + 1 }
  claim every complete: Build {
    if (old next).is_start_of(complete)
        and complete.textures.get(old next.textures.size) is some(texture)
        and has_lent_blocks(previous, lender, texture.dimensions, complete.blocks_of(texture))
        and (old input.rest).starts_with(
          bytes_of(previous, lender, texture, complete.blocks_of(texture))
        ) {
      succeeds
        and next.is_start_of(complete)
        and old input.rest
          == bytes_of(previous, lender, texture, complete.blocks_of(texture)) + input.rest
    }
  }

  (name, dimensions) = build.read_heading(edit input)
  if not next.can_add(name) { fail Damaged {} }
  next.add(name, dimensions, read_blocks(previous, lender, dimensions, edit input))
}

// The list grows as it's read, since damaged dimensions may stand for more blocks than there are.
fn read_blocks(
  previous: Build,
  lender: Size,
  dimensions: Dimensions,
  edit input: Cursor,
) -> List<Block> fails cursor.Error {
  require lender < previous.textures.size

  claim if succeeds { result.size == dimensions.block_count() }
  claim every saved: List<Block> {
    own = own_bytes_from(0, previous, lender, dimensions, saved)
    if saved.size == dimensions.block_count()
        and has_lent_blocks(previous, lender, dimensions, saved)
        and (old input.rest).starts_with(own) {
      succeeds and result == saved and old input.rest == own + input.rest
    }
  }

  var blocks = List<Block>()
  for position in 0..dimensions.block_count() {
    invariant blocks.size == position
    invariant every saved: List<Block> {
      own = own_bytes_from(0, previous, lender, dimensions, saved)
      if saved.size == dimensions.block_count()
          and has_lent_blocks(previous, lender, dimensions, saved)
          and (old input.rest).starts_with(own) {
        blocks == saved[..position]
          and input.rest
            == own_bytes_from(position, previous, lender, dimensions, saved)
              + (old input.rest)[own.size..]
      }
    }

    if previous.lent_block(lender, dimensions, position) is some(lent) {
      blocks.push(lent)
    } else {
      blocks.push(Block { colors: input.le64(), indexes: input.le64() })
    }
  }

  blocks
}

// ## The format, as the claims describe it

pub spec fn bytes_of(previous: Build, lender: Size, texture: Texture, blocks: [Block]) -> List<u8> {
  build.heading_bytes(texture) + own_bytes_from(0, previous, lender, texture.dimensions, blocks)
}

spec fn own_bytes_from(
  position: Int,
  previous: Build,
  lender: Size,
  dimensions: Dimensions,
  blocks: [Block],
) -> List<u8> {
  decreases blocks.size - position

  own = blocks.get(position) else return []
  rest = own_bytes_from(position + 1, previous, lender, dimensions, blocks)
  if lent_at(previous, lender, dimensions, position) is not none { return rest }
  own.colors.le_bytes() + own.indexes.le_bytes() + rest
}

pub spec fn lent_at(
  previous: Build,
  lender: Size,
  dimensions: Dimensions,
  position: Int,
) -> Block? {
  if lender >= previous.textures.size or not (0 <= position <= 1 << 56) { return none }
  previous.lent_block(lender, dimensions, position)
}

// Whether these are a texture's blocks, with the lender's wherever it has one.
pub spec fn has_lent_blocks(
  previous: Build,
  lender: Size,
  dimensions: Dimensions,
  blocks: [Block],
) -> Bool {
  lender < previous.textures.size and every position, found in blocks {
    if lent_at(previous, lender, dimensions, position) is some(lent) { found == lent }
  }
}
