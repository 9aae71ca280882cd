// A build is one release's textures, in one file:
//
//   "TXB1", a varint for the number of textures, and then for each, in the order of their names:
//     a varint for the size of its name, and the name in UTF-8
//     its width and its height, in 32 bits each
//     its blocks
//
// Varints are LEB128, and other numbers are little-endian.
import cursor { Cursor }
import leb128
import ./block { Block }
import ./picture { Dimensions, Length }

const magic = "TXB1"

// The bytes don't follow the format.
pub data Damaged {}

// A texture's blocks are at `start..end` among its build's.
pub data Texture { name: Text, dimensions: Dimensions, start: Size, end: Size }

// The blocks are in one list, so that the budget and the patch needn't know where a texture ends.
pub type Build { pub readonly textures: List<Texture>, pub readonly blocks: List<Block> }
  claim every texture in @textures {
    texture.start <= texture.end <= @blocks.size
      and texture.end - texture.start == texture.dimensions.block_count()
  }

  // Each block belongs to exactly one texture.
  claim every i, texture in @textures { texture.start == end_of(@textures[..i]) }
  claim @blocks.size == end_of(@textures)

  claim every j in 0..@textures.size {
    every i in 0..j { @textures[i].name < @textures[j].name }
  }

spec fn end_of(textures: [Texture]) -> Int { textures.last()?.end else 0 }

pub fn Build.new() -> Build { Build { textures: [], blocks: [] } }

pub fn Build.blocks_of(self, texture: Texture) -> [Block] { @blocks[texture.start..texture.end] }

// Returns the position of the texture with this name, whatever its size.
pub fn Build.find_name(self, name: Str) -> Size? {
  claim result == @textures.find_where(texture => texture.name == name)

  position = @textures.partition_point(texture => texture.name < name)
  found = try @textures.get(position)
  if found.name == name { position } else { none }
}

// Returns the position of the texture with this name and size.
pub fn Build.find(self, name: Str, dimensions: Dimensions) -> Size? {
  claim result
    == @textures.find_where(texture => texture.name == name and texture.dimensions == dimensions)

  position = try @find_name(name)
  if @textures[position].dimensions == dimensions { position } else { none }
}

// The block that players have at one position of a texture, if they have it at this size.
pub spec fn Build.block_at(self, name: Str, dimensions: Dimensions, position: Int) -> Block? {
  texture = @textures[try @find(name, dimensions)]
  @blocks.get(texture.start + position)
}

// Returns the block that the texture at `lender` has at the same x and y as one of another texture.
pub inline fn Build.lent_block(self, lender: Size, borrower: Dimensions, position: Size) -> Block? {
  require lender < @textures.size

  texture = @textures[lender]
  @blocks[texture.start + (try borrower.same_place_in(texture.dimensions, position))]
}

// The position of the texture that a block belongs to.
pub spec fn Build.owner_of(self, position: Int) -> Int {
  require 0 <= position < @blocks.size

  claim 0 <= result < @textures.size and @textures[result].start <= position < @textures[result].end

  @textures.find_where(texture => position < texture.end) else 0
}

// Names have to rise, which also keeps them distinct.
pub fn Build.can_add(self, name: Str) -> Bool {
  last = @textures.last() else return true
  last.name < name
}

pub fn Build.add(edit self, name: Str, dimensions: Dimensions, blocks: [Block]) {
  require blocks.size == dimensions.block_count()

  claim @blocks == old @blocks + blocks
  claim @textures
    == old @textures + [Texture { name, dimensions, start: old @blocks.size, end: @blocks.size }]

  if not @can_add(name) { panic("a texture's name is out of order") }
  start = @blocks.size
  @blocks.extend(blocks)
  @textures.push(Texture { name, dimensions, start, end: @blocks.size })
}

pub fn Build.edit_blocks<E>(edit self, change: fn(edit [Block]) fails E) { change(edit @blocks) }

// Passes the file's bytes to `add`, a texture at a time.
pub fn Build.write<E>(self, add: fn([u8]) fails E) {
  var piece = copy magic.bytes
  leb128.put(edit piece, u64(@textures.size))
  add(piece)
  for texture in @textures {
    piece.clear()
    @put_texture(texture, edit piece)
    add(piece)
  }
}

// Returns all that `write` passes on, which is what's saved and what's hashed.
pub fn Build.bytes(self) -> List<u8> {
  claim result == @file_bytes()

  var file = List<u8>()
  spec var count = -1  // The first piece comes before any texture.
  @write(piece => {
    invariant file == if count < 0 { [] } else { @bytes_up_to(count) }

    file.extend(piece)
    spec count += 1
  })

  file
}

pub fn Build.put_texture(self, texture: Texture, edit output: List<u8>) {
  require texture.start <= texture.end <= @blocks.size

  claim output == old output + @texture_bytes(texture)

  put_heading(texture, edit output)
  blocks = @blocks_of(texture)
  for i, encoded in blocks {
    invariant output == old output + heading_bytes(texture) + blocks_bytes(blocks[..i])

    output.put_le64(encoded.colors)
    output.put_le64(encoded.indexes)
  }
}

pub fn put_heading(texture: Texture, edit output: List<u8>) {
  claim output == old output + heading_bytes(texture)

  cursor.put_length_prefixed(edit output, texture.name)
  output.put_le32(u32(texture.dimensions.width))
  output.put_le32(u32(texture.dimensions.height))
}

pub fn read(file: [u8]) -> Build fails Damaged {
  claim never panics

  // A file that was written for a build gives exactly that build.
  claim every saved: Build {
    if file == saved.file_bytes() { succeeds and result == saved }
  }

  var input = cursor.new(file.strip_prefix(magic) else fail Damaged {}), found = Build.new()
  {
    count = input.varint_size()
    for i in 0..count {
      invariant found.textures.size == i
      invariant every saved: Build {
        if file == saved.file_bytes() {
          count == saved.textures.size
            and found.is_start_of(saved)
            and input.rest == saved.textures[i..].flat_map(texture => saved.texture_bytes(texture))
        }
      }

      found.read_texture(edit input)
    }
  } catch _ {
    fail Damaged {}
  }

  if not input.is_at_end() { fail Damaged {} }
  found
}

// Adds the texture that comes next in the input.
pub fn Build.read_texture(edit self, edit input: Cursor) fails Damaged | cursor.Error {
  claim if succeeds { @textures.size == old @textures.size + 1 }
  claim every complete: Build {
    if (old self).is_start_of(complete)
        and complete.textures.get(old @textures.size) is some(texture)
        and (old input.rest).starts_with(complete.texture_bytes(texture)) {
      succeeds
        and @is_start_of(complete)
        and old input.rest == complete.texture_bytes(texture) + input.rest
    }
  }

  (name, dimensions) = read_heading(edit input)
  if not @can_add(name) { fail Damaged {} }
  @add(name, dimensions, read_blocks(dimensions.block_count(), edit input))
}

pub fn read_heading(edit input: Cursor) -> (Text, Dimensions) fails Damaged | cursor.Error {
  claim every texture: Texture {
    if (old input.rest).starts_with(heading_bytes(texture)) {
      succeeds
        and result == (texture.name, texture.dimensions)
        and old input.rest == heading_bytes(texture) + input.rest
    }
  }

  name = input.length_prefixed().utf8() else fail Damaged {}
  width = Length.of(input.le32()) else fail Damaged {}
  height = Length.of(input.le32()) else fail Damaged {}
  (name, Dimensions { width, height })
}

fn read_blocks(count: Int, edit input: Cursor) -> List<Block> fails Damaged | cursor.Error {
  require count >= 0

  claim if succeeds { result.size == count }
  claim every blocks: List<Block> {
    if blocks.size == count and (old input.rest).starts_with(blocks_bytes(blocks)) {
      succeeds and result == blocks and old input.rest == blocks_bytes(blocks) + input.rest
    }
  }

  if count > input.remaining() / block.encoded_size { fail Damaged {} }
  bytes = input.bytes(count * block.encoded_size)
  List.filled_by(count, position => {
    offset = position * block.encoded_size
    Block { colors: bytes.load_le64(offset), indexes: bytes.load_le64(offset + 8) }
  })
}

// ## The format, as the claims describe it

pub spec fn Build.file_bytes(self) -> List<u8> { @bytes_up_to(@textures.size) }

// The file, as far as the end of this many textures.
pub spec fn Build.bytes_up_to(self, count: Int) -> List<u8> {
  require 0 <= count <= @textures.size

  "TXB1".bytes
    + leb128.encoding(@textures.size)
    + @textures[..count].flat_map(texture => @texture_bytes(texture))
}

pub spec fn Build.texture_bytes(self, texture: Texture) -> List<u8> {
  heading_bytes(texture) + blocks_bytes(@blocks.slice(texture.start, texture.end) else [])
}

pub spec fn heading_bytes(texture: Texture) -> List<u8> {
  leb128.encoding(texture.name.size)
    + texture.name.bytes
    + u32(texture.dimensions.width).le_bytes()
    + u32(texture.dimensions.height).le_bytes()
}

spec fn blocks_bytes(blocks: [Block]) -> List<u8> {
  claim result.size == 16 * blocks.size
  claim every i, encoded in blocks {
    result.load_le64(16 * i) == encoded.colors and result.load_le64(16 * i + 8) == encoded.indexes
  }

  last = blocks.last() else return []
  blocks_bytes(blocks[..blocks.size - 1]) + last.colors.le_bytes() + last.indexes.le_bytes()
}

// Whether this has the first of the other's textures, and their blocks.
pub spec fn Build.is_start_of(self, complete: Build) -> Bool {
  @textures.is_prefix_of(complete.textures) and @blocks.is_prefix_of(complete.blocks)
}
