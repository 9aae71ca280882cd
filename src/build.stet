// A build is one release's textures, in one file:
//
//   "TXB1", a varint for the number of textures, and then for each, in the order of their names:
//     a varint for the size of its name, and the name in UTF-8
//     its width and its height, in 32 bits each
//     its blocks
//
// Varints are LEB128, and other numbers are little-endian.
import cursor { Cursor }
import leb128
import ./block { Block }
import ./picture { Dimensions, Length }

const magic = "TXB1"

// The bytes don't follow the format.
pub data Damaged {}

// A texture's blocks are at `start..end` among its build's.
pub data Texture { name: Text, dimensions: Dimensions, start: Size, end: Size }

// The blocks are in one list, so that the budget and the patch needn't know where a texture ends.
pub type Build { pub readonly textures: List<Texture>, pub readonly blocks: List<Block> }
  claim every texture in @textures {
    texture.start <= texture.end <= @blocks.size
      and texture.end - texture.start == texture.dimensions.block_count()
  }

  // Each block belongs to exactly one texture.
  claim every i, texture in @textures { texture.start == end_of(@textures[..i]) }
  claim @blocks.size == end_of(@textures)

  claim every j in 0..@textures.size {
    every i in 0..j { @textures[i].name < @textures[j].name }
  }

spec fn end_of(textures: [Texture]) -> Int { textures.last()?.end else 0 }

pub fn Build.new() -> Build { Build { textures: [], blocks: [] } }

pub fn Build.blocks_of(self, texture: Texture) -> [Block] { @blocks[texture.start..texture.end] }

// Returns the position of the texture with this name and size.
pub fn Build.find(self, name: Str, dimensions: Dimensions) -> Size? {
  claim result
    == @textures.find_where(texture => texture.name == name and texture.dimensions == dimensions)

  position = @textures.partition_point(texture => texture.name < name)
  found = try @textures.get(position)
  if found.name == name and found.dimensions == dimensions { position } else { none }
}

// The block that players have at one position of a texture, if they have it at this size.
pub spec fn Build.block_at(self, name: Str, dimensions: Dimensions, position: Int) -> Block? {
  texture = @textures[try @find(name, dimensions)]
  @blocks.get(texture.start + position)
}

// The position of the texture that a block belongs to.
pub spec fn Build.owner_of(self, position: Int) -> Int {
  require 0 <= position < @blocks.size

  claim 0 <= result < @textures.size and @textures[result].start <= position < @textures[result].end

  @textures.find_where(texture => position < texture.end) else 0
}

// Names have to rise, which also keeps them distinct.
pub fn Build.can_add(self, name: Str) -> Bool {
  last = @textures.last() else return true
  last.name < name
}

pub fn Build.add(edit self, name: Str, dimensions: Dimensions, blocks: [Block]) {
  require blocks.size == dimensions.block_count()

  claim @blocks == old @blocks + blocks
  claim @textures
    == old @textures + [Texture { name, dimensions, start: old @blocks.size, end: @blocks.size }]

  if not @can_add(name) { panic("a texture's name is out of order") }
  start = @blocks.size
  @blocks.extend(blocks)
  @textures.push(Texture { name, dimensions, start, end: @blocks.size })
}

pub fn Build.edit_blocks<E>(edit self, change: fn(edit [Block]) fails E) { change(edit @blocks) }

// Passes the file's bytes to `add`, a texture at a time.
pub fn Build.write<E>(self, add: fn([u8]) fails E) {
  var piece = copy magic.bytes
  leb128.put(edit piece, u64(@textures.size))
  add(piece)
  for texture in @textures {
    piece.clear()
    @put_texture(texture, edit piece)
    add(piece)
  }
}

pub fn Build.put_texture(self, texture: Texture, edit output: List<u8>) {
  cursor.put_length_prefixed(edit output, texture.name)
  output.put_le32(u32(texture.dimensions.width))
  output.put_le32(u32(texture.dimensions.height))
  for encoded in @blocks_of(texture) {
    output.put_le64(encoded.colors)
    output.put_le64(encoded.indexes)
  }
}

pub fn read(file: [u8]) -> Build fails Damaged {
  claim never panics

  var input = cursor.new(file.strip_prefix(magic) else fail Damaged {}), found = Build.new()
  {
    for _ in 0..input.varint_size() { found.read_texture(edit input) }
  } catch _ {
    fail Damaged {}
  }

  if not input.is_at_end() { fail Damaged {} }
  found
}

// Adds the texture that comes next in the input.
pub fn Build.read_texture(edit self, edit input: Cursor) fails Damaged | cursor.Error {
  name = input.length_prefixed().utf8() else fail Damaged {}
  width = Length.of(input.le32()) else fail Damaged {}
  height = Length.of(input.le32()) else fail Damaged {}
  dimensions = Dimensions { width, height }
  count = dimensions.block_count()
  if not @can_add(name) or count > input.remaining() / block.encoded_size { fail Damaged {} }

  bytes = input.bytes(count * block.encoded_size)
  @add(name, dimensions, List.filled_by(count, position => {
    offset = position * block.encoded_size
    Block { colors: bytes.load_le64(offset), indexes: bytes.load_le64(offset + 8) }
  }))
}
