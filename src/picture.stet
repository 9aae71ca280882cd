// Pictures, and how they're divided into blocks. Blocks run row by row from the top left.
import parallel
import ./block { Block, area, channel_count, side }
import ./fit
import ./tile { Tile }

// A build stores each side in 32 bits.
pub type Length = Int where 1 <= it <= 0xffff_ffff

pub data Dimensions { width: Length, height: Length }

pub fn Dimensions.blocks_across(self) -> Int { @width.ceil_div(side) }

fn Dimensions.blocks_down(self) -> Int { @height.ceil_div(side) }

pub fn Dimensions.block_count(self) -> Int { @blocks_across() * @blocks_down() }

// Returns the x and y of a block's top left pixel.
pub fn Dimensions.corner_of(self, position: Size) -> (Int, Int) {
  (position % @blocks_across() * side, position / @blocks_across() * side)
}

// Returns the position of the block that a picture of another size has at the same x and y.
pub fn Dimensions.same_place_in(self, other: Dimensions, position: Size) -> Int? {
  spec corner = @corner_of(position)
  claim (result is not none) == (corner.0 < other.width and corner.1 < other.height)
  claim if result is some(found) {
    0 <= found < other.block_count()
      and found == corner.1 / 4 * ((other.width + 3) / 4) + corner.0 / 4
  }

  (column, row) = (position % @blocks_across(), position / @blocks_across())
  if column >= other.blocks_across() or row >= other.blocks_down() { return none }
  row * other.blocks_across() + column
}

// Returns how many blocks have one at the same x and y in a picture of another size.
pub fn Dimensions.blocks_shared_with(self, other: Dimensions) -> Int {
  min(@blocks_across(), other.blocks_across()) * min(@blocks_down(), other.blocks_down())
}

// Returns how many of a block's columns and rows are inside the picture.
fn Dimensions.extent_of(self, position: Size) -> (Int, Int) {
  (left, top) = @corner_of(position)
  (min(side, @width - left), min(side, @height - top))
}

pub fn Dimensions.pixels_in(self, position: Size) -> Int {
  (columns, rows) = @extent_of(position)
  columns * rows
}

// The bytes in each pixel: red, green and blue, and perhaps alpha. Without alpha, it's opaque.
pub type Depth = Int where 3 <= it <= channel_count

pub data Picture { dimensions: Dimensions, depth: Depth, samples: [u8] }
  where samples.size == dimensions.width * dimensions.height * depth

pub inline fn Picture.tile(self, position: Size) -> Tile {
  proved require position < @dimensions.block_count()

  claim never panics
  claim @is_cut_at(@dimensions.corner_of(position), result)
  claim result.pixel_count() == @dimensions.pixels_in(position)

  (left, top) = @dimensions.corner_of(position)
  (columns, rows) = @dimensions.extent_of(position)

  // With constants for its sizes, the copy of a full tile is unrolled.
  match (columns, rows, @depth) {
    (4, 4, 3) => @gather(left, top, side, side, 3)
    (4, 4, 4) => @gather(left, top, side, side, 4)
    else => @gather(left, top, columns, rows, @depth)
  }
}

inline fn Picture.gather(self, left: Int, top: Int, columns: Int, rows: Int, depth: Depth) -> Tile {
  proved require 0 <= left and 0 <= top and depth == @depth
  proved require columns == min(side, @dimensions.width - left) and columns > 0
  proved require rows == min(side, @dimensions.height - top) and rows > 0

  claim never panics
  claim @is_cut_at((left, top), result)
  claim result.pixel_count() == columns * rows

  var artwork = Tile { channels: [[255; area]; channel_count], visible: [0; area] }
  for y in 0..rows {
    start = ((top + y) * @dimensions.width + left) * depth
    line = @samples[start..start + columns * depth]
    for x in 0..columns {
      artwork.visible[y * side + x] = 255
      for channel in 0..depth {
        artwork.channels[channel][y * side + x] = line[x * depth + channel]
      }
    }
  }

  artwork
}

// Encodes every block afresh.
pub fn Picture.encode(self) -> List<fit.Fit> {
  parallel.filled_by(@dimensions.block_count(), position => fit.afresh(@tile(position)))
}

// Returns the header, and then the red, green, blue and alpha of each pixel, row by row.
pub simd fn render(dimensions: Dimensions, blocks: [Block], header: [u8] = []) -> List<u8> {
  require blocks.size == dimensions.block_count()

  var file = copy header
  file.grow_by(dimensions.width * dimensions.height * channel_count, 0)
  edit samples = file[header.size..]
  for position, encoded in blocks {
    (left, top) = dimensions.corner_of(position)
    (columns, rows) = dimensions.extent_of(position)
    channels = encoded.decode()
    for y in 0..rows {
      for x in 0..columns {
        start = ((top + y) * dimensions.width + left + x) * channel_count
        for channel in 0..channel_count {
          samples[start + channel] = channels[channel][y * side + x]
        }
      }
    }
  }

  file
}

// ## A picture's pixels, as the claims describe them

// Whether the tile has the 4x4 pixels that start at this corner, and hides those past an edge.
spec fn Picture.is_cut_at(self, corner: (Int, Int), artwork: Tile) -> Bool {
  every k in 0..16 {
    (x, y) = (corner.0 + k % 4, corner.1 + k / 4)
    if x < @dimensions.width and y < @dimensions.height {
      artwork.visible[k] != 0
        and every channel in 0..4 { artwork.channels[channel][k] == @sample(x, y, channel) }
    } else {
      artwork.visible[k] == 0
    }
  }
}

spec fn Picture.sample(self, x: Int, y: Int, channel: Int) -> u8? {
  if channel >= @depth { return 255 }
  @samples.get((y * @dimensions.width + x) * @depth + channel)
}

// No pixel goes unmeasured: each is in the block that the order of rows gives it.
pub proof fn every_pixel_has_a_block(artwork: Picture, x: Size, y: Size) {
  require x < artwork.dimensions.width, y < artwork.dimensions.height

  spec dimensions = artwork.dimensions
  spec position = y / 4 * ((dimensions.width + 3) / 4) + x / 4
  claim position < dimensions.block_count()
  claim dimensions.corner_of(position) == (x - x % 4, y - y % 4)
}
