// The artwork that one block stands for, and how far a block is from it.
import ./block { Block, Row, area, channel_count }

pub const max_error = 255 * 255 * channel_count * area

// The sum of the squared differences from the artwork, over each channel of each visible pixel.
pub type SquaredError = u32 where it <= max_error

pub data Tile {
  channels: [Row; channel_count],

  // A mask for each pixel: 255, or 0 where the tile hangs over the edge of its picture.
  visible: Row = [255; area],
}

pub inline fn Tile.pixel_count(self) -> Int { @visible.count(mask => mask != 0) }

pub simd fn Tile.error_of(self, encoded: Block) -> SquaredError {
  decoded = encoded.decode()
  var errors = [u32(0); area]
  for channel in 0..channel_count {
    for k in 0..area {
      (wanted, shown) = (@channels[channel][k], decoded[channel][k])
      difference = u16((max(wanted, shown) - min(wanted, shown)) & @visible[k])
      errors[k] += u32(difference * difference)
    }
  }

  var total = u32(0)
  for k in 0..area { total += errors[k] }
  total
}
