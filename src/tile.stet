// The artwork that one block stands for, and how far a block is from it.
import ./block { Block, Row, area, channel_count }

pub const max_error = 255 * 255 * channel_count * area

// The sum of the squared differences from the artwork, over each channel of each visible pixel.
pub type SquaredError = u32 where it <= max_error

// 255 for a pixel of the picture, or 0 where a tile hangs over its edge.
pub type Mask = u8 where it == 0 or it == 255

pub data Tile { channels: [Row; channel_count], visible: [Mask; area] = [255; area] }

pub inline fn Tile.pixel_count(self) -> Int { @visible.count(mask => mask != 0) }

pub simd fn Tile.error_of(self, encoded: Block) -> SquaredError {
  claim result == range_list(0, area).sum(k => @pixel_error(encoded, k))

  decoded = encoded.decode()
  var errors = [u32(0); area]
  for channel in 0..channel_count {
    invariant every j in 0..area {
      errors[j] == range_list(0, channel).sum(done => @sample_error(encoded, j, done))
    }

    for k in 0..area {
      (wanted, shown) = (@channels[channel][k], decoded[channel][k])
      difference = u16((max(wanted, shown) - min(wanted, shown)) & @visible[k])
      prove difference * difference == @sample_error(encoded, k, channel)
      errors[k] += u32(difference * difference)
    }
  }

  var total = u32(0)
  for k in 0..area {
    invariant total == range_list(0, k).sum(j => @pixel_error(encoded, j))

    total += errors[k]
  }

  total
}

// ## Error, as the claims describe it

pub spec fn Tile.pixel_error(self, encoded: Block, k: Int) -> Int {
  range_list(0, channel_count).sum(channel => @sample_error(encoded, k, channel))
}

spec fn Tile.sample_error(self, encoded: Block, k: Int, channel: Int) -> Int {
  if not (0 <= k < area and 0 <= channel < channel_count) or @visible[k] == 0 { return 0 }
  difference = @channels[channel][k] - encoded.shown(k, channel)
  difference * difference
}
