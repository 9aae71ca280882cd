// Fits a block, or one half of it, to a tile of artwork. This is where the time goes.
import ./block { Block, Row, area, channel_count, max_index }
import ./tile { SquaredError, Tile }

// A block, with its error against the tile that it was measured on.
pub data Fit { block: Block, error: SquaredError }

pub inline fn measure(artwork: Tile, encoded: Block) -> Fit {
  Fit { block: encoded, error: artwork.error_of(encoded) }
}

// Keeps a block's indexes, and finds colors for them.
pub simd fn new_colors(artwork: Tile, indexes: u64) -> Fit {
  claim result.block.indexes == indexes and result.error == artwork.error_of(result.block)

  measure(artwork, Block { colors: colors_for(artwork, indexes), indexes })
}

// Keeps a block's colors, and finds indexes for them.
pub simd fn new_indexes(artwork: Tile, colors: u64) -> Fit {
  claim result.block.colors == colors and result.error == artwork.error_of(result.block)

  measure(artwork, Block { colors, indexes: indexes_for(artwork, colors) })
}

// Refits each half in turn until neither helps. Stopping any sooner would let a later release find
// something to send for artwork that hasn't changed.
pub simd fn afresh(artwork: Tile) -> Fit {
  claim result.error == artwork.error_of(result.block)

  var best = new_colors(artwork, first_indexes(artwork))
  while best.error > 0 {
    reindexed = new_indexes(artwork, best.block.colors)
    if reindexed.error >= best.error { break }
    best = reindexed

    recolored = new_colors(artwork, best.block.indexes)
    if recolored.error >= best.error { break }
    best = recolored
  }

  best
}

// Returns an error that no block can get below. Apart from rounding, a block's pixels are on one
// line, so it has to miss all of the tile's spread but what's along the principal axis.
pub simd fn error_bound(artwork: Tile) -> Int {
  (matrix, count) = (covariance(artwork), F64(artwork.pixel_count()))
  var power = [[0.0; channel_count]; channel_count], spread = 0.0
  for row in 0..channel_count {
    spread += F64(matrix[row][row])
    for column in 0..channel_count { power[row][column] = F64(matrix[row][column]) }
  }

  if spread == 0.0 { return 0 }

  // The trace of the 16th power is at least the 16th power of the largest eigenvalue.
  for _ in 0..4 { power = squared(power) }
  var trace = 0.0
  for row in 0..channel_count { trace += power[row][row] }
  missed = (spread - trace.sqrt().sqrt().sqrt().sqrt()) / count

  // Rounding moves a sample by at most 7/15. The rest of the half covers the floats' own error.
  rounding = 0.5 * (count * F64(channel_count)).sqrt()
  if missed <= rounding * rounding { return 0 }
  (missed.sqrt() - rounding).powi(2).to_int() else panic("it's less than the tile's spread")
}

type Matrix = [[F64; channel_count]; channel_count]

inline fn squared(matrix: Matrix) -> Matrix {
  var product = [[0.0; channel_count]; channel_count]
  for row in 0..channel_count {
    for k in 0..channel_count {
      for column in 0..channel_count { product[row][column] += matrix[row][k] * matrix[k][column] }
    }
  }

  product
}

// Solves for each channel's start and end by least squares.
inline fn colors_for(artwork: Tile, packed: u64) -> u64 {
  indexes = block.unpack_indexes(packed)
  var start_weights = [u8(0); area], end_weights = [u8(0); area]
  for k in 0..area {
    start_weights[k] = (max_index - indexes[k]) & artwork.visible[k]
    end_weights[k] = indexes[k] & artwork.visible[k]
  }

  start_start = F32(dot(start_weights, start_weights))
  start_end = F32(dot(start_weights, end_weights))
  end_end = F32(dot(end_weights, end_weights))

  // The products are whole numbers below 2^24, so this is exact. It's 0 if all indexes are equal.
  determinant = start_start * end_end - start_end * start_end
  if determinant == 0.0 {
    mean = mean_color(artwork)
    return block.pack_colors(mean, mean)
  }

  var start_sums = [F32(0); channel_count], end_sums = [F32(0); channel_count]
  for channel in 0..channel_count {
    start_sums[channel] = F32(dot(start_weights, artwork.channels[channel])) * F32(max_index)
    end_sums[channel] = F32(dot(end_weights, artwork.channels[channel])) * F32(max_index)
  }

  // Each color is solved again once the other has been made to fit in a byte.
  var start = [u8(0); channel_count], end = [u8(0); channel_count]
  for channel in 0..channel_count {
    (start_sum, end_sum) = (start_sums[channel], end_sums[channel])
    first_start = nearest((start_sum * end_end - end_sum * start_end) / determinant, 255)
    end[channel] = nearest((end_sum - F32(first_start) * start_end) / end_end, 255)
    start[channel] = nearest((start_sum - F32(end[channel]) * start_end) / start_start, 255)
  }

  block.pack_colors(start, end)
}

// Gives each pixel the nearest step on the line from the start color to the end color.
inline fn indexes_for(artwork: Tile, colors: u64) -> u64 {
  var axis = [F32(0); channel_count], start_position = F32(0), end_position = F32(0)
  for channel in 0..channel_count {
    (start, end) = (F32(block.start_of(colors, channel)), F32(block.end_of(colors, channel)))
    axis[channel] = end - start
    start_position += start * axis[channel]
    end_position += end * axis[channel]
  }

  quantize(artwork, positions_along(artwork, axis), start_position, end_position)
}

// Spreads the indexes over the direction in which the tile's colors vary most.
inline fn first_indexes(artwork: Tile) -> u64 {
  positions = positions_along(artwork, principal_axis(artwork))
  var low = F32.infinity(), high = -F32.infinity()
  for k in 0..area {
    if artwork.visible[k] == 0 { continue }
    low = if positions[k] < low { positions[k] } else { low }
    high = if positions[k] > high { positions[k] } else { high }
  }

  quantize(artwork, positions, low, high)
}

// Estimates the covariance's largest eigenvector by power iteration. It's zero for a flat tile.
inline fn principal_axis(artwork: Tile) -> [F32; channel_count] {
  matrix = covariance(artwork)
  var axis = matrix[0], largest = matrix[0][0]
  for channel in 1..channel_count {
    if matrix[channel][channel] > largest {
      (axis, largest) = (matrix[channel], matrix[channel][channel])
    }
  }

  // The entries are below 2^22, so three rounds stay in an F32's range without rescaling.
  for _ in 0..3 {
    var next = [F32(0); channel_count]
    for row in 0..channel_count {
      for column in 0..channel_count { next[column] += matrix[row][column] * axis[row] }
    }

    axis = next
  }

  axis
}

// Returns the covariance of the visible pixels' channels, times the square of their number.
inline fn covariance(artwork: Tile) -> [[F32; channel_count]; channel_count] {
  channels = visible_channels(artwork)
  count = artwork.pixel_count()
  var sums = [0; channel_count], matrix = [[F32(0); channel_count]; channel_count]
  for row in 0..channel_count {
    sums[row] = dot(channels[row], [1; area])
    for column in 0..=row {
      entry = F32(count * dot(channels[row], channels[column]) - sums[row] * sums[column])
      matrix[row][column] = entry
      matrix[column][row] = entry
    }
  }

  matrix
}

inline fn mean_color(artwork: Tile) -> block.Color {
  channels = visible_channels(artwork)
  count = F32(artwork.pixel_count())
  var mean = [u8(0); channel_count]
  for channel in 0..channel_count {
    mean[channel] = nearest(F32(dot(channels[channel], [1; area])) / count, 255)
  }

  mean
}

// Returns the tile's channels, with zeros for the hidden pixels.
inline fn visible_channels(artwork: Tile) -> [Row; channel_count] {
  var channels = artwork.channels
  for channel in 0..channel_count {
    for k in 0..area { channels[channel][k] &= artwork.visible[k] }
  }

  channels
}

inline fn positions_along(artwork: Tile, axis: [F32; channel_count]) -> [F32; area] {
  var positions = [F32(0); area]
  for channel in 0..channel_count {
    for k in 0..area {
      positions[k] += F32(artwork.channels[channel][k]) * axis[channel]
    }
  }

  positions
}

// Returns packed indexes, with 0 for a position at `low` and 15 for one at `high`.
inline fn quantize(artwork: Tile, positions: [F32; area], low: F32, high: F32) -> u64 {
  if high <= low { return 0 }

  scale = F32(max_index) / (high - low)
  var indexes = [u8(0); area]
  for k in 0..area {
    indexes[k] = nearest((positions[k] - low) * scale, max_index) & artwork.visible[k]
  }

  block.pack_indexes(indexes)
}

// Returns the whole number from 0 to `high` that's nearest to the value.
inline fn nearest(value: F32, high: u8) -> u8 { u8((value + 0.5).to_int_clamped(0, high)) }

inline fn dot(left: Row, right: Row) -> i32 {
  var total = i32(0)
  for k in 0..area { total += i32(left[k]) * i32(right[k]) }
  total
}
