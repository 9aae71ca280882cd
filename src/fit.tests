import random

type Extent = Int where 1 <= it <= block.side

fn cropped(channels: [Row; channel_count], width: Extent, height: Extent) -> Tile {
  var artwork = Tile { channels }
  for k in 0..area {
    if k % 4 >= width or k / 4 >= height { artwork.visible[k] = 0 }
  }

  artwork
}

test "a tile of one or two colors is encoded exactly" (
  first: block.Color,
  second: block.Color,
  is_second: [Bool; area],
  width: Extent,
  height: Extent,
) {
  var channels = [[u8(0); area]; channel_count]
  for channel in 0..channel_count {
    for k in 0..area {
      channels[channel][k] = if is_second[k] { second[channel] } else { first[channel] }
    }
  }

  expect afresh(cropped(channels, width, height)).error == 0
}

test "a ramp between any two colors is within a level of its artwork" (colors: [u8; 8]) {
  ramp = Block { colors: colors.load_le64(0), indexes: 0xfedc_ba98_7654_3210 }
  expect afresh(Tile { channels: ramp.decode() }).error <= area * channel_count
}

test "neither half of a fresh block can be improved" (
  channels: [Row; channel_count],
  width: Extent,
  height: Extent,
) {
  artwork = cropped(channels, width, height)
  fresh = afresh(artwork)
  expect fresh.error == artwork.error_of(fresh.block)
  expect new_colors(artwork, fresh.block.indexes).error >= fresh.error
  expect new_indexes(artwork, fresh.block.colors).error >= fresh.error
}

test "hidden pixels make no difference" (
  channels: [Row; channel_count],
  width: Extent,
  height: Extent,
) {
  artwork = cropped(channels, width, height)
  expect afresh(artwork) == afresh(Tile { ..artwork, channels: visible_channels(artwork) })
}

test "new colors follow a tint, and new indexes follow a pattern that moved" {
  before = Block {
    colors: block.pack_colors([0, 30, 200, 255], [150, 90, 50, 255]),
    indexes: 0xfedc_ba98_7654_3210,
  }

  tinted = Block { ..before, colors: block.pack_colors([20, 30, 180, 255], [200, 75, 0, 255]) }
  expect new_colors(Tile { channels: tinted.decode() }, before.indexes).block == tinted

  moved = Block { ..before, indexes: 0x3210_fedc_ba98_7654 }
  expect new_indexes(Tile { channels: moved.decode() }, before.colors).block == moved
}

// Rounding to bytes moves each blend by less than 1, so the nearest step on the line can be up to 2
// further from a pixel than the nearest blend is.
test "a new index is close to the best of all sixteen" (pixel: block.Color, colors: [u8; 8]) {
  var channels = [[u8(0); area]; channel_count]
  for channel in 0..channel_count { channels[channel][0] = pixel[channel] }
  artwork = cropped(channels, 1, 1)
  found = new_indexes(artwork, colors.load_le64(0))
  for index in 0..=max_index {
    other = artwork.error_of(Block { ..found.block, indexes: u64(index) })
    expect F64(found.error).sqrt() <= F64(other).sqrt() + 2.0
  }
}

// The artwork is a block's own pixels and some grain, so that the block is about as near as any.
test "no block gets below the bound" (seed: u32, width: Extent, height: Extent) {
  var rng = random.new(seed)
  for grain in [0, 1, 2, 5, 20, 255] {
    bytes = List.filled_by(16, _ => u8(rng.below(256)))
    near = Block { colors: bytes.load_le64(0), indexes: bytes.load_le64(8) }
    var channels = near.decode()
    for edit row in channels {
      for edit sample in row {
        sample = u8((Int(sample) - grain + rng.below(2 * grain + 1)).clamp(0, 255))
      }
    }

    for artwork in [cropped(channels, width, height), Tile { channels }] {
      expect 0 <= error_bound(artwork) <= min(artwork.error_of(near), afresh(artwork).error)
    }
  }
}

test "the bound is most of the error of noise" {
  var rng = random.new(1), bound = 0, error = 0
  for _ in 0..100 {
    var artwork = Tile { channels: [[0; area]; channel_count] }
    for edit row in artwork.channels {
      for edit sample in row { sample = u8(rng.below(256)) }
    }

    bound += error_bound(artwork)
    error += afresh(artwork).error
  }

  expect 10 * bound > 9 * error
}
