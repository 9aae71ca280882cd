test "the largest error is black for white" {
  white = Tile { channels: [[255; area]; channel_count] }
  expect white.error_of(Block { colors: 0, indexes: 0 }) == max_error
}

test "the error matches a plain version" (
  channels: [Row; channel_count],
  is_visible: [Bool; area],
  colors: [u8; 8],
  indexes: [u8; 8],
) {
  var tile = Tile { channels }, expected = 0
  for k in 0..16 {
    if not is_visible[k] {
      tile.visible[k] = 0
      continue
    }

    index = Int(if k % 2 == 0 { indexes[k / 2] % 16 } else { indexes[k / 2] / 16 })
    for channel in 0..4 {
      shown = (Int(colors[channel]) * (15 - index) + Int(colors[4 + channel]) * index + 7) / 15
      expected += (shown - channels[channel][k]).pow(2)
    }
  }

  encoded = Block { colors: colors.load_le64(0), indexes: indexes.load_le64(0) }
  expect tile.error_of(encoded) == expected
  expect tile.pixel_count() == is_visible.count(visible => visible)
}
