type Small = Int where 1 <= it <= 13

test "each pixel is in exactly one tile" (width: Small, height: Small, depth: Depth) {
  dimensions = Dimensions { width, height }
  samples = List.filled_by(width * height * depth, i => u8(i % 251))
  tiles = List.filled_by(
    dimensions.block_count(),
    position => Picture { dimensions, depth, samples }.tile(position),
  )

  expect tiles.sum(artwork => artwork.pixel_count()) == width * height
  for y in 0..height {
    for x in 0..width {
      (artwork, k) = (tiles[y / 4 * ((width + 3) / 4) + x / 4], y % 4 * 4 + x % 4)
      expect artwork.visible[k] == 255
      for channel in 0..4 {
        expected = if channel < depth { samples[(y * width + x) * depth + channel] } else { 255 }
        expect artwork.channels[channel][k] == expected
      }
    }
  }
}

test "a picture of two colors is rendered back exactly" (width: Small, height: Small) {
  dimensions = Dimensions { width, height }
  var samples = List<u8>()
  for pixel in 0..width * height {
    samples.put_be32(if pixel * pixel % 7 < 2 { 0x10_80_f0_ff } else { 0xc0_40_00_33 })
  }

  artwork = Picture { dimensions, depth: 4, samples }
  blocks = artwork.encode().map(fresh => fresh.block)
  expect render(dimensions, blocks) == samples
}

test "pictures of two sizes share the blocks that have the same corner" (sides: [Small; 4]) {
  ours = Dimensions { width: sides[0], height: sides[1] }
  theirs = Dimensions { width: sides[2], height: sides[3] }
  corners = List.filled_by(theirs.block_count(), at => theirs.corner_of(at))
  places = List.filled_by(ours.block_count(), at => ours.same_place_in(theirs, at))
  for at, place in places { expect place == corners.find(ours.corner_of(at)) }
  expect ours.blocks_shared_with(theirs) == places.count(place => place is not none)
}
