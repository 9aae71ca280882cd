import ./block { Row, channel_count }

const ramp = Block {
  colors: block.pack_colors([0, 30, 200, 255], [150, 90, 50, 255]),
  indexes: 0xfedc_ba98_7654_3210,
}

test "a block that's good enough has no rival, unless it's below the floor" {
  // One more level of red at the start makes an error of 8, which is 57 dB.
  artwork = Tile { channels: Block { ..ramp, colors: ramp.colors + 1 }.decode() }
  expect for_old_block(artwork, ramp, Standard(30.0, 57.0)).offer.least_error() == 8
  expect for_old_block(artwork, ramp, Standard(30.0, 58.0)).offer.least_error() == 0
  expect for_old_block(artwork, ramp, Standard(58.0, 30.0)).offer.least_error() == 0
}

test "the half that changed is the one that's offered" {
  wanted = each(Block { ..ramp, colors: ramp.colors + 30 }, Block { ..ramp, indexes: 0x1234_5678 })
  found = for_old_block(Tile { channels: wanted.decode() }, ramp, Standard(30.0, 99.0))
  expect found.half == wanted and found.offer.half == 0
}

test "an offer has its candidates' true errors" (channels: [Row; channel_count], previous: Block) {
  artwork = Tile { channels }
  found = for_old_block(artwork, previous, Standard(10.0, 20.0))
  expect found.offer.keep == artwork.error_of(previous)
  expect found.offer.half == artwork.error_of(found.half)
  expect found.offer.fresh == artwork.error_of(found.fresh)
  expect found.half.colors == previous.colors or found.half.indexes == previous.indexes
}

// The limit of a block with these errors, when the floor is at an error of 416.
fn limit_of(allows_busy: Bool, keep: SquaredError, half: SquaredError, fresh: SquaredError) -> Int {
  Standard(40.0, 50.0, allows_busy).allow_for_busy(Offer { keep, half, fresh, limit: 416 }).limit
}

test "only a busy block gets an allowance, and only if that's asked for" {
  expect limit_of(false, 1000, 1000, 1000) == 416
  expect limit_of(true, 1000, 1000, 416) == 416
  expect limit_of(true, 1000, 416, 1000) == 416
  expect limit_of(true, 416, 1000, 1000) == 416
  expect limit_of(true, 1000, 1000, 1000) == 1250
  expect limit_of(true, 417, 417, 1000) == 1250
}
