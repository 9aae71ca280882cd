test "a level's limit is in proportion to the visible pixels" {
  expect Level(0.0).limit(16) == tile.max_error
  expect Level(40.0).limit(16) == 416 and Level(40.0).limit(1) == 26
  expect Level(each(67.0, 1e9, F64.infinity())).limit(16) == 0
}

test "the worst block is the one with the most error for each pixel" {
  dimensions = Dimensions { width: 5, height: 4 }
  errors: [SquaredError; 2] = [400, 260]
  expect summarize(dimensions, at => errors[at]).text() == "38.9 dB, worst block 36.0 dB at 4,0"
  expect summarize(dimensions, _ => 0).text() == "exact"
}

test "a block meets the floor that's printed for it, and no higher one" (error: SquaredError) {
  if error == 0 { return }
  summary = summarize(Dimensions { width: 4, height: 4 }, _ => error)
  printed = format(summary.worst_block).trim_suffix(" dB").to_float() else panic("it's a number")
  expect Level(printed + 0.1).limit(16) < error <= Level(printed).limit(16)
}
