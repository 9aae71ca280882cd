import big { Nat }

test "a level's limit is in proportion to the visible pixels" {
  expect Level(0.0).limit(16) == tile.max_error
  expect Level(40.0).limit(16) == 416 and Level(40.0).limit(1) == 26
  expect Level(each(67.0, 1e9, F64.infinity())).limit(16) == 0
}

// Whether 10 * log10(peak / error) >= tenths / 10, worked out in whole numbers.
fn reaches(error: Int, pixels: Int, tenths: Size) -> Bool {
  peak = Nat.from_u64(u64(255 * 255 * 4 * pixels))
  scaled = Nat.from_u64(u64(error)).pow(100).mul(Nat.from_u64(10).pow(tenths))
  scaled.compare(peak.pow(100)) <= 0
}

// Above 66.2 dB, no block may have any error.
test "every tenth of a decibel has exactly the right limits" {
  for tenths in 0..=670 {
    level = Level(F64(tenths) / 10.0)
    for pixels in 1..=16 {
      limit = level.limit(pixels)
      expect reaches(limit, pixels, tenths) and not reaches(limit + 1, pixels, tenths)
    }
  }
}

type PixelCount = Int where 1 <= it <= area

test "a limit agrees with the logarithm, at any level" (steps: u32, pixels: PixelCount) {
  for decibels in [F64(steps) / 6e7, F64(steps), F64(steps).pow(30.0)] {
    (limit, peak) = (F64(Level(decibels).limit(pixels)), F64(255 * 255 * 4 * pixels))
    expect 10.0 * (peak / limit).log10() >= decibels - 1e-12
    expect 10.0 * (peak / (limit + 1.0)).log10() < decibels + 1e-12
  }
}

test "the worst block is the one with the most error for each pixel" {
  dimensions = Dimensions { width: 5, height: 4 }
  errors: [SquaredError; 2] = [400, 260]
  expect summarize(dimensions, at => errors[at]).text() == "38.9 dB, worst block 36.0 dB at 4,0"
  expect summarize(dimensions, _ => 0).text() == "exact"
}

test "a block meets the floor that's printed for it, and no higher one" (error: SquaredError) {
  if error == 0 { return }
  summary = summarize(Dimensions { width: 4, height: 4 }, _ => error)
  printed = format(summary.worst_block).trim_suffix(" dB").to_float() else panic("it's a number")
  expect Level(printed + 0.1).limit(16) < error <= Level(printed).limit(16)
}
