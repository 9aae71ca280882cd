// Quality as people state it: the peak signal-to-noise ratio (PSNR) over all four channels.
import ./block { area, channel_count, side }
import ./picture { Dimensions }
import ./tile { SquaredError }

pub type Decibels = F64 where it >= 0.0, "can't be below 0"

const peak_per_pixel = 255 * 255 * channel_count

// A level of quality, as the most error that a block can have for each number of visible pixels.
pub type Level { limits: [SquaredError; area + 1] }

pub fn Level.new(decibels: Decibels) -> Level {
  claim every pixels in 1..=16 { is_limit_for(decibels, pixels, result.limit(pixels)) }

  ratio = F64(10).pow(decibels / 10.0)
  var limits: [SquaredError; area + 1] = [0; area + 1]
  for pixels in 1..=area {
    invariant every done in 1..pixels { is_limit_for(decibels, done, limits[done]) }

    limit = (F64(pixels * peak_per_pixel) / ratio).to_int() else panic("the ratio is at least 1")
    limits[pixels] = u32(limit)
  }

  Level { limits }
}

pub fn Level.limit(self, pixels: Int) -> SquaredError {
  require 0 <= pixels <= area

  @limits[pixels]
}

// Whether this is the most error that reaches the PSNR, give or take a float's rounding. That's
// the most for which the peak signal is at least 10^(decibels / 10) times the error.
spec fn is_limit_for(decibels: Decibels, pixels: Int, limit: SquaredError) -> Bool {
  require 1 <= pixels <= 16

  (peak, ratio) = (F64(255 * 255 * 4 * pixels), F64(10).pow(decibels / 10.0))
  if not (1.0 <= ratio <= 1e50) { return true }
  F64(limit) * ratio <= peak + 1e-8 and (F64(limit) + 1.0) * ratio >= peak - 1e-8
}

// How close a texture is to its artwork. A PSNR is infinite where there's no error.
pub data Summary { overall: F64, worst_block: F64, worst_corner: (Int, Int) }

pub fn summarize(dimensions: Dimensions, error_at: fn(Size) -> SquaredError) -> Summary {
  var total = 0, position: Size = 0, worst_corner = (0, 0), worst_mean = 0.0

  // Going row by row saves working out each block's corner, which takes a division.
  for top in 0..dimensions.height by side {
    for left in 0..dimensions.width by side {
      pixels = min(side, dimensions.width - left) * min(side, dimensions.height - top)
      error = error_at(position)
      total += error
      position += 1
      mean = F64(error) / F64(pixels)
      if mean > worst_mean { (worst_corner, worst_mean) = ((left, top), mean) }
    }
  }

  Summary {
    overall: psnr(F64(total) / F64(dimensions.width * dimensions.height)),
    worst_block: psnr(worst_mean),
    worst_corner,
  }
}

pub fn Summary.text(self) -> Text {
  if @overall == F64.infinity() { return "exact" }
  (x, y) = @worst_corner
  "{format(@overall)}, worst block {format(@worst_block)} at {x},{y}"
}

fn psnr(error_per_pixel: F64) -> F64 { 10.0 * (F64(peak_per_pixel) / error_per_pixel).log10() }

// Rounds down, so that a figure that's printed can be given as a floor.
pub fn format(decibels: F64) -> Text { "{((decibels * 10.0).floor() / 10.0).to_fixed(1)} dB" }
