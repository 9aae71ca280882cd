import random
import ./candidates { Standard }
import ./model { Art, Place }
import ./picture { Dimensions }
import ./samples { plenty, smallest_budget }
import ./shipment { Tally }

// Three blocks by two, of which four hang over an edge.
const dimensions = Dimensions { width: 10, height: 6 }

type Slight = Int where 0 <= it <= 3
type Shade = Int where 0 <= it <= 100

// A gradient with some noise. If `noise` is slight, its blocks can all reach 36 dB.
data Painting { shade: Shade, slope: Slight, noise: Slight, seed: u8 = 0 }

fn paint(painting: Painting, noise_scale: Int = 1) -> List<u8> {
  var rng = random.new(painting.seed), pixels = List<u8>()
  for y in 0..dimensions.height {
    for x in 0..dimensions.width {
      for channel in 0..3 {
        smooth = painting.shade + (channel + 1) * (painting.slope * x + (3 - painting.slope) * y)
        pixels.push(u8(smooth + rng.below(painting.noise * noise_scale + 1)))
      }

      pixels.push(255)
    }
  }

  pixels
}

fn gradient(shade: Shade) -> List<u8> { paint(Painting { shade, slope: 3, noise: 0 }) }

fn art_of(position: Size, pixels: [u8]) -> Art {
  Art {
    name: "{position}",
    width: dimensions.width,
    height: dimensions.height,
    depth: 4,
    samples: pixels,
  }
}

// Each picture that's present is named by its position.
fn survey_of(previous: Build, pictures: [List<u8>?], standard: Standard) -> Survey {
  folder = List.filled_by(pictures.size, i => pictures[i].map(pixels => art_of(i, pixels)))
  samples.survey_of(previous, folder.filter_map(slot => slot), standard)
}

fn first_build(pictures: [List<u8>?]) -> Build {
  release(survey_of(Build.new(), pictures, Standard(0.0, 0.0)), plenty).build
}

// Measures what a player sees, a pixel at a time, and returns the lowest PSNR of any block.
fn worst_block(shipped: Build, position: Size, wanted: [u8]) -> F64 {
  shown = picture.render(dimensions, shipped.blocks_of(shipped.textures[position]))
  var squares = Map<(Int, Int), List<Int>>()
  for i, sample in wanted {
    (x, y) = (i / 4 % dimensions.width, i / 4 / dimensions.width)
    squares.get_or_insert((x / 4, y / 4), []).push((Int(sample) - shown[i]).pow(2))
  }

  var worst = F64.infinity()
  for _, errors in squares {
    psnr = 10.0 * (255.0 * 255.0 * F64(errors.size) / F64(errors.sum())).log10()
    if psnr < worst { worst = psnr }
  }

  worst
}

test "every rule holds over a series of releases" (history: [([Painting?; 3], u8); 3]) {
  var installed = Build.new()
  for (paintings, spare) in history {
    pictures = paintings.map(slot => slot.map(painting => paint(painting)))
    survey = survey_of(installed, pictures, Standard(36.0, 45.0))
    needed = smallest_budget(survey)
    expect release(survey, needed - 1) fails OverBudget { .. }
    expect release(survey, needed).patch.size == needed

    made = release(survey, needed + spare)
    expect made.patch.size <= needed + spare
    installed = patch.apply(installed, made.patch)
    expect installed.bytes() == made.build.bytes()
    for position, wanted in pictures.filter_map(slot => slot) {
      (measured, reported) =
        (worst_block(installed, position, wanted), made.outcomes[position].quality.worst_block)
      expect measured >= 36.0
      expect reported - 1e-9 <= measured <= reported + 1e-9
    }
  }
}

test "small changes can't add up unnoticed" {
  var installed = first_build([gradient(0)])
  var shades_sent = List<Int>()
  for shade in 1..=12 {
    wanted = gradient(shade)
    made = release(survey_of(installed, [wanted], Standard(36.0, 36.0)), plenty)
    if made.build != installed { shades_sent.push(shade) }
    installed = made.build
    expect worst_block(installed, 0, wanted) >= 36.0
  }

  // A drift of four levels in three channels is 37.3 dB, and one of five is 35.4 dB.
  expect shades_sent == [5, 10]
}

test "nothing is sent for artwork that hasn't changed" (painting: Painting) {
  wanted = paint(painting, noise_scale: 20)
  installed = first_build([wanted])
  strictest = Standard(99.0, 99.0, allows_busy: true)
  expect release(survey_of(installed, [wanted], strictest), plenty).build == installed
}

test "textures share the budget, and the one that changed most gets it" {
  (dark, dim, bright) = (gradient(0), gradient(5), gradient(40))
  installed = first_build([dark, dark])
  made = release(survey_of(installed, [dim, bright], Standard(0.0, 50.0)), 73 + 7 * 10)
  expect made.outcomes.map(one => one.fate)
    == [:edited(Tally { kept: 5, halves: 1 }), :edited(Tally { halves: 6 })]
}

test "a floor that the format can't reach is refused, unless busy blocks are allowed" {
  smooth = gradient(0)
  busy = paint(Painting { shade: 0, slope: 3, noise: 3 }, noise_scale: 20)
  installed = if each(true, false) { first_build([smooth, smooth]) } else { Build.new() }
  expect release(
    survey_of(installed, [smooth, busy], Standard(45.0, 45.0)),
    plenty,
  ) fails OutOfReach { block_count: 6, texture: "1", .. }

  lenient = Standard(45.0, 45.0, allows_busy: true)
  made = release(survey_of(installed, [smooth, busy], lenient), plenty)
  expect made.outcomes.map(outcome => outcome.below_floor) == [0, 6]
}

// Grainy artwork that has been brightened. Half of an old block is then often a little better than
// a fresh encoding, so the tests put the floor just where each block can reach it.
data Relighting { before: Painting, levels: Slight, good_enough: Shade }

fn Relighting.installed(self) -> Build { first_build([paint(@before, noise_scale: 15)]) }

fn Relighting.artwork(self) -> List<u8> {
  var rng = random.new(@before.seed)
  paint(@before, noise_scale: 15).map(sample => u8(min(255, sample + rng.below(2 * @levels + 1))))
}

fn Relighting.places(self) -> List<Place> {
  model.places_of(@installed(), art_of(0, @artwork()), floor: 0.0)
}

// A floor that the block reaches with this much error, and misses with any more.
fn floor_for(place: Place, error: Int) -> F64 {
  10.0 * (255.0 * 255.0 * 4.0 * F64(place.wanted.pixel_count()) / (F64(error) + 0.5)).log10()
}

// The highest floor that each block can reach.
fn Relighting.best_floors(self) -> List<F64> {
  @places().map(place => floor_for(place, place.ways.map(way => way.error).sorted()[0]))
}

test "every block that can reach the floor is paid for, and ships at it" (
  change: Relighting,
  spare: Shade,
) {
  installed = change.installed()
  for floor in change.best_floors() {
    lenient = Standard(floor, F64(change.good_enough), allows_busy: true)
    survey = survey_of(installed, [change.artwork()], lenient)
    made = release(survey, smallest_budget(survey) + spare)

    // One block's floor can fall exactly on another's error, where a float's rounding decides. So
    // the model is given the floor as the standard rounded it.
    places = change.places().map(place => {
      Place { ..place, floor: floor_for(place, lenient.floor.limit(place.wanted.pixel_count())) }
    })

    for at, place in places {
      expect place.allows(model.way_of(place.wanted, place.previous, made.build.blocks[at]))
    }

    busy_count = places.count(place => place.is_busy())
    expect smallest_budget(survey) == 73 + places.sum(place => place.least_price())
    expect made.outcomes[0].below_floor == busy_count

    var refused_count = 0
    strict = survey_of(installed, [change.artwork()], Standard(floor, F64(change.good_enough)))
    _ = release(strict, plenty) catch OutOfReach(refusal) { refused_count = refusal.block_count }
    expect refused_count == busy_count
  }
}

test "when no block is busy, allowing busy blocks changes nothing" (
  change: Relighting,
  spare: Shade,
) {
  (installed, artwork) = (change.installed(), change.artwork())
  (floor, good_enough) =
    (change.best_floors().sorted_by(floor => floor)[0], F64(change.good_enough))
  strict = survey_of(installed, [artwork], Standard(floor, good_enough))
  lenient = survey_of(installed, [artwork], Standard(floor, good_enough, allows_busy: true))
  needed = smallest_budget(strict)
  expect smallest_budget(lenient) == needed
  for max_bytes in [needed, needed + spare, plenty] {
    expect release(lenient, max_bytes) == release(strict, max_bytes)
  }
}
