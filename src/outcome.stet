// The figures that an update reports. report.stet puts them into words.
import ./build { Texture }
import ./picture { Dimensions }
import ./quality { Level, Summary }
import ./shipment { Fate, Shipment }
import ./tile { SquaredError }
import ./survey { Survey }

// What became of one texture. `below_floor` counts its blocks.
pub data Outcome { name: Text, fate: Fate, below_floor: Size, quality: Summary }

pub fn Outcome.new(texture: Texture, shipped: Shipment, floor: Level) -> Outcome {
  require shipped.errors.size == texture.dimensions.block_count()

  claim result.name == texture.name and result.fate == shipped.fate
  claim result.below_floor == count_below(floor, texture.dimensions, shipped.errors)

  (dimensions, errors) = (texture.dimensions, shipped.errors)
  var below_floor: Size = 0
  for at, error in errors {
    invariant below_floor
      == range_list(0, at).count(done => is_below(floor, dimensions, errors, done))

    if error > floor.limit(dimensions.pixels_in(at)) { below_floor += 1 }
  }

  Outcome {
    name: texture.name,
    fate: shipped.fate,
    below_floor,
    quality: quality.summarize(dimensions, at => errors[at]),
  }
}

// No candidate for these blocks meets the floor. `texture` is the one that has the worst of them.
pub data OutOfReach { block_count: Size, texture: Text, best: Summary }

pub fn out_of_reach(survey: Survey) -> OutOfReach? {
  claim (result is none) == survey.offers.all(offer => offer.is_reachable())

  offers = survey.offers
  block_count = offers.count(offer => not offer.is_reachable())
  if block_count == 0 { return none }

  refusals = survey.unedited.textures.map(texture => {
    best = quality.summarize(texture.dimensions, at => offers[texture.start + at].least_error())
    OutOfReach { block_count, texture: texture.name, best }
  })

  refusals.min_by(refusal => refusal.best.worst_block)
}

// ## The figures, as the claims describe them

pub spec fn count_below(floor: Level, dimensions: Dimensions, errors: [SquaredError]) -> Int {
  range_list(0, dimensions.block_count()).count(at => is_below(floor, dimensions, errors, at))
}

pub spec fn is_below(
  floor: Level,
  dimensions: Dimensions,
  errors: [SquaredError],
  at: Int,
) -> Bool {
  0 <= at < dimensions.block_count()
    and errors.get(at) is some(error)
    and error > floor.limit(dimensions.pixels_in(at))
}
