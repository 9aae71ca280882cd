// Runs series of releases beside the model in model.tests.
import random
import ./block { Block }
import ./budget { OverBudget }
import ./build { Build }
import ./candidates { Standard }
import ./model {
  Art, Place, floor_price_of, lender_of, old_position, overhead_of, padded_size, places_of,
  saving_of, way_of,
}
import ./outcome { OutOfReach, Outcome }
import ./patch
import ./samples { plenty, smallest_budget, survey_of }
import ./shipment { Tally }
import ./survey { Survey }
import ./update { Release }

// ## The artwork

// A gradient in every channel, including any alpha, with some grain.
fn painted(name: Str, width: Int, height: Int, edit rng: random.Rng) -> Art {
  (depth, grain) = (3 + rng.below(2), [1, 4, 12, 40][rng.below(4)])
  (base, slope) = (rng.below(120), rng.below(4))
  var pixels = List<u8>()
  for pixel in 0..width * height {
    along = slope * (pixel % width) + (3 - slope) * (pixel / width)
    for channel in 0..depth { pixels.push(u8(base + channel * along + rng.below(grain))) }
  }

  Art { name, width, height, depth, samples: pixels }
}

fn Art.brightened(self, levels: Int, edit rng: random.Rng) -> Art {
  Art { ..self, samples: @samples.map(sample => u8(min(255, sample + rng.below(levels + 1)))) }
}

// Turning a picture changes its size, but not its number of blocks.
type Change = brighten | leave | repaint | resize | turn | remove

fn changed(before: Art?, name: Str, change: Change, edit rng: random.Rng) -> Art? {
  if change is :remove { return none }
  (width, height) = (1 + rng.below(9), 1 + rng.below(9))
  art = before else return painted(name, width, height, edit rng)
  match change {
    :brighten => art.brightened(1 + rng.below(8), edit rng)
    :leave => art
    :repaint => painted(name, art.width, art.height, edit rng)
    :resize => painted(name, width, height, edit rng)
    :turn => Art { ..art, width: art.height, height: art.width }
    :remove => none
  }
}

// Cuts a picture down, or extends it with another, and leaves its pixels where they were.
fn Art.reframed(self, edit rng: random.Rng) -> Art {
  width = (@width - 3 + rng.below(8)).clamp(1, 12)
  height = (@height - 3 + rng.below(8)).clamp(1, 12)
  fill = u8(rng.below(256))
  samples = List.filled_by(width * height * @depth, i => {
    (x, y) = (i / @depth % width, i / @depth / width)
    if x < @width and y < @height { @samples[(y * @width + x) * @depth + i % @depth] } else { fill }
  })

  Art { ..self, width, height, samples }
}

// ## Comparing a release with the model

data Terms {
  floor: F64,
  good_enough: F64,
  spare: Int,
  borrows: Bool = false,
  sector_size: Size = 1,
}

fn Terms.survey(self, installed: Build, folder: [Art], allows_busy: Bool) -> Survey {
  survey_of(installed, folder, Standard(@floor, @good_enough, allows_busy), @borrows)
}

// Checks a texture's blocks and its line of the report, and returns what it adds to the overhead.
fn check_texture(
  places: [Place],
  lender: Int?,
  blocks: [Block],
  outcome: Outcome,
  terms: Terms,
) -> Int {
  expect blocks.size == places.size
  is_whole = outcome.fate is :sent_whole
  shipped = List.filled_by(places.size, at => {
    (place, way) = (places[at], way_of(places[at].wanted, places[at].previous, blocks[at]))
    expect place.allows(way)
    if is_whole { expect way.error <= place.fresh.error }
    if not is_whole or lender is none {
      expect way.price == 0 or (place.is_old and way.error < place.kept.error)
      if place.kept.decibels >= max(terms.floor, terms.good_enough) { expect way.price == 0 }
    }

    way
  })

  expect outcome.below_floor == places.count(place => place.is_busy())

  worst = shipped.sorted_by(way => way.decibels)[0].decibels
  expect worst - 1e-9 <= outcome.quality.worst_block <= worst + 1e-9
  if is_whole {
    if lender is none { return 0 }

    // Either the floor costs all that borrowing saves, or the spare bytes could have bought that.
    dearest = places.sum(place => place.dearest_price(terms.good_enough))
    least = places.sum(place => place.least_price())
    expect min(dearest, least + terms.spare) >= saving_of(places)
    return 0
  }

  // A block that players lack counts as fresh, although it takes no edit.
  counts = model.prices.map(price => shipped.count(way => way.price == price))
  beyond = places.count(place => not place.is_old)
  tally = Tally { kept: counts[0] - beyond, halves: counts[1], fresh: counts[2] + beyond }
  expect outcome.fate == if lender is some(at) { :borrowed(at, tally) } else { :edited(tally) }

  edits = shipped.sum(way => way.price)
  if terms.spare == plenty {
    expect edits == places.sum(place => place.dearest_price(terms.good_enough))
  }

  if lender is none { return edits }
  expect edits < saving_of(places)
  edits - saving_of(places)
}

fn expect_needs(survey: Survey, needed: Int, sector_size: Size = 1) {
  expect update.release(survey, needed - 1, sector_size) fails OverBudget(refusal)
    and refusal.needed == needed
}

// `unpadded` is the smallest budget that would do without padding.
fn check_padding(survey: Survey, terms: Terms, unpadded: Int) {
  (sector_size, needed) = (terms.sector_size, padded_size(unpadded, terms.sector_size))
  expect_needs(survey, needed, sector_size)

  made = update.release(survey, needed + terms.spare, sector_size)
  expect made.patch.size <= needed + terms.spare
  expect patch.apply(survey.previous, made.patch).bytes() == made.build.bytes()

  // But for its zeros, it's the release that the budget's full sectors would buy.
  full_sectors = needed + terms.spare / sector_size * sector_size
  plain = update.release(survey, full_sectors)
  zeros = List.filled(padded_size(plain.patch.size, sector_size) - plain.patch.size, u8(0))
  expect made == Release { ..plain, patch: plain.patch + zeros }
}

// Makes one release on the smallest budget plus the spare, and returns what a player then has.
fn check_release(installed: Build, folder: [Art], terms: Terms) -> Build {
  lenders = folder.map(art => if terms.borrows { lender_of(installed, art) } else { none })
  places =
    List.filled_by(folder.size, i => places_of(installed, folder[i], terms.floor, lenders[i]))
  prices = List.filled_by(folder.size, i => floor_price_of(places[i], lenders[i]))
  needed = overhead_of(installed, folder) + prices.sum()
  lenient = terms.survey(installed, folder, allows_busy: true)
  expect_needs(lenient, needed)

  made = update.release(lenient, needed + terms.spare)
  patched = patch.apply(installed, made.patch)
  expect patched.bytes() == made.build.bytes()
  expect patched.textures.map(texture => (texture.name, texture.dimensions))
    == folder.map(art => (art.name, art.dimensions()))

  var size = overhead_of(installed, folder)
  for i, art in folder {
    outcome = made.outcomes[i]
    expect outcome.name == art.name
    expect (outcome.fate is :edited(_)) == (old_position(installed, art) is not none)
    size += check_texture(
      places[i],
      lenders[i],
      patched.blocks_of(patched.textures[i]),
      outcome,
      terms,
    )
  }

  expect made.patch.size == size and size <= needed + terms.spare
  check_padding(lenient, terms, needed)

  strict = terms.survey(installed, folder, allows_busy: false)
  busy_count = places.sum(row => row.count(place => place.is_busy()))
  if busy_count == 0 {
    expect update.release(strict, needed + terms.spare) == made
    expect_needs(strict, needed)
  } else {
    expect update.release(strict, plenty) fails OutOfReach(refusal)
      and refusal.block_count == busy_count
  }

  patched
}

fn drawn_terms(edit rng: random.Rng) -> Terms {
  Terms {
    floor: F64(200 + rng.below(350)) / 10.0,
    good_enough: F64(20 + rng.below(50)),
    spare: [0, rng.below(100), plenty][rng.below(3)],
    sector_size: 1 + rng.below([4, 40, 600][rng.below(3)]),
  }
}

// The seed picks the sizes, the pixels and the terms, so that they're spread evenly.
test "a series of releases follows the model" (history: [[Change; 3]; 5], seed: u32) {
  var rng = random.new(seed), installed = Build.new(), slots: [Art?; 3] = [none; 3]
  for changes in history {
    for i, change in changes {
      slots[i] = changed(slots[i], ["a", "b/c", "d"][i], change, edit rng)
    }

    installed = check_release(installed, slots.filter_map(slot => slot), drawn_terms(edit rng))
  }
}

// Whatever an update can do without borrowing, it can do with it on the same budget.
fn check_no_harm(installed: Build, folder: [Art], terms: Terms, allows_busy: Bool) {
  plain = Terms { ..terms, borrows: false }.survey(installed, folder, allows_busy)
  borrowing = Terms { ..terms, borrows: true }.survey(installed, folder, allows_busy)
  needed = smallest_budget(plain) catch OutOfReach(_) { return }
  for max_bytes in [needed, needed + terms.spare] {
    made = update.release(borrowing, max_bytes)
    if folder.all(art => lender_of(installed, art) is none) {
      expect made == update.release(plain, max_bytes)
    }
  }

  expect update.release(borrowing, plenty).patch.size <= update.release(plain, plenty).patch.size
}

test "a series of releases that borrow follows the model" (seed: u32) {
  var rng = random.new(seed), installed = Build.new(), slots: [Art?; 4] = [none; 4]
  for _ in 0..5 {
    before = slots
    for i, name in ["a", "b/c", "d", "e"] {
      // A picture often comes from another name, which may keep it too.
      var art =
        before[if rng.below(2) == 0 { i } else { rng.below(4) }].map(was => Art { ..was, name })
      if rng.below(3) == 0 { art = art.map(was => was.reframed(edit rng)) }
      change = [
        Change.leave,
        :leave,
        :brighten,
        :brighten,
        :repaint,
        :turn,
        :remove,
        :remove,
      ][rng.below(8)]
      slots[i] = changed(art, name, change, edit rng)
    }

    (folder, terms) =
      (slots.filter_map(slot => slot), Terms { ..drawn_terms(edit rng), borrows: true })
    check_no_harm(installed, folder, terms, allows_busy: rng.below(2) == 0)
    installed = check_release(installed, folder, terms)
  }
}

test "busy blocks are kept for a while, but their error can't grow from release to release" {
  var rng = random.new(each(1, 2, 3)), installed = Build.new(), sent_count = 0
  var folder = ["a", "b"].map(name => {
    Art {
      name,
      width: 7,
      height: 4,
      depth: 4,
      samples: List.filled_by(112, _ => u8(rng.below(60))),
    }
  })

  terms = Terms { floor: 45.0, good_enough: 45.0, spare: 0 }
  for _ in 0..30 {
    folder = folder.map(art => art.brightened(2, edit rng))
    expect folder.all(art => places_of(installed, art, 45.0).all(place => place.is_busy()))

    next = check_release(installed, folder, terms)
    if next != installed { sent_count += 1 }
    installed = next
  }

  expect 3 <= sent_count < 30
}
