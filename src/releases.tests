// Runs series of releases beside a model of NOTES.md's rules. The model cuts, decodes, measures and
// prices blocks by itself, and only asks the encoder which blocks it would try.
import random
import ./block { Block }
import ./budget { OverBudget }
import ./build { Build, Texture }
import ./candidates { Standard }
import ./fit
import ./outcome { OutOfReach, Outcome }
import ./patch
import ./picture { Depth, Dimensions, Picture }
import ./shipment { Tally }
import ./survey { Survey }
import ./tile { Tile }
import ./update { Release }

const plenty = 1_000_000

// ## The artwork

data Art { name: Text, width: Int, height: Int, depth: Depth, samples: List<u8> }

fn Art.dimensions(self) -> Dimensions { Dimensions { width: @width, height: @height } }

fn Art.blocks_across(self) -> Int { (@width + 3) / 4 }

fn Art.block_count(self) -> Int { @blocks_across() * ((@height + 3) / 4) }

// A gradient in every channel, including any alpha, with some grain.
fn painted(name: Str, width: Int, height: Int, edit rng: random.Rng) -> Art {
  (depth, grain) = (3 + rng.below(2), [1, 4, 12, 40][rng.below(4)])
  (base, slope) = (rng.below(120), rng.below(4))
  var pixels = List<u8>()
  for pixel in 0..width * height {
    along = slope * (pixel % width) + (3 - slope) * (pixel / width)
    for channel in 0..depth { pixels.push(u8(base + channel * along + rng.below(grain))) }
  }

  Art { name, width, height, depth, samples: pixels }
}

fn Art.brightened(self, levels: Int, edit rng: random.Rng) -> Art {
  Art { ..self, samples: @samples.map(sample => u8(min(255, sample + rng.below(levels + 1)))) }
}

// Turning a picture changes its size, but not its number of blocks.
type Change = brighten | leave | repaint | resize | turn | remove

fn changed(before: Art?, name: Str, change: Change, edit rng: random.Rng) -> Art? {
  if change is :remove { return none }
  (width, height) = (1 + rng.below(9), 1 + rng.below(9))
  art = before else return painted(name, width, height, edit rng)
  match change {
    :brighten => art.brightened(1 + rng.below(8), edit rng)
    :leave => art
    :repaint => painted(name, art.width, art.height, edit rng)
    :resize => painted(name, width, height, edit rng)
    :turn => Art { ..art, width: art.height, height: art.width }
    :remove => none
  }
}

// Cuts a picture down, or extends it with another, and leaves its pixels where they were.
fn Art.reframed(self, edit rng: random.Rng) -> Art {
  width = (@width - 3 + rng.below(8)).clamp(1, 12)
  height = (@height - 3 + rng.below(8)).clamp(1, 12)
  fill = u8(rng.below(256))
  samples = List.filled_by(width * height * @depth, i => {
    (x, y) = (i / @depth % width, i / @depth / width)
    if x < @width and y < @height { @samples[(y * @width + x) * @depth + i % @depth] } else { fill }
  })

  Art { ..self, width, height, samples }
}

// ## The model

fn Art.tile(self, at: Int) -> Tile {
  var cut = Tile { channels: [[255; 16]; 4], visible: [0; 16] }
  for k in 0..16 {
    (x, y) = (at % @blocks_across() * 4 + k % 4, at / @blocks_across() * 4 + k / 4)
    if x >= @width or y >= @height { continue }
    cut.visible[k] = 255
    for channel in 0..@depth {
      cut.channels[channel][k] = @samples[(y * @width + x) * @depth + channel]
    }
  }

  cut
}

// One way to ship a block: the bytes of edits that it takes, and how it looks.
data Way { price: Int, error: Int, decibels: F64 }

fn way_of(wanted: Tile, previous: Block, shipped: Block) -> Way {
  (colors, indexes) = (shipped.colors.le_bytes(), shipped.indexes.le_bytes())
  var error = 0, sample_count = 0
  for k in 0..16 {
    if wanted.visible[k] == 0 { continue }
    index = Int(if k % 2 == 0 { indexes[k / 2] % 16 } else { indexes[k / 2] / 16 })
    for channel in 0..4 {
      shown = (Int(colors[channel]) * (15 - index) + Int(colors[4 + channel]) * index + 7) / 15
      error += (shown - wanted.channels[channel][k]).pow(2)
      sample_count += 1
    }
  }

  halves = Int(shipped.colors != previous.colors) + Int(shipped.indexes != previous.indexes)
  decibels = 10.0 * (255.0 * 255.0 * F64(sample_count) / F64(error)).log10()
  Way { price: [0, 10, 18][halves], error, decibels }
}

// One block of a release. Where players have no block, the fresh one stands in for it.
data Place {
  wanted: Tile,
  previous: Block,
  is_old: Bool,
  kept: Way,
  fresh: Way,
  ways: List<Way>,
  floor: F64,
}

fn Place.is_busy(self) -> Bool { @ways.all(way => way.decibels < @floor) }

fn Place.allows(self, way: Way) -> Bool {
  if @is_busy() { 4 * way.error <= 5 * @fresh.error } else { way.decibels >= @floor }
}

fn Place.least_price(self) -> Int {
  @ways.filter(way => @allows(way)).map(way => way.price).min() else panic("a fresh block will do")
}

fn old_position(installed: Build, art: Art) -> Int? {
  installed.textures.find_where(was => was.name == art.name and was.dimensions == art.dimensions())
}

fn lender_of(installed: Build, art: Art) -> Int? {
  if old_position(installed, art) is not none { return none }
  if installed.textures.find_where(was => was.name == art.name) is some(found) { return found }

  ranked = installed.textures.filter(was => was.dimensions == art.dimensions()).sorted_by(was => {
    blocks = installed.blocks_of(was)
    errors = List.filled_by(blocks.size, at => way_of(art.tile(at), blocks[at], blocks[at]).error)
    (errors.sum(), was.name)
  })

  installed.textures.find(try ranked.first())
}

// The block that an old texture has at the same x and y as one of the artwork's.
fn block_under(installed: Build, was: Texture, art: Art, at: Int) -> Block? {
  (x, y) = (at % art.blocks_across() * 4, at / art.blocks_across() * 4)
  if x >= was.dimensions.width or y >= was.dimensions.height { return none }
  installed.blocks_of(was)[y / 4 * ((was.dimensions.width + 3) / 4) + x / 4]
}

fn places_of(installed: Build, art: Art, floor: F64, lender: Int? = none) -> List<Place> {
  base = (old_position(installed, art) else lender).map(position => installed.textures[position])
  List.filled_by(art.block_count(), at => {
    wanted = art.tile(at)
    var tried: List<Block> = [fit.afresh(wanted).block]
    var previous = tried[0]
    if base is some(was) and block_under(installed, was, art, at) is some(had) {
      previous = had
      tried.push(previous)
      tried.push(fit.new_colors(wanted, previous.indexes).block)
      tried.push(fit.new_indexes(wanted, previous.colors).block)
    }

    ways = tried.map(next => way_of(wanted, previous, next))
    Place {
      wanted,
      previous,
      is_old: tried.size > 1,
      kept: way_of(wanted, previous, previous),
      fresh: ways[0],
      ways,
      floor,
    }
  })
}

// What borrowing saves before any edit, with so few old textures.
fn saving_of(places: [Place]) -> Int { 16 * places.count(place => place.is_old) - 2 }

// What the floor adds to the overhead. That's the cheaper of two prices if there's a lender.
fn floor_price_of(places: [Place], lender: Int?) -> Int {
  edits = places.sum(place => place.least_price())
  if lender is none { edits } else { min(edits - saving_of(places), 0) }
}

// The size of a patch with no edits, if nothing is borrowed. Every varint here is one byte, and
// there's at most one page.
fn overhead_of(installed: Build, folder: [Art]) -> Int {
  var size = 4 + 2 * 32 + 1 + (if folder.is_empty() { 0 } else { 2 }), follower: Int? = none
  for art in folder {
    position = old_position(installed, art)
    if position is none {
      size += 1 + 1 + art.name.size + 8 + 16 * art.block_count()
    } else if position != follower {
      size += 2
    }

    follower = position.map(found => found + 1)
  }

  size
}

// ## Comparing them

data Terms {
  floor: F64,
  good_enough: F64,
  spare: Int,
  borrows: Bool = false,
  sector_size: Size = 1,
}

fn release_of(
  installed: Build,
  folder: [Art],
  standard: Standard,
  borrows: Bool,
  max_bytes: Int,
  sector_size: Size = 1,
) -> Release {
  var survey = Survey(installed, standard, borrows)
  for art in folder {
    artwork = Picture { dimensions: art.dimensions(), depth: art.depth, samples: art.samples }
    survey.add(art.name, artwork)
  }

  update.release(survey, max_bytes, sector_size)
}

// Checks a texture's blocks and its line of the report, and returns what it adds to the overhead.
fn check_texture(
  places: [Place],
  lender: Int?,
  blocks: [Block],
  outcome: Outcome,
  terms: Terms,
) -> Int {
  expect blocks.size == places.size
  is_whole = outcome.fate is :sent_whole
  shipped = List.filled_by(places.size, at => {
    (place, way) = (places[at], way_of(places[at].wanted, places[at].previous, blocks[at]))
    expect place.allows(way)
    if is_whole { expect way.error <= place.fresh.error }
    if not is_whole or lender is none {
      expect way.price == 0 or (place.is_old and way.error < place.kept.error)
      if place.kept.decibels >= max(terms.floor, terms.good_enough) { expect way.price == 0 }
    }

    way
  })

  expect outcome.below_floor == places.count(place => place.is_busy())

  worst = shipped.sorted_by(way => way.decibels)[0].decibels
  expect worst - 1e-9 <= outcome.quality.worst_block <= worst + 1e-9
  if is_whole {
    if lender is none { return 0 }

    // Either the floor costs all that borrowing saves, or the spare bytes could have bought that.
    dearest = places.sum(place => place.dearest_price(terms))
    least = places.sum(place => place.least_price())
    expect min(dearest, least + terms.spare) >= saving_of(places)
    return 0
  }

  // A block that players lack counts as fresh, although it takes no edit.
  counts = [0, 10, 18].map(price => shipped.count(way => way.price == price))
  beyond = places.count(place => not place.is_old)
  tally = Tally { kept: counts[0] - beyond, halves: counts[1], fresh: counts[2] + beyond }
  expect outcome.fate == if lender is some(at) { :borrowed(at, tally) } else { :edited(tally) }

  edits = shipped.sum(way => way.price)
  if terms.spare == plenty {
    expect edits == places.sum(place => place.dearest_price(terms))
  }

  if lender is none { return edits }
  expect edits < saving_of(places)
  edits - saving_of(places)
}

// What a block costs if the budget is no object.
fn Place.dearest_price(self, terms: Terms) -> Int {
  if @kept.decibels >= max(terms.floor, terms.good_enough) { return 0 }
  @ways.sorted_by(way => (way.error, way.price))[0].price
}

// The size of a file, once zeros have been added one at a time until its last sector is full.
fn padded_size(size: Int, sector_size: Size) -> Int {
  var total = size
  while total % sector_size != 0 { total += 1 }
  total
}

// `unpadded` is the smallest budget that would do without padding.
fn check_padding(installed: Build, folder: [Art], terms: Terms, unpadded: Int) {
  standard = Standard(terms.floor, terms.good_enough, allows_busy: true)
  (borrows, sector_size) = (terms.borrows, terms.sector_size)
  needed = padded_size(unpadded, sector_size)
  expect release_of(installed, folder, standard, borrows, needed - 1, sector_size) fails OverBudget(
    refusal
  ) and refusal.needed == needed

  made = release_of(installed, folder, standard, borrows, needed + terms.spare, sector_size)
  expect made.patch.size <= needed + terms.spare
  expect patch.apply(installed, made.patch).bytes() == made.build.bytes()

  // But for its zeros, it's the release that the budget's full sectors would buy.
  full_sectors = needed + terms.spare / sector_size * sector_size
  plain = release_of(installed, folder, standard, borrows, full_sectors)
  zeros = List.filled(padded_size(plain.patch.size, sector_size) - plain.patch.size, u8(0))
  expect made == Release { ..plain, patch: plain.patch + zeros }
}

// Makes one release on the smallest budget plus the spare, and returns what a player then has.
fn check_release(installed: Build, folder: [Art], terms: Terms) -> Build {
  lenders = folder.map(art => if terms.borrows { lender_of(installed, art) } else { none })
  places =
    List.filled_by(folder.size, i => places_of(installed, folder[i], terms.floor, lenders[i]))
  prices = List.filled_by(folder.size, i => floor_price_of(places[i], lenders[i]))
  needed = overhead_of(installed, folder) + prices.sum()
  lenient = Standard(terms.floor, terms.good_enough, allows_busy: true)
  expect release_of(installed, folder, lenient, terms.borrows, needed - 1) fails OverBudget(refusal)
    and refusal.needed == needed

  made = release_of(installed, folder, lenient, terms.borrows, needed + terms.spare)
  patched = patch.apply(installed, made.patch)
  expect patched.bytes() == made.build.bytes()
  expect patched.textures.map(texture => (texture.name, texture.dimensions))
    == folder.map(art => (art.name, art.dimensions()))

  var size = overhead_of(installed, folder)
  for i, art in folder {
    outcome = made.outcomes[i]
    expect outcome.name == art.name
    expect (outcome.fate is :edited(_)) == (old_position(installed, art) is not none)
    size += check_texture(
      places[i],
      lenders[i],
      patched.blocks_of(patched.textures[i]),
      outcome,
      terms,
    )
  }

  expect made.patch.size == size and size <= needed + terms.spare
  check_padding(installed, folder, terms, needed)

  strict = Standard(terms.floor, terms.good_enough)
  busy_count = places.sum(row => row.count(place => place.is_busy()))
  if busy_count == 0 {
    expect release_of(installed, folder, strict, terms.borrows, needed + terms.spare) == made
    expect release_of(installed, folder, strict, terms.borrows, needed - 1) fails OverBudget(
      refusal
    ) and refusal.needed == needed
  } else {
    expect release_of(installed, folder, strict, terms.borrows, plenty) fails OutOfReach(refusal)
      and refusal.block_count == busy_count
  }

  patched
}

fn drawn_terms(edit rng: random.Rng) -> Terms {
  Terms {
    floor: F64(200 + rng.below(350)) / 10.0,
    good_enough: F64(20 + rng.below(50)),
    spare: [0, rng.below(100), plenty][rng.below(3)],
    sector_size: 1 + rng.below([4, 40, 600][rng.below(3)]),
  }
}

// The seed picks the sizes, the pixels and the terms, so that they're spread evenly.
test "a series of releases follows the model" (history: [[Change; 3]; 5], seed: u32) {
  var rng = random.new(seed), installed = Build.new(), slots: [Art?; 3] = [none; 3]
  for changes in history {
    for i, change in changes {
      slots[i] = changed(slots[i], ["a", "b/c", "d"][i], change, edit rng)
    }

    installed = check_release(installed, slots.filter_map(slot => slot), drawn_terms(edit rng))
  }
}

// Whatever an update can do without borrowing, it can do with it on the same budget.
fn check_no_harm(installed: Build, folder: [Art], terms: Terms, allows_busy: Bool) {
  standard = Standard(terms.floor, terms.good_enough, allows_busy)
  var needed = 0
  _ = release_of(installed, folder, standard, false, 0) catch e {
    OverBudget(refusal) = e else return
    needed = refusal.needed
  }

  for max_bytes in [needed, needed + terms.spare] {
    made = release_of(installed, folder, standard, true, max_bytes)
    if folder.all(art => lender_of(installed, art) is none) {
      expect made == release_of(installed, folder, standard, false, max_bytes)
    }
  }

  expect release_of(installed, folder, standard, true, plenty).patch.size
    <= release_of(installed, folder, standard, false, plenty).patch.size
}

test "a series of releases that borrow follows the model" (seed: u32) {
  var rng = random.new(seed), installed = Build.new(), slots: [Art?; 4] = [none; 4]
  for _ in 0..5 {
    before = slots
    for i, name in ["a", "b/c", "d", "e"] {
      // A picture often comes from another name, which may keep it too.
      var art =
        before[if rng.below(2) == 0 { i } else { rng.below(4) }].map(was => Art { ..was, name })
      if rng.below(3) == 0 { art = art.map(was => was.reframed(edit rng)) }
      change = [
        Change.leave,
        :leave,
        :brighten,
        :brighten,
        :repaint,
        :turn,
        :remove,
        :remove,
      ][rng.below(8)]
      slots[i] = changed(art, name, change, edit rng)
    }

    (folder, terms) =
      (slots.filter_map(slot => slot), Terms { ..drawn_terms(edit rng), borrows: true })
    check_no_harm(installed, folder, terms, allows_busy: rng.below(2) == 0)
    installed = check_release(installed, folder, terms)
  }
}

test "busy blocks are kept for a while, but their error can't grow from release to release" {
  var rng = random.new(each(1, 2, 3)), installed = Build.new(), sent_count = 0
  var folder = ["a", "b"].map(name => {
    Art {
      name,
      width: 7,
      height: 4,
      depth: 4,
      samples: List.filled_by(112, _ => u8(rng.below(60))),
    }
  })

  terms = Terms { floor: 45.0, good_enough: 45.0, spare: 0 }
  for _ in 0..30 {
    folder = folder.map(art => art.brightened(2, edit rng))
    expect folder.all(art => places_of(installed, art, 45.0).all(place => place.is_busy()))

    next = check_release(installed, folder, terms)
    if next != installed { sent_count += 1 }
    installed = next
  }

  expect 3 <= sent_count < 30
}
