// Runs series of releases beside a model of NOTES.md's rules. The model cuts, decodes, measures and
// prices blocks by itself, and only asks the encoder which blocks it would try.
import random
import ./block { Block }
import ./budget { OverBudget }
import ./build { Build }
import ./candidates { Standard }
import ./fit
import ./patch
import ./picture { Depth, Dimensions, Picture }
import ./tile { Tile }
import ./update { OutOfReach, Outcome, Release, Survey }

const plenty = 1_000_000

// ## The artwork

data Art { name: Text, width: Int, height: Int, depth: Depth, samples: List<u8> }

fn Art.dimensions(self) -> Dimensions { Dimensions { width: @width, height: @height } }

fn Art.blocks_across(self) -> Int { (@width + 3) / 4 }

fn Art.block_count(self) -> Int { @blocks_across() * ((@height + 3) / 4) }

// A gradient in every channel, including any alpha, with some grain.
fn painted(name: Str, width: Int, height: Int, edit rng: random.Rng) -> Art {
  (depth, grain) = (3 + rng.below(2), [1, 4, 12, 40][rng.below(4)])
  (base, slope) = (rng.below(120), rng.below(4))
  var pixels = List<u8>()
  for pixel in 0..width * height {
    along = slope * (pixel % width) + (3 - slope) * (pixel / width)
    for channel in 0..depth { pixels.push(u8(base + channel * along + rng.below(grain))) }
  }

  Art { name, width, height, depth, samples: pixels }
}

fn Art.brightened(self, levels: Int, edit rng: random.Rng) -> Art {
  Art { ..self, samples: @samples.map(sample => u8(min(255, sample + rng.below(levels + 1)))) }
}

// Turning a picture changes its size, but not its number of blocks.
type Change = brighten | leave | repaint | resize | turn | remove

fn changed(before: Art?, name: Str, change: Change, edit rng: random.Rng) -> Art? {
  if change is :remove { return none }
  (width, height) = (1 + rng.below(9), 1 + rng.below(9))
  art = before else return painted(name, width, height, edit rng)
  match change {
    :brighten => art.brightened(1 + rng.below(8), edit rng)
    :leave => art
    :repaint => painted(name, art.width, art.height, edit rng)
    :resize => painted(name, width, height, edit rng)
    :turn => Art { ..art, width: art.height, height: art.width }
    :remove => none
  }
}

// ## The model

fn Art.tile(self, at: Int) -> Tile {
  var cut = Tile { channels: [[255; 16]; 4], visible: [0; 16] }
  for k in 0..16 {
    (x, y) = (at % @blocks_across() * 4 + k % 4, at / @blocks_across() * 4 + k / 4)
    if x >= @width or y >= @height { continue }
    cut.visible[k] = 255
    for channel in 0..@depth {
      cut.channels[channel][k] = @samples[(y * @width + x) * @depth + channel]
    }
  }

  cut
}

// One way to ship a block: the bytes of edits that it takes, and how it looks.
data Way { price: Int, error: Int, decibels: F64 }

fn way_of(wanted: Tile, previous: Block, shipped: Block) -> Way {
  (colors, indexes) = (shipped.colors.le_bytes(), shipped.indexes.le_bytes())
  var error = 0, sample_count = 0
  for k in 0..16 {
    if wanted.visible[k] == 0 { continue }
    index = Int(if k % 2 == 0 { indexes[k / 2] % 16 } else { indexes[k / 2] / 16 })
    for channel in 0..4 {
      shown = (Int(colors[channel]) * (15 - index) + Int(colors[4 + channel]) * index + 7) / 15
      error += (shown - wanted.channels[channel][k]).pow(2)
      sample_count += 1
    }
  }

  halves = Int(shipped.colors != previous.colors) + Int(shipped.indexes != previous.indexes)
  decibels = 10.0 * (255.0 * 255.0 * F64(sample_count) / F64(error)).log10()
  Way { price: [0, 10, 18][halves], error, decibels }
}

// One block of a release. A new texture's fresh blocks stand in for its old ones.
data Place { wanted: Tile, previous: Block, kept: Way, fresh: Way, ways: List<Way>, floor: F64 }

fn Place.is_busy(self) -> Bool { @ways.all(way => way.decibels < @floor) }

fn Place.allows(self, way: Way) -> Bool {
  if @is_busy() { 4 * way.error <= 5 * @fresh.error } else { way.decibels >= @floor }
}

fn Place.least_price(self) -> Int {
  @ways.filter(way => @allows(way)).map(way => way.price).min() else panic("a fresh block will do")
}

fn old_position(installed: Build, art: Art) -> Int? {
  installed.textures.find_where(was => was.name == art.name and was.dimensions == art.dimensions())
}

fn places_of(installed: Build, art: Art, floor: F64) -> List<Place> {
  List.filled_by(art.block_count(), at => {
    wanted = art.tile(at)
    var tried: List<Block> = [fit.afresh(wanted).block]
    var previous = tried[0]
    if old_position(installed, art) is some(position) {
      previous = installed.blocks[installed.textures[position].start + at]
      tried.push(previous)
      tried.push(fit.new_colors(wanted, previous.indexes).block)
      tried.push(fit.new_indexes(wanted, previous.colors).block)
    }

    ways = tried.map(next => way_of(wanted, previous, next))
    Place {
      wanted,
      previous,
      kept: way_of(wanted, previous, previous),
      fresh: ways[0],
      ways,
      floor,
    }
  })
}

// The size of a patch with no edits. Every varint here is one byte, and there's at most one page.
fn overhead_of(installed: Build, folder: [Art]) -> Int {
  var size = 4 + 2 * 32 + 1 + (if folder.is_empty() { 0 } else { 2 }), follower: Int? = none
  for art in folder {
    position = old_position(installed, art)
    if position is none {
      size += 1 + 1 + art.name.size + 8 + 16 * art.block_count()
    } else if position != follower {
      size += 2
    }

    follower = position.map(found => found + 1)
  }

  size
}

// ## Comparing them

data Terms { floor: F64, good_enough: F64, spare: Int }

fn release_of(installed: Build, folder: [Art], standard: Standard, max_bytes: Int) -> Release {
  var survey = Survey(installed, standard)
  for art in folder {
    source = Picture { dimensions: art.dimensions(), depth: art.depth, samples: art.samples }
    survey.add(art.name, source)
  }

  survey.release(max_bytes)
}

// Checks a texture's blocks and its line of the report, and returns the price of its edits.
fn check_texture(places: [Place], blocks: [Block], outcome: Outcome, terms: Terms) -> Int {
  expect blocks.size == places.size
  shipped = List.filled_by(places.size, at => {
    (place, way) = (places[at], way_of(places[at].wanted, places[at].previous, blocks[at]))
    expect place.allows(way)
    expect way.price == 0 or way.error < place.kept.error
    if place.kept.decibels >= max(terms.floor, terms.good_enough) { expect way.price == 0 }
    way
  })

  expect [outcome.kept, outcome.halves, outcome.wholes]
    == [0, 10, 18].map(price => shipped.count(way => way.price == price))
  expect outcome.below_floor == places.count(place => place.is_busy())

  worst = shipped.sorted_by(way => way.decibels)[0].decibels
  expect worst - 1e-9 <= outcome.quality.worst_block <= worst + 1e-9
  shipped.sum(way => way.price)
}

// Makes one release on the smallest budget plus the spare, and returns what a player then has.
fn check_release(installed: Build, folder: [Art], terms: Terms) -> Build {
  places = folder.map(art => places_of(installed, art, terms.floor))
  needed = overhead_of(installed, folder) + places.sum(row => row.sum(place => place.least_price()))
  lenient = Standard(terms.floor, terms.good_enough, allows_busy: true)
  expect release_of(installed, folder, lenient, needed - 1) fails OverBudget(refusal)
    and refusal.needed == needed

  made = release_of(installed, folder, lenient, needed + terms.spare)
  patched = patch.apply(installed, made.patch)
  expect patched.bytes() == made.build.bytes()
  expect patched.textures.map(texture => (texture.name, texture.dimensions))
    == folder.map(art => (art.name, art.dimensions()))

  var size = overhead_of(installed, folder)
  for i, art in folder {
    outcome = made.outcomes[i]
    expect (outcome.name, outcome.is_new) == (art.name, old_position(installed, art) is none)
    size += check_texture(places[i], patched.blocks_of(patched.textures[i]), outcome, terms)
  }

  expect made.patch.size == size and size <= needed + terms.spare

  strict = Standard(terms.floor, terms.good_enough)
  busy_count = places.sum(row => row.count(place => place.is_busy()))
  if busy_count == 0 {
    expect release_of(installed, folder, strict, needed + terms.spare) == made
    expect release_of(installed, folder, strict, needed - 1) fails OverBudget(refusal)
      and refusal.needed == needed
  } else {
    expect release_of(installed, folder, strict, plenty) fails OutOfReach(refusal)
      and refusal.block_count == busy_count
  }

  patched
}

// The seed picks the sizes, the pixels and the terms, so that they're spread evenly.
test "a series of releases follows the model" (history: [[Change; 3]; 5], seed: u32) {
  var rng = random.new(seed), installed = Build.new(), slots: [Art?; 3] = [none; 3]
  for changes in history {
    for i, change in changes {
      slots[i] = changed(slots[i], ["a", "b/c", "d"][i], change, edit rng)
    }

    terms = Terms {
      floor: F64(200 + rng.below(350)) / 10.0,
      good_enough: F64(20 + rng.below(50)),
      spare: [0, rng.below(100), plenty][rng.below(3)],
    }

    installed = check_release(installed, slots.filter_map(slot => slot), terms)
  }
}

test "busy blocks are kept for a while, but their error can't grow from release to release" {
  var rng = random.new(each(1, 2, 3)), installed = Build.new(), sent_count = 0
  var folder = ["a", "b"].map(name => {
    Art {
      name,
      width: 7,
      height: 4,
      depth: 4,
      samples: List.filled_by(112, _ => u8(rng.below(60))),
    }
  })

  terms = Terms { floor: 45.0, good_enough: 45.0, spare: 0 }
  for _ in 0..30 {
    folder = folder.map(art => art.brightened(2, edit rng))
    expect folder.all(art => places_of(installed, art, 45.0).all(place => place.is_busy()))

    next = check_release(installed, folder, terms)
    if next != installed { sent_count += 1 }
    installed = next
  }

  expect 3 <= sent_count < 30
}
