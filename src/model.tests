// A slow, plain model of NOTES.md's rules, for the tests to compare an update with. It cuts,
// decodes, measures and prices blocks by itself, and only asks the encoder which blocks it would
// try.
import ./block { Block }
import ./build { Build, Texture }
import ./fit
import ./picture { Depth, Dimensions }
import ./tile { Tile }

pub data Art { name: Text, width: Int, height: Int, depth: Depth, samples: List<u8> }

pub fn Art.dimensions(self) -> Dimensions { Dimensions { width: @width, height: @height } }

fn Art.blocks_across(self) -> Int { (@width + 3) / 4 }

fn Art.block_count(self) -> Int { @blocks_across() * ((@height + 3) / 4) }

fn Art.tile(self, at: Int) -> Tile {
  var cut = Tile { channels: [[255; 16]; 4], visible: [0; 16] }
  for k in 0..16 {
    (x, y) = (at % @blocks_across() * 4 + k % 4, at / @blocks_across() * 4 + k / 4)
    if x >= @width or y >= @height { continue }
    cut.visible[k] = 255
    for channel in 0..@depth {
      cut.channels[channel][k] = @samples[(y * @width + x) * @depth + channel]
    }
  }

  cut
}

// The bytes of patch that it takes to replace neither half of a block, one or both.
pub const prices: [Int; 3] = [0, 10, 18]

pub fn price_of_edit(was: Block, now: Block) -> Int {
  prices[Int(now.colors != was.colors) + Int(now.indexes != was.indexes)]
}

// One way to ship a block: the bytes of edits that it takes, and how it looks.
pub data Way { price: Int, error: Int, decibels: F64 }

pub fn way_of(wanted: Tile, previous: Block, shipped: Block) -> Way {
  (colors, indexes) = (shipped.colors.le_bytes(), shipped.indexes.le_bytes())
  var error = 0, sample_count = 0
  for k in 0..16 {
    if wanted.visible[k] == 0 { continue }
    index = Int(if k % 2 == 0 { indexes[k / 2] % 16 } else { indexes[k / 2] / 16 })
    for channel in 0..4 {
      shown = (Int(colors[channel]) * (15 - index) + Int(colors[4 + channel]) * index + 7) / 15
      error += (shown - wanted.channels[channel][k]).pow(2)
      sample_count += 1
    }
  }

  decibels = 10.0 * (255.0 * 255.0 * F64(sample_count) / F64(error)).log10()
  Way { price: price_of_edit(previous, shipped), error, decibels }
}

// One block of a release. Where players have no block, the fresh one stands in for it.
pub data Place {
  wanted: Tile,
  previous: Block,
  is_old: Bool,
  kept: Way,
  fresh: Way,
  ways: List<Way>,
  floor: F64,
}

pub fn Place.is_busy(self) -> Bool { @ways.all(way => way.decibels < @floor) }

pub fn Place.allows(self, way: Way) -> Bool {
  if @is_busy() { 4 * way.error <= 5 * @fresh.error } else { way.decibels >= @floor }
}

pub fn Place.least_price(self) -> Int {
  @ways.filter(way => @allows(way)).map(way => way.price).min() else panic("a fresh block will do")
}

// What a block costs if the budget is no object.
pub fn Place.dearest_price(self, good_enough: F64) -> Int {
  if @kept.decibels >= max(@floor, good_enough) { return 0 }
  @ways.sorted_by(way => (way.error, way.price))[0].price
}

pub fn old_position(installed: Build, art: Art) -> Int? {
  installed.textures.find_where(was => was.name == art.name and was.dimensions == art.dimensions())
}

pub fn lender_of(installed: Build, art: Art) -> Int? {
  if old_position(installed, art) is not none { return none }
  if installed.textures.find_where(was => was.name == art.name) is some(found) { return found }

  ranked = installed.textures.filter(was => was.dimensions == art.dimensions()).sorted_by(was => {
    blocks = installed.blocks_of(was)
    errors = List.filled_by(blocks.size, at => way_of(art.tile(at), blocks[at], blocks[at]).error)
    (errors.sum(), was.name)
  })

  installed.textures.find(try ranked.first())
}

// The block that an old texture has at the same x and y as one of the artwork's.
fn block_under(installed: Build, was: Texture, art: Art, at: Int) -> Block? {
  (x, y) = (at % art.blocks_across() * 4, at / art.blocks_across() * 4)
  if x >= was.dimensions.width or y >= was.dimensions.height { return none }
  installed.blocks_of(was)[y / 4 * ((was.dimensions.width + 3) / 4) + x / 4]
}

pub fn places_of(installed: Build, art: Art, floor: F64, lender: Int? = none) -> List<Place> {
  base = (old_position(installed, art) else lender).map(position => installed.textures[position])
  List.filled_by(art.block_count(), at => {
    wanted = art.tile(at)
    var tried: List<Block> = [fit.afresh(wanted).block]
    var previous = tried[0]
    if base is some(was) and block_under(installed, was, art, at) is some(had) {
      previous = had
      tried.push(previous)
      tried.push(fit.new_colors(wanted, previous.indexes).block)
      tried.push(fit.new_indexes(wanted, previous.colors).block)
    }

    ways = tried.map(next => way_of(wanted, previous, next))
    Place {
      wanted,
      previous,
      is_old: tried.size > 1,
      kept: way_of(wanted, previous, previous),
      fresh: ways[0],
      ways,
      floor,
    }
  })
}

// What borrowing saves before any edit, with so few old textures.
pub fn saving_of(places: [Place]) -> Int { 16 * places.count(place => place.is_old) - 2 }

// What the floor adds to the overhead. That's the cheaper of two prices if there's a lender.
pub fn floor_price_of(places: [Place], lender: Int?) -> Int {
  edits = places.sum(place => place.least_price())
  if lender is none { edits } else { min(edits - saving_of(places), 0) }
}

// The size of a patch with no edits, if nothing is borrowed. Every varint here is one byte, and
// there's at most one page.
pub fn overhead_of(installed: Build, folder: [Art]) -> Int {
  var size = 4 + 2 * 32 + 1 + (if folder.is_empty() { 0 } else { 2 }), follower: Int? = none
  for art in folder {
    position = old_position(installed, art)
    if position is none {
      size += 1 + 1 + art.name.size + 8 + 16 * art.block_count()
    } else if position != follower {
      size += 2
    }

    follower = position.map(found => found + 1)
  }

  size
}

// The size of a file, once zeros have been added one at a time until its last sector is full.
pub fn padded_size(size: Int, sector_size: Size) -> Int {
  var total = size
  while total % sector_size != 0 { total += 1 }
  total
}
