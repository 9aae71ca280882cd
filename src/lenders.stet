// Finds the old texture that a moved, copied or resized one borrows from, which is its lender.
//
// Measuring thousands of textures against thousands would take minutes. So they're measured a band
// of blocks at a time, and each drops out once it has more error than another has in all. The
// error that any block would have isn't counted, so even grainy textures drop out early.
import parallel
import ./block { Block }
import ./build { Build }
import ./fit
import ./picture { Dimensions, Picture }
import ./tile { Tile }

const max_bands = 64

// A size gets its shelf when it's first asked for.
pub type Finder { previous: read Build, shelves: Map<Dimensions, Shelf> = Map() }

// The old textures of one size. `positions` has their places in the build.
type Shelf { positions: List<Size>, bands: List<Band> }

// The blocks at `start..end` of each texture on a shelf. Textures that were painted on one
// background are alike in most bands, so each variant is stored and measured just once.
type Band { start: Size, end: Size, variants: List<List<Block>>, variant_of: List<Size> }

// A texture's place on its shelf, and its avoidable error so far.
data Rival { place: Size, error: Int }

// The artwork for one block, and an error that no block can get below.
data Target { wanted: Tile, unavoidable: Int }

pub fn Finder.new(previous: Build) -> Finder { Finder { previous } }

// Returns the position of the old texture with this name, or else of the nearest one of this size.
pub fn Finder.lender_for(edit self, name: Str, artwork: Picture) -> Size? {
  if @previous.find_name(name) is some(position) { return position }

  (previous, dimensions) = (@previous, artwork.dimensions)
  @shelves.get_or_insert_by(dimensions, () => Shelf(previous, dimensions)).nearest(artwork)
}

fn Shelf.new(previous: Build, dimensions: Dimensions) -> Shelf {
  var positions = List<Size>()
  for position, texture in previous.textures {
    if texture.dimensions == dimensions { positions.push(position) }
  }

  count = dimensions.block_count()
  size = count.ceil_div(max_bands)

  // The bands are scattered over the picture, since its top may be a margin that says little.
  var numbers = List.filled_by(count.ceil_div(size), number => number)
  numbers.sort_by(number => u64(number).reverse_bits())
  var bands = parallel.map(numbers, number => {
    Band(previous, positions, number * size, min((number + 1) * size, count))
  })

  // Those with few variants come first, since they cost little to measure.
  bands.sort_by(band => band.variants.size)
  Shelf { positions, bands }
}

fn Band.new(previous: Build, positions: [Size], start: Size, end: Size) -> Band {
  var seen = Map<List<Block>, Bool>()
  variant_of = positions.map(position => {
    Size(seen.position_or_insert(previous.blocks_of(previous.textures[position])[start..end], true))
  })

  Band { start, end, variants: seen.into_list().map(((blocks, _)) => blocks), variant_of }
}

// Returns the position of the first texture that has the least total error.
fn Shelf.nearest(self, artwork: Picture) -> Size? {
  if @positions.size <= 1 { return @positions.first() }

  targets = parallel.filled_by(artwork.dimensions.block_count(), at => {
    wanted = artwork.tile(at)
    Target { wanted, unavoidable: fit.error_bound(wanted) }
  })

  var rivals = List.filled_by(@positions.size, place => Rival { place, error: 0 })
  var best = Rival { place: 0, error: Int.max_value() }
  for done, band in @bands {
    band.add_errors(targets, edit rivals)

    // The leader is measured to the end at once, which gives the others something to beat.
    var leader = rivals.remove(rivals.find_min_by(rival => rival.error) else break)
    rest = parallel.map(@bands[done + 1..], later => {
      later.error_of(later.variant_of[leader.place], targets)
    })

    leader.error += rest.sum()
    if leader.beats(best) { best = leader }
    rivals.retain(rival => rival.beats(best))
  }

  @positions[best.place]
}

fn Rival.beats(self, other: Rival) -> Bool { (@error, @place) < (other.error, other.place) }

fn Band.add_errors(self, targets: [Target], edit rivals: [Rival]) {
  var wanted = List<Size>(), is_wanted = List.filled(@variants.size, false)
  for rival in rivals {
    variant = @variant_of[rival.place]
    if not is_wanted[variant] { wanted.push(variant) }
    is_wanted[variant] = true
  }

  var errors = List.filled(@variants.size, 0)
  for i, error in parallel.map(wanted, variant => @error_of(variant, targets)) {
    errors[wanted[i]] = error
  }

  for edit rival in rivals { rival.error += errors[@variant_of[rival.place]] }
}

// Returns a variant's avoidable error, which is never negative.
simd fn Band.error_of(self, variant: Size, targets: [Target]) -> Int {
  var total = 0
  for at, kept in @variants[variant] {
    target = targets[@start + at]
    total += target.wanted.error_of(kept) - target.unavoidable
  }

  total
}
