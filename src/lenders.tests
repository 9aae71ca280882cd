import random
import ./picture { Dimensions }

const square = Dimensions { width: 4, height: 4 }
const wide = Dimensions { width: 8, height: 4 }

// Each block is one shade of gray.
fn grays(shades: [u8]) -> List<u8> {
  List.filled_by(3 * 16 * shades.size, i => shades[i / 12 % shades.size])
}

fn build_with(textures: [(Text, Dimensions, List<u8>)]) -> Build {
  var made = Build.new()
  for (name, dimensions, samples) in textures {
    fits = Picture { dimensions, depth: 3, samples }.encode()
    made.add(name, dimensions, fits.map(fresh => fresh.block))
  }

  made
}

fn lender_of(previous: Build, name: Str, dimensions: Dimensions, samples: [u8]) -> Size? {
  var finder = Finder(previous)
  finder.lender_for(name, Picture { dimensions, depth: 3, samples })
}

test "the texture with the same name comes before a perfect match" {
  previous = build_with([("a", wide, grays([9, 9])), ("b", square, grays([200]))])
  expect lender_of(previous, "b", wide, grays([9, 9])) == 1
  expect lender_of(previous, "c", wide, grays([9, 9])) == 0
}

test "a texture of another name has to have exactly the same size" {
  previous = build_with([("a", wide, grays([9, 9]))])
  other = each(Dimensions { width: 4, height: 8 }, Dimensions { width: 7, height: 4 })
  expect lender_of(previous, "b", other, grays([9, 9])[..3 * other.width * other.height]) is none
  expect lender_of(Build.new(), "b", wide, grays([9, 9])) is none
}

test "the least total error wins, and a tie goes to the first name" {
  previous = build_with([
    ("a", wide, grays([50, 60])),
    ("b", wide, grays([53, 53])),
    ("c", wide, grays([47, 47])),
  ])

  expect lender_of(previous, "d", wide, grays([50, 50])) == 1
  expect lender_of(previous, "d", wide, grays([50, 49])) == 2
}

test "a tie goes to the first name, even if another leads at first" {
  (first, second) = each(([u8(53), 50], [u8(50), 53]), ([u8(50), 53], [u8(53), 50]))
  previous = build_with([("a", wide, grays(first)), ("b", wide, grays(second))])
  expect lender_of(previous, "c", wide, grays([50, 50])) == 0
}

// Measures every block of every texture.
fn plain_nearest(previous: Build, artwork: Picture) -> Size? {
  var nearest: Size? = none, least = Int.max_value()
  for position, texture in previous.textures {
    if texture.dimensions != artwork.dimensions { continue }
    var total = 0
    for at, kept in previous.blocks_of(texture) { total += artwork.tile(at).error_of(kept) }
    if total < least { (nearest, least) = (position, total) }
  }

  nearest
}

// Repaints some stretch of a picture, or none of it, so that many pictures tie or nearly do.
fn retouched(samples: [u8], grain: Int, edit rng: random.Rng) -> List<u8> {
  var next = copy samples
  start = rng.below(samples.size)
  length = [0, 1, rng.below(samples.size), samples.size][rng.below(4)]
  for i in start..start + length { next[i % samples.size] = u8(rng.below(grain)) }
  next
}

// The sizes have one block, a block in each band, and two in each band but the last.
const sizes: List<Dimensions> = [
  Dimensions { width: 3, height: 2 },
  Dimensions { width: 14, height: 9 },
  Dimensions { width: 257, height: 1 },
]

test "the search finds what measuring every block does" (seed: u32) {
  var rng = random.new(seed), textures = List<(Text, Dimensions, List<u8>)>()
  grain = [2, 8, 40, 256][rng.below(4)]
  var latest = sizes.map(size => List.filled(3 * size.width * size.height, u8(0)))
  for name in "a b c d e f g h i j k l m n o p q r".words() {
    kind = rng.below(sizes.size)
    latest[kind] = retouched(latest[kind], grain, edit rng)
    textures.push((name, sizes[kind], latest[kind]))
  }

  previous = build_with(textures)
  var finder = Finder(previous)
  for (_, dimensions, before) in textures {
    samples = retouched(before, grain, edit rng)
    artwork = Picture { dimensions, depth: 3, samples }
    expect finder.lender_for("new", artwork) == plain_nearest(previous, artwork)
  }
}
