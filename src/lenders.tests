import ./picture { Dimensions }

const square = Dimensions { width: 4, height: 4 }
const wide = Dimensions { width: 8, height: 4 }

// Each block is one shade of gray.
fn grays(shades: [u8]) -> List<u8> {
  List.filled_by(3 * 16 * shades.size, i => shades[i / 12 % shades.size])
}

fn build_with(textures: [(Str, Dimensions, List<u8>)]) -> Build {
  var made = Build.new()
  for (name, dimensions, samples) in textures {
    fits = Picture { dimensions, depth: 3, samples }.encode()
    made.add(name, dimensions, fits.map(fresh => fresh.block))
  }

  made
}

fn lender_of(previous: Build, name: Str, dimensions: Dimensions, samples: [u8]) -> Size? {
  var finder = Finder(previous)
  finder.lender_for(name, Picture { dimensions, depth: 3, samples })
}

test "the texture with the same name comes before a perfect match" {
  previous = build_with([("a", wide, grays([9, 9])), ("b", square, grays([200]))])
  expect lender_of(previous, "b", wide, grays([9, 9])) == 1
  expect lender_of(previous, "c", wide, grays([9, 9])) == 0
}

test "a texture of another name has to have exactly the same size" {
  previous = build_with([("a", wide, grays([9, 9]))])
  other = each(Dimensions { width: 4, height: 8 }, Dimensions { width: 7, height: 4 })
  expect lender_of(previous, "b", other, grays([9, 9])[..3 * other.width * other.height]) is none
  expect lender_of(Build.new(), "b", wide, grays([9, 9])) is none
}

test "the least total error wins, and a tie goes to the first name" {
  previous = build_with([
    ("a", wide, grays([50, 60])),
    ("b", wide, grays([53, 53])),
    ("c", wide, grays([47, 47])),
  ])

  expect lender_of(previous, "d", wide, grays([50, 50])) == 1
  expect lender_of(previous, "d", wide, grays([50, 49])) == 2
}
