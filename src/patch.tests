import ./model
import ./samples { Few, Sketch, build_of }

const plain = Sketch { is_wide: false, halves: [(0, 0); 4] }
const edited = Sketch { is_wide: false, halves: [(1, 0), (2, 2), (0, 0), (0, 0)] }
const wide = Sketch { is_wide: true, halves: [(0, 0), (1, 2), (0, 2), (2, 1)] }

test "a patch gives exactly the new build's bytes" (before: [Sketch?; 5], after: [Sketch?; 5]) {
  (previous, next) = (build_of(before), build_of(after))
  expect apply(previous, between(previous, next)).bytes() == next.bytes()
}

test "the format, worked by hand" {
  (previous, next) = (build_of([plain, plain, plain]), build_of([none, plain, plain]))
  (old_digest, new_digest) = (sha256.sha256(previous.bytes()), sha256.sha256(next.bytes()))
  expect between(previous, next) == concat(["TXP1", old_digest, new_digest, [1, 2, 1], [0, 0]])
}

test "a patch is its overhead and the price of its edits" {
  (previous, next) = (build_of([plain, plain, none]), build_of([none, edited, edited]))
  expect between(previous, next).size == overhead(previous, next) + 10 + 18
}

fn edits_price(base: Build, next: Build) -> Int {
  List.filled_by(next.blocks.size, i => model.price_of_edit(base.blocks[i], next.blocks[i])).sum()
}

// From 128 up, a count or a position in the layout takes a second byte.
test "the overhead is exact for hundreds of textures" (
  before: [Sketch?; 3],
  after: [Sketch?; 3],
  is_striped: Bool,
) {
  common = List.filled(each(126, 127, 128, 300), some(plain))
  kept = List.filled_by(common.size, i => if is_striped and i % 2 == 1 { none } else { common[i] })
  (previous, next) = (build_of(common + before), build_of(kept + after))
  base = unedited(previous, next)
  expect between(previous, next).size == overhead(previous, base) + edits_price(base, next)
}

test "textures that haven't changed cost nothing each" {
  release = build_of(List.filled(100, some(plain)))
  expect between(release, release).size == 73
}

test "a patch applies to its own old build, and does nothing to its new one" {
  (previous, next) = (build_of([plain]), build_of([edited]))
  file = between(previous, next)
  expect apply(next, file) == next
  expect apply(build_of([plain, plain]), file) fails :wrong_build
}

test "a patch that's cut short, has more than zeros after it or has any bit flipped is refused" {
  previous = build_of([plain, plain, none])
  file = if each(false, true) {
    between(previous, build_of([none, edited, wide]), Map.of_pairs([(1, 0)]))
  } else {
    between(previous, build_of([none, edited, plain]))
  }

  expect apply(previous, file + [1]) fails :damaged
  for offset in 0..file.size {
    expect apply(previous, file[..offset]) fails :damaged
    for bit in 0..8 {
      var flipped = copy file
      flipped[offset] ^= u8(1) << bit
      if 4 <= offset < 36 {
        expect apply(previous, flipped) fails :wrong_build
      } else {
        expect apply(previous, flipped) fails :damaged
      }
    }
  }
}

test "any number of zeros may follow a patch, and no other byte" (
  before: [Sketch?; 3],
  after: [Sketch?; 3],
  stray: u8,
) {
  (previous, next) = (build_of(before), build_of(after))
  (file, zeros) = (between(previous, next), List.filled(each(1, 2, 3, 19), u8(0)))
  expect apply(previous, file + zeros) == next
  expect apply(next, file + zeros) == next
  for offset in file.size..file.size + zeros.size {
    var spoiled = file + zeros
    spoiled[offset] = max(stray, 1)
    expect apply(previous, spoiled) fails :damaged
  }
}

test "a texture can't be reused twice" {
  expect read_body(build_of([plain]), [2, 1, 0, 1, 0, 0, 0]) fails Damaged {}
}

test "a texture that borrows, worked by hand" {
  (previous, next) = (build_of([none, plain, plain]), build_of([wide]))
  halves = [1, 2, 2, 1, 2].map(half => u64(half).le_bytes())
  expect between(previous, next, Map.of_pairs([(0, 1)]))[header_size..] == concat([
    [1, 2, 2, 1, 10],
    "texture000",
    [7, 0, 0, 0, 5, 0, 0, 0],
    concat([halves[0], halves[1], halves[2], halves[3]]),  // The lender has no second column.
    concat([[4 * 2 + 2, 0], halves[4], [0, 0]]),
  ])
}

// From 128 old textures up, naming a lender takes more than two bytes.
test "whatever borrows from whatever, a patch gives the new build, and its size is as priced" (
  before: [Sketch; 3],
  after: [(Sketch?, Few?); 5],
) {
  padding = List.filled(each(0, 124, 125, 127), some(plain))
  previous = build_of([none, none] + padding + before.map(sketch => some(sketch)))
  next = build_of(after.map(((sketch, _)) => sketch))
  var lenders = Map<Size, Size>(), saved = 0
  for position, texture in next.textures {
    if previous.find(texture.name, texture.dimensions) is none and after[position].1 is some(few) {
      lender = padding.size + few
      lenders[position] = lender
      saved += saving(previous, lender, texture.dimensions)
    }
  }

  file = between(previous, next, lenders)
  expect apply(previous, file).bytes() == next.bytes()
  expect overhead(previous, next, lenders) == overhead(previous, next) - saved
  expect file.size
    == overhead(previous, next, lenders) + edits_price(unedited(previous, next, lenders), next)
}

test "naming a lender takes two bytes, or a few more among over 127 textures" {
  (count, lender, naming) = each((1, 0, 2), (127, 126, 2), (128, 127, 3), (129, 128, 4))
  previous = build_of(List.filled(count, some(plain)))
  expect saving(previous, lender, Dimensions { width: 9, height: 1 }) == 16 - naming
}

test "a borrower is refused if it's enormous, is out of order or has no such lender" {
  previous = build_of([plain])
  (small, enormous) = ([u8(1), 0, 0, 0, 1, 0, 0, 0], [u8(0xff); 8])
  expect read_body(previous, concat([[1, 1, 1, 0, 1, 'a'], small, [0, 0]])) succeeds
  expect read_body(previous, concat([[1, 2, 1, 1, 1, 'a'], small, [0, 0]])) fails Damaged {}
  expect read_body(previous, concat([[2, 1, 0, 1, 1, 0, 1, 'a'], small, [0, 0]])) fails Damaged {}
  expect read_body(previous, concat([[1, 1, 1, 0, 1, 'a'], enormous, [0; 99]])) fails cursor.Error {
    ..,
  }
}
