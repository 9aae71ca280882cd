import ./samples { Sketch, build_of }

const plain = Sketch { is_wide: false, halves: [(0, 0); 4] }
const edited = Sketch { is_wide: false, halves: [(1, 0), (2, 2), (0, 0), (0, 0)] }

test "a patch gives exactly the new build's bytes" (before: [Sketch?; 5], after: [Sketch?; 5]) {
  (previous, next) = (build_of(before), build_of(after))
  expect apply(previous, between(previous, next)).bytes() == next.bytes()
}

test "the format, worked by hand" {
  (previous, next) = (build_of([plain, plain, plain]), build_of([none, plain, plain]))
  (old_digest, new_digest) = (sha256.sha256(previous.bytes()), sha256.sha256(next.bytes()))
  expect between(previous, next) == concat(["TXP1", old_digest, new_digest, [1, 2, 1], [0, 0]])
}

test "a patch is its overhead and the price of its edits" {
  (previous, next) = (build_of([plain, plain, none]), build_of([none, edited, edited]))
  expect between(previous, next).size == overhead(previous, next) + 10 + 18
}

// From 128 up, a count or a position in the layout takes a second byte.
test "the overhead is exact for hundreds of textures" (
  before: [Sketch?; 3],
  after: [Sketch?; 3],
  is_striped: Bool,
) {
  common = List.filled(each(126, 127, 128, 300), some(plain))
  kept = List.filled_by(common.size, i => if is_striped and i % 2 == 1 { none } else { common[i] })
  (previous, next) = (build_of(common + before), build_of(kept + after))
  base = unedited(previous, next)
  prices = List.filled_by(next.blocks.size, i => {
    (was, now) = (base.blocks[i], next.blocks[i])
    [0, 10, 18][Int(was.colors != now.colors) + Int(was.indexes != now.indexes)]
  })

  expect between(previous, next).size == overhead(previous, base) + prices.sum()
}

test "textures that haven't changed cost nothing each" {
  release = build_of(List.filled(100, some(plain)))
  expect between(release, release).size == 73
}

test "a patch applies to its own old build, and does nothing to its new one" {
  (previous, next) = (build_of([plain]), build_of([edited]))
  file = between(previous, next)
  expect apply(next, file) == next
  expect apply(build_of([plain, plain]), file) fails :wrong_build
}

test "a patch that's cut short, extended or has any bit flipped is refused" {
  previous = build_of([plain, plain, none])
  file = between(previous, build_of([none, edited, plain]))
  expect apply(previous, file + [0]) fails :damaged
  for offset in 0..file.size {
    expect apply(previous, file[..offset]) fails :damaged
    for bit in 0..8 {
      var flipped = copy file
      flipped[offset] ^= u8(1) << bit
      if 4 <= offset < 36 {
        expect apply(previous, flipped) fails :wrong_build
      } else {
        expect apply(previous, flipped) fails :damaged
      }
    }
  }
}

test "a texture can't be reused twice" {
  expect read_body(build_of([plain]), [2, 1, 0, 1, 0, 0, 0]) fails Damaged {}
}
