import ./samples { Few }

const blank = Block { colors: 0, indexes: 0 }

fn written(before: [Block], after: [Block]) -> List<u8> {
  var output = List<u8>()
  put(before, after, edit output)
  output
}

fn applied(before: [Block], bytes: [u8]) -> List<Block> {
  var blocks = copy before, input = cursor.new(bytes)
  apply(edit blocks, edit input)
  expect input.is_at_end()
  blocks
}

test "the format, worked by hand" {
  after = [Block { colors: 7, indexes: 0 }, blank, Block { colors: 8, indexes: 9 }]
  bytes = written([blank; 3], after)
  expect bytes[..10] == [1, 0, 7, 0, 0, 0, 0, 0, 0, 0]
  expect bytes[10..28] == [11, 0, 8, 0, 0, 0, 0, 0, 0, 0, 9, 0, 0, 0, 0, 0, 0, 0]
  expect bytes[28..] == [0, 0]
}

test "edits have their prices, and read back" (pairs: List<(Few, Few, Few, Few)>) {
  before = pairs.map(pair => Block { colors: u64(pair.0), indexes: u64(pair.1) })
  after = pairs.map(pair => Block { colors: u64(pair.2), indexes: u64(pair.3) })
  price = pairs.sum(pair => [0, 10, 18][Int(pair.0 != pair.2) + Int(pair.1 != pair.3)])
  expect written(before, after).size == overhead(pairs.size) + price
  expect applied(before, written(before, after)) == after
}

test "edits at the edges of a page" {
  count = page_blocks + each(-1, 0, 1)
  before = List.filled(count, blank)
  var after = copy before
  for position in [0, count - 2, count - 1] { after[position] = Block { colors: 1, indexes: 2 } }
  expect written(before, after).size == overhead(count) + 3 * 18
  expect applied(before, written(before, after)) == after
}

test "an edit that's repeated, empty or past the end is refused" {
  second = written([blank; 2], [blank, Block { colors: 1, indexes: 0 }])
  expect applied([blank; 2], second[..10] + second) fails Damaged {}
  expect applied([blank; 2], [4, 0, 0, 0]) fails Damaged {}
  expect applied([blank], second) fails Damaged {}
}
