import ./samples { Sketch, build_of }

const small = Dimensions { width: 3, height: 2 }

fn named(names: [Str]) -> Build {
  var made = Build.new()
  for name in names {
    made.add(name, small, [Block { colors: 0x0201, indexes: 9 }])
  }

  made
}

test "the format, worked by hand" {
  file = named(["a"]).bytes()
  expect file[..15] == ['T', 'X', 'B', '1', 1, 1, 'a', 3, 0, 0, 0, 2, 0, 0, 0]
  expect file[15..] == [1, 2, 0, 0, 0, 0, 0, 0, 9, 0, 0, 0, 0, 0, 0, 0]
}

test "a build reads back" (sketches: [Sketch?; 5]) {
  expect read(build_of(sketches).bytes()) == build_of(sketches)
}

test "a texture is found by its name and its size" {
  release = named(["a", "b", "d"])
  expect release.find("a", small) == 0 and release.find("d", small) == 2
  expect release.find(each("", "c", "e"), small) is none
  expect release.find("b", Dimensions { width: 2, height: 3 }) is none
}

test "a file that's too short or too long is refused" {
  file = named(["a", "b"]).bytes()
  for size in 0..file.size { expect read(file[..size]) fails Damaged {} }
  expect read(file + [0]) fails Damaged {}
}

test "a name that's repeated, out of order or not UTF-8 is refused" {
  var file = named(["a", "b"]).bytes()
  file[6] = each('b', 'c', 0xff)
  expect read(file) fails Damaged {}
}

test "an empty or enormous texture is refused" {
  var file = named(["a"]).bytes()
  file[7..15].fill(each(0, 0xff))
  expect read(file) fails Damaged {}
}
