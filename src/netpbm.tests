test "a PPM may have comments, and samples that look like whitespace" {
  found = read("P6 # by hand\n2\t1\n# again\n255\n\n #abc")
  expect found.dimensions == Dimensions { width: 2, height: 1 }
  expect found.depth == 3 and found.samples == "\n #abc".bytes
}

test "a PAM that was written here reads back" {
  dimensions = Dimensions { width: 1, height: 2 }
  file = rgba_header(dimensions) + "rgbaRGBA"
  expect read(file) == Picture { dimensions, depth: 4, samples: "rgbaRGBA" }
}

test "a failure says what's wrong" {
  expect read(each("", "P3 1 1 255\n1 2 3", "GIF89a")) fails :unknown_format
  expect read(each("P6", "P6 0 1 255\n", "P6 -1 1 255\nabc", "P7\nWIDTH 1\n")) fails :bad_header
  expect read("P7\nWIDTH 1\nDEPTH 3\nMAXVAL 255\nENDHDR\nabc") fails :bad_header
  expect read("P6 1 1 65535\naabbcc") fails :unsupported_pixels
  expect read("P7\nWIDTH 1\nHEIGHT 1\nDEPTH 1\nMAXVAL 255\nENDHDR\na") fails :unsupported_pixels
  expect read("P7\nTUPLTYPE CMYK\n") fails :unsupported_pixels
  expect read(each("P6 1 1 255", "P6 1 1 255\nab", "P6 1 1 255\nabcd")) fails :wrong_size
  expect read("P6 4294967295 4294967295 255\nabc") fails :wrong_size
}

test "a PPM's comment may touch a word, and end with a carriage return" {
  header = each(
    "P6# by hand\n2 1\n255\n",
    "P6\n2 1# the size\n255\n",
    "P6\r# by hand\r2 1\r255\r",
    "P6\u{c}2\u{b}1 255\n",
  )

  expect read(header + "abcxyz").samples == "abcxyz".bytes
}

test "a comment can't end a header, and a PAM's runs to a line feed" {
  pam = "P7\nWIDTH 1\n#\rWIDTH 2\nHEIGHT 1\nDEPTH 3\nMAXVAL 255\nENDHDR"
  expect read(pam + "\nabc").dimensions.width == 1
  expect read(each("P6 1 1 255#ab\n", "P6 1 1 255#\nabc", pam + "#ab\n")) fails :bad_header
}

table Blank       | byte: u8 {
  space           | 32
  tab             | 9
  line_feed       | 10
  vertical_tab    | 11
  form_feed       | 12
  carriage_return | 13
}

type Filler = blank(Blank) | comment(text: List<u8>, ends_with_return: Bool)

fn Filler.bytes(self) -> List<u8> {
  match self {
    :blank(blank) => [blank.byte]
    :comment(text, ends_with_return) => concat([
      "#",
      text.filter(byte => byte is not '\r' | '\n'),
      if ends_with_return { "\r" } else { "\n" },
    ])
  }
}

test "a PPM is read whatever is between its words, and refused if it's a byte short" (
  gaps: [(Filler, List<Filler>); 3],
  last: Blank,
  samples: [u8; 6],
) {
  var file = copy "P6".bytes
  for i, (first, more) in gaps {
    file.extend(first.bytes() + more.flat_map(filler => filler.bytes()))
    file.extend(["2", "1", "255"][i])
  }

  file.push(last.byte)
  file.extend(samples)
  expect read(file) == Picture { dimensions: Dimensions { width: 2, height: 1 }, depth: 3, samples }
  expect read(file[..file.size - 1]) fails :wrong_size
}
