// Reads binary PPM and PAM pictures with 8-bit RGB or RGBA pixels, and writes PAM.
import ./picture { Depth, Dimensions, Length, Picture }

pub table Unreadable | message: Str {
  unknown_format     | "it isn't a binary PPM or PAM picture"
  bad_header         | "its header is damaged"
  unsupported_pixels | "its pixels aren't 8-bit RGB or RGBA"
  wrong_size         | "its size doesn't match its header"
}

const whitespace = ascii_set_where(c => c is ' ' | '\t'..='\r')
const word_ends = ascii_set_where(c => c is '#' or whitespace.has(c))
const ppm_line_ends = ascii_set("\r\n")
const pam_line_ends = ascii_set("\n")

data Header { width: Int, height: Int, depth: Int, max_value: Int }

pub fn read(file: [u8]) -> Picture fails Unreadable {
  claim never panics

  var scanner = Scanner { rest: file, line_ends: pam_line_ends }
  header = match scanner.word() {
    "P6" => scanner.ppm_header()
    "P7" => scanner.pam_header()
    else => fail :unknown_format
  }

  width = Length.of(header.width) else fail :bad_header
  height = Length.of(header.height) else fail :bad_header
  depth = Depth.of(header.depth) else fail :unsupported_pixels
  if header.max_value != 255 { fail :unsupported_pixels }

  // Just one byte of whitespace ends the header, since the first sample may look like another.
  if scanner.rest.starts_with("#") { fail :bad_header }
  samples = scanner.rest.slice(1, scanner.rest.size) else fail :wrong_size
  if (width * depth).checked_mul(height) != samples.size { fail :wrong_size }
  Picture { dimensions: Dimensions { width, height }, depth, samples }
}

// Returns what goes before the RGBA samples in a PAM file.
pub fn rgba_header(dimensions: Dimensions) -> Text {
  "P7\nWIDTH {dimensions.width}\nHEIGHT {dimensions.height}\n"
    + "DEPTH 4\nMAXVAL 255\nTUPLTYPE RGB_ALPHA\nENDHDR\n"
}

// A comment runs from a # to one of `line_ends`.
type Scanner { rest: [u8], line_ends: AsciiSet }

fn Scanner.ppm_header(edit self) -> Header fails Unreadable {
  @line_ends = ppm_line_ends
  width = @number()
  height = @number()
  Header { width, height, depth: 3, max_value: @number() }
}

fn Scanner.pam_header(edit self) -> Header fails Unreadable {
  // A field that's left out stays 0, which `read` refuses.
  var header = Header { width: 0, height: 0, depth: 0, max_value: 0 }
  loop {
    match @word() {
      "WIDTH" => header.width = @number()
      "HEIGHT" => header.height = @number()
      "DEPTH" => header.depth = @number()
      "MAXVAL" => header.max_value = @number()
      "TUPLTYPE" => if @word() is not "RGB" | "RGB_ALPHA" { fail :unsupported_pixels }
      "ENDHDR" => return header
      else => fail :bad_header
    }
  }
}

fn Scanner.number(edit self) -> Int fails Unreadable {
  @word().parse_digits(10) else fail :bad_header
}

// Returns the next word after any whitespace and comments. It's empty at the end of the file.
fn Scanner.word(edit self) -> [u8] {
  loop {
    @rest = @rest[@rest.skip(0, whitespace)..]
    if not @rest.starts_with("#") { break }
    @rest = @rest[(@rest.find_in(@line_ends) else @rest.size)..]
  }

  word = @rest[..@rest.find_in(word_ends) else @rest.size]
  @rest = @rest[word.size..]
  word
}
