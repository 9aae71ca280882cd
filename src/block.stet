// The block format. A block stands for 4x4 pixels in 16 bytes, and has two halves of 8 bytes:
//
//   colors   two colors, the start and the end, each as red, green, blue and alpha bytes
//   indexes  4 bits for each pixel, row by row, with the first pixel in the first byte's low bits
//
// Each channel of a pixel with index i is (start * (15 - i) + end * i + 7) / 15, rounded down.

pub const side = 4
pub const area = side * side
pub const channel_count = 4
pub const max_index = 15
pub const encoded_size = 16

pub type Channel = Int where 0 <= it < channel_count
pub type Color = [u8; channel_count]
pub type Index = u8 where it <= max_index

// One channel of a block's pixels. Loops over a row become vector instructions.
pub type Row = [u8; area]

// Each half holds its bytes in little-endian order.
pub data Block { colors: u64, indexes: u64 }

pub inline fn pack_colors(start: Color, end: Color) -> u64 {
  u64(start.load_le32(0)) | (u64(end.load_le32(0)) << 32)
}

pub inline fn start_of(colors: u64, channel: Channel) -> u8 { u8.wrap(colors >> (8 * channel)) }

pub inline fn end_of(colors: u64, channel: Channel) -> u8 { u8.wrap(colors >> (32 + 8 * channel)) }

pub inline fn pack_indexes(indexes: Row) -> u64 {
  u64(gather_nibbles(indexes.load_le64(0))) | (u64(gather_nibbles(indexes.load_le64(8))) << 32)
}

pub inline fn unpack_indexes(packed: u64) -> [Index; area] {
  claim every k in 0..area { result[k] == index_of(packed, k) }

  var bytes = [u8(0); area], indexes: [Index; area] = [0; area]
  bytes.store_le64(0, spread_nibbles(u32.wrap(packed)))
  bytes.store_le64(8, spread_nibbles(u32(packed >> 32)))
  for k in 0..area { indexes[k] = bytes[k] & max_index }
  indexes
}

// Moves each group of four bits to the low half of a byte of its own.
inline fn spread_nibbles(nibbles: u32) -> u64 {
  claim gather_nibbles(result) == nibbles by bits

  var word = u64(nibbles)
  word = (word | (word <<% 16)) & 0x0000_ffff_0000_ffff
  word = (word | (word <<% 8)) & 0x00ff_00ff_00ff_00ff
  (word | (word <<% 4)) & 0x0f0f_0f0f_0f0f_0f0f
}

inline fn gather_nibbles(bytes: u64) -> u32 {
  var word = (bytes | (bytes >> 4)) & 0x00ff_00ff_00ff_00ff
  word = (word | (word >> 8)) & 0x0000_ffff_0000_ffff
  u32.wrap(word | (word >> 16))
}

inline fn blend(start: u8, end: u8, index: Index) -> u8 {
  claim min(start, end) <= result <= max(start, end)
  claim if index == 0 { result == start }
  claim if index == max_index { result == end }

  u8((u16(start) * u16(max_index - index) + u16(end) * u16(index) + 7) / max_index)
}

// Returns the pixels that a player sees.
pub inline fn Block.decode(self) -> [Row; channel_count] {
  claim every channel in 0..channel_count {
    every k in 0..area { result[channel][k] == @shown(k, channel) }
  }

  indexes = unpack_indexes(@indexes)
  var channels = [[u8(0); area]; channel_count]
  for channel in 0..channel_count {
    (start, end) = (start_of(@colors, channel), end_of(@colors, channel))
    for k in 0..area { channels[channel][k] = blend(start, end, indexes[k]) }
  }

  channels
}

// ## The format, as the claims describe it

// One channel of the kth pixel.
pub spec fn Block.shown(self, k: Int, channel: Int) -> Int {
  require 0 <= k < 16, 0 <= channel < 4

  (start, end) = (@colors.le_bytes()[channel], @colors.le_bytes()[4 + channel])
  index = index_of(@indexes, k)
  (start * (15 - index) + end * index + 7) / 15
}

spec fn index_of(indexes: u64, k: Int) -> Int {
  require 0 <= k < 16

  Int((indexes >> (4 * k)) & 15)
}
