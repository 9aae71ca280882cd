test "the format, worked by hand" {
  colors = pack_colors([0, 255, 10, 255], [150, 0, 11, 255])
  expect colors.le_bytes() == [0, 255, 10, 255, 150, 0, 11, 255]

  // The first four pixels have the indexes 0, 15, 7 and 8.
  [red, green, blue, alpha] = Block { colors, indexes: 0x87f0 }.decode()
  expect red[..4] == [0, 150, 70, 80]
  expect green[..4] == [255, 0, 136, 119]
  expect blue[..4] == [10, 11, 10, 11]
  expect alpha == [255; area]
}

test "each pixel has its own four bits" (indexes: [Index; area]) {
  var row = [u8(0); area], packed = u64(0)
  for k, index in indexes {
    row[k] = index
    packed |= u64(index) << (4 * k)
  }

  expect pack_indexes(row) == packed
  expect unpack_indexes(packed) == indexes
}
