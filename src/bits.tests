test "numbers are written highest bit first, across bytes, and padded with zeros" {
  var row: Bits = []
  put(edit row, 0b101, 3)
  put(edit row, 0, 0)
  put(edit row, 0b1100_0011, 8)
  expect to_bytes(row) == [0b1011_1000, 0b0110_0000]
  expect to_number(from_bytes([0b1011_1000, 0b0110_0000])[3..11]) == 0b1100_0011
}

test "the widest number reads back" {
  var row: Bits = []
  put(edit row, Int.max_value(), 63)
  expect to_number(row) == Int.max_value()
}

test "bytes read back" (bytes: List<u8>) { expect to_bytes(from_bytes(bytes)) == bytes }
