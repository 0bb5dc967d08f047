fn row(digits: Str) -> Bits { digits.bytes.map(digit => digit == '1') }

test "a sample that just fits stays, and one bit more starts a packet" {
  expect plan([4, 6, 1], 10) == [Window { first: 0, end: 2 }, Window { first: 2, end: 3 }]
  expect plan([4, 7, 3], 10) == [Window { first: 0, end: 1 }, Window { first: 1, end: 3 }]
}

const small = Frame { packet_bytes: 2, first_width: 2, count_width: 2, room: 8 }

test "each packet repeats the context, and says which samples it has" {
  expect small.split(row("1001"), [row("111"), row("00001"), row("11")])
    == [[0b1001_00_10, 0b111_00001], [0b1001_10_01, 0b11_000000]]
}

test "a report with no samples still sends its context" {
  expect small.split(row("1001"), []) == [[0b1001_00_00]]
}
