fn row(digits: Str) -> Bits { digits.bytes.map(digit => digit == '1') }

fn plain(digits: Str) -> Sample { Sample { in_full: row(digits) } }

test "a sample that just fits stays, and one bit more starts a packet" {
  expect plan([4, 6, 1], [4, 6, 1], 10)
    == [Window { first: 0, end: 2 }, Window { first: 2, end: 3 }]
  expect plan([4, 7, 3], [4, 7, 3], 10)
    == [Window { first: 0, end: 1 }, Window { first: 1, end: 3 }]
}

const small = Frame { packet_bytes: 2, first_width: 2, count_width: 2, room: 8 }

test "each packet repeats the context, and says which samples it has" {
  expect small.split(row("1001"), [plain("111"), plain("00001"), plain("11")])
    == [[0b1001_00_10, 0b111_00001], [0b1001_10_01, 0b11_000000]]
}

test "a report with no samples still sends its context" {
  expect small.split(row("1001"), []) == [[0b1001_00_00]]
}

test "a sample joins a packet with its changes, and starts one in full" {
  samples = ["001", "010", "011", "100"].map(digits => Sample {
    in_full: row("0{digits}"),
    with_changes: row("11"),
  })

  expect small.split(row("1001"), samples)
    == [[0b1001_00_11, 0b0001_11_11], [0b1001_11_01, 0b0100_0000]]
}

test "the bits before and after a change are in both forms of a sample" {
  var sample = Sample {}
  sample.put(2, 2)
  expect sample == plain("10")
  sample.put_either(0, 3, 1, 1)
  sample.put(1, 2)
  sample.put_either(0, 3, 3, 2)
  expect sample == Sample { in_full: row("1000001000"), with_changes: row("1010111") }
}
