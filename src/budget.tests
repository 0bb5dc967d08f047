import ./parser

fn budget_for(packet_bytes: Int, fields: Str) -> Budget {
  whole = parser.parse("packet {packet_bytes} bytes report r \{ {fields} }")
  of(whole, whole.reports[0])
}

test "the context and the numbering come out of every packet" {
  // 80 bits, less 8 of context, 7 for the first of 100 and 3 for a count of up to 6.
  expect budget_for(10, "id: 0..255, levels: repeat 100 of 0..1023") == Budget {
    context: BitRange { least: 8, most: 8 },
    frame: Frame { packet_bytes: 10, first_width: 7, count_width: 3, room: 62 },
    most_packets: 17,
  }
}

test "a report with no samples has no numbering, and may fill its one packet" {
  found = budget_for(1, "id: 0..255")
  expect found.frame == Frame { packet_bytes: 1, first_width: 0, count_width: 0, room: 0 }
  expect found.most_packets == 1
}

test "series share packets" {
  expect budget_for(4, "a: repeat 4 of 0..255, b: repeat 2 of 0..255").most_packets == 2
}

test "the worst alternative is the one with the most packets, and not the most bits" {
  // There's room for 26 bits. `many` has 48 in all, and `wide` 42, but no two of those fit.
  fields = "m: choice \{ many: repeat 6 of 0..255, wide: repeat 3 of 0..16383, nothing }"
  expect budget_for(4, fields).most_packets == 3
}

test "a context or a sample that's one bit too large is refused" {
  expect budget_for(1, "id: 0..256") fails DoesNotFit {
    what: "the context of r",
    bits: 9,
    packet_bits: 8,
  }

  expect budget_for(1, "id: 0..7, x: once 0..15").frame.room == 4
  expect budget_for(1, "id: 0..7, x: once 0..16") fails DoesNotFit {
    what: "a sample of r.x, with its context,",
    bits: 9,
    packet_bits: 8,
  }
}

test "a report fits in the packet that its refusal asks for" {
  // A larger packet has room for more of the 1-bit samples, so its count is wider too.
  fields = "id: 0..63, levels: repeat 0..500 of \{ a: optional 0..999999999999999999 }"
  expect budget_for(each(1..=11), fields) fails DoesNotFit { bits: 91, .. }
  expect budget_for(12, fields) succeeds
}
