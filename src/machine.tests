import ./compiler { Program }
import ./parser

// A packet has 4 bits of id, 2 + 2 of counts, 3 of first and 2 of count, and 11 for samples.
fn program() -> Program {
  compiler.compile(
    parser.parse(
      "packet 3 bytes report r \{ id: 0..9, a: repeat 0..3 of 0..7, b: repeat 0..3 of -1..7 or missing }"
    )
  )
}

fn numbers(list: [Int]) -> Values { list.map(number => Value.number(number)) }

const first_packet: List<u8> = [0b1001_10_10, 0b000_11_101, 0b110_1001_0]
const second_packet: List<u8> = [0b1001_10_10, 0b011_01_000, 0b0_0000000]

test "two series share a packet, and the next one carries on" {
  samples: List<Values> = [numbers([5]), numbers([6]), [:missing], numbers([-1])]
  context = numbers([0, 9, 2, 2])
  expect pack(program().pack, Record { context, samples }) == [first_packet, second_packet]
  expect unpack(program().unpack, first_packet)
    == Fragment { context, first: 0, samples: copy samples[..3] }
  expect unpack(program().unpack, second_packet)
    == Fragment { context, first: 3, samples: copy samples[3..] }
}

test "a report with no samples is one packet" {
  context = numbers([0, 1, 0, 0])
  expect pack(program().pack, Record { context, samples: [] }) == [[0b0001_00_00, 0]]
  expect unpack(program().unpack, [0b0001_00_00, 0]) == Fragment { context, first: 0, samples: [] }
}

test "a packet that pack couldn't have made is refused" {
  code = program().unpack
  expect unpack(code, first_packet[..each(0..3)]) fails :truncated
  expect unpack(code, [0b1010_00_00, 0]) fails :unused_code
  expect unpack(code, [0b1001_10_10, 0b100_01_000, 0]) fails :bad_window
  expect unpack(code, [0b1001_10_10, 0]) fails :bad_window
  expect unpack(code, [0b0001_00_00, 1]) fails :left_over
  expect unpack(code, second_packet + [0]) fails :left_over
  expect unpack(code, [0b1001_00_11, 0b000_11_000, 0, 0]) fails :oversized
}

test "any bytes are refused, or decode to samples that the context has" (bytes: [u8; 4]) {
  fragment = unpack(program().unpack, bytes[..each(0..=4)]) catch _ { return }
  [_, _, :number(a), :number(b)] = fragment.context else panic("the context has four values")
  expect fragment.first + fragment.samples.size <= a + b
}
