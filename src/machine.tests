import ./compiler { Program }
import ./parser

// A packet has 4 bits of id, 2 + 2 of counts, 3 of first and 2 of count, and 11 for samples.
fn program() -> Program {
  compiler.compile(
    parser.parse(
      "packet 3 bytes report r \{ id: 0..9, a: repeat 0..3 of 0..7, b: repeat 0..3 of -1..7 or missing }"
    )
  )
}

fn numbers(list: [Int]) -> Values { list.map(number => Value.number(number)) }

const first_packet: List<u8> = [0b1001_10_10, 0b000_11_101, 0b110_1001_0]
const second_packet: List<u8> = [0b1001_10_10, 0b011_01_000, 0b0_0000000]

test "two series share a packet, and the next one carries on" {
  samples: List<Values> = [numbers([5]), numbers([6]), [:missing], numbers([-1])]
  context = numbers([0, 9, 2, 2])
  expect pack(program().pack, Record { context, samples }) == [first_packet, second_packet]
  expect unpack(program().unpack, first_packet)
    == Fragment { context, first: 0, samples: copy samples[..3] }
  expect unpack(program().unpack, second_packet)
    == Fragment { context, first: 3, samples: copy samples[3..] }
}

test "a report with no samples is one packet" {
  context = numbers([0, 1, 0, 0])
  expect pack(program().pack, Record { context, samples: [] }) == [[0b0001_00_00, 0]]
  expect unpack(program().unpack, [0b0001_00_00, 0]) == Fragment { context, first: 0, samples: [] }
}

test "a packet that pack couldn't have made is refused" {
  code = program().unpack
  expect unpack(code, first_packet[..each(0..3)]) fails :truncated
  expect unpack(code, [0b1010_00_00, 0]) fails :unused_code
  expect unpack(code, [0b1001_10_10, 0b100_01_000, 0]) fails :bad_window
  expect unpack(code, [0b1001_10_10, 0]) fails :bad_window
  expect unpack(code, [0b0001_00_00, 1]) fails :left_over
  expect unpack(code, second_packet + [0]) fails :left_over
  expect unpack(code, [0b1001_00_11, 0b000_11_000, 0, 0]) fails :oversized
}

test "any bytes are refused, or decode to samples that the context has" (bytes: [u8; 4]) {
  fragment = unpack(program().unpack, bytes[..each(0..=4)]) catch _ { return }
  [_, _, :number(a), :number(b)] = fragment.context else panic("the context has four values")
  expect fragment.first + fragment.samples.size <= a + b
}

// Reads two samples of a reading with the codes 0 to 12, where 13 is missing.
fn changing() -> Routine {
  scale = Scale { low: 0, high: 12, can_be_missing: true }
  sample: List<Instruction> = [
    :get_change(scale, Change { slot: 0, low: -1, high: 1 }),
    :decode(scale),
    :store("t"),
    :cut,
  ]
  Routine { code: List.filled(1, Instruction.cut) + sample + sample + [:end(2)] }
}

test "a change is added to its base, and a reading in full is accepted where one would have done" {
  fragment = unpack(changing(), [0b0_0101_1_10])
  expect fragment.samples == [numbers([5]), numbers([6])]
  expect fragment.flags.map(flag => flag.is_change) == [false, true]
  expect unpack(changing(), [0b0_0101_0_01, 0b10_000000]).samples == fragment.samples
}

test "a change with no base, with an unused code or that leaves the range is refused" {
  expect unpack(changing(), [0b1_01_1_01_00]) fails :no_base
  expect unpack(changing(), [0b0_1101_1_00]) fails :no_base
  expect unpack(changing(), [0b0_0101_1_11]) fails :unused_code
  expect unpack(changing(), [0b0_0000_1_00]) fails :out_of_range
  expect unpack(changing(), [0b0_1100_1_10]) fails :out_of_range
}

test "a reading is put as its flag and its change, and as its flag and its code" {
  var row = Sample {}
  put_reading(edit row, Scale { low: 0, high: 7 }, Change { slot: 0, low: -1, high: 0 }, 5, 6)
  expect row == Sample { in_full: [false, true, false, true], with_changes: [true, false] }
}
