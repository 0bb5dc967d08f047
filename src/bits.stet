// Numbers and bytes as rows of bits, with the highest bit first.

pub type Bits = List<Bool>

pub spec fn digits(number: Int, width: Int) -> [Bool] {
  claim result.size == max(width, 0)

  if width <= 0 { [] } else { digits(number / 2, width - 1) + [number % 2 == 1] }
}

pub spec fn value_of(bits: [Bool]) -> Int {
  claim 0 <= result < 1 << bits.size

  last = bits.last() else return 0
  2 * value_of(bits[..bits.size - 1]) + if last { 1 } else { 0 }
}

pub fn put(edit bits: Bits, number: Int, width: Int) {
  require 0 <= width <= 63 and 0 <= number < 1 << width
  claim bits == old bits + digits(number, width)

  if width == 0 { return }
  put(edit bits, number / 2, width - 1)
  bits.push(number % 2 == 1)
}

pub fn to_number(bits: [Bool]) -> Int {
  require bits.size <= 63
  claim result == value_of(bits)

  var number = 0
  for bit in bits {
    number = 2 * number + if bit { 1 } else { 0 }
  }

  number
}

// What `put` writes, `to_number` reads back.
pub proof fn number_reads_back(number: Int, width: Int) {
  require 0 <= width and 0 <= number < 1 << width
  claim value_of(digits(number, width)) == number
  decreases width

  if width > 0 { number_reads_back(number / 2, width - 1) }
}

proof fn bits_read_back(bits: [Bool]) {
  claim digits(value_of(bits), bits.size) == bits

  if bits.size > 0 { bits_read_back(bits[..bits.size - 1]) }
}

pub spec fn bits_in(bytes: [u8]) -> [Bool] {
  claim result.size == 8 * bytes.size

  last = bytes.last() else return []
  bits_in(bytes[..bytes.size - 1]) + digits(last, 8)
}

pub proof fn start_has_its_bits(bytes: [u8], count: Int) {
  require 0 <= count <= bytes.size
  claim bits_in(bytes[..count]) == bits_in(bytes)[..8 * count]
  decreases bytes.size

  if count < bytes.size { start_has_its_bits(bytes[..bytes.size - 1], count) }
}

// Whether these bytes are those bits, and then just enough zeros to fill the last byte.
pub spec fn spell(bytes: [u8], bits: [Bool]) -> Bool {
  bytes.size == (bits.size + 7) / 8
    and bits.is_prefix_of(bits_in(bytes))
    and every at in bits.size..8 * bytes.size { not bits_in(bytes)[at] }
}

// Fills the last byte with zeros.
pub fn to_bytes(bits: [Bool]) -> List<u8> {
  claim spell(result, bits)

  var padded = copy bits
  padded.grow_to(bits.size.round_up(8), false)

  var bytes = List<u8>()
  for at in 0..padded.size / 8 {
    invariant bytes.size == at and bits_in(bytes) == padded[..8 * at]

    byte = padded[8 * at..8 * at + 8]
    proof bits_read_back(byte)
    bytes.push(u8(to_number(byte)))
  }

  bytes
}

pub fn from_bytes(bytes: [u8]) -> Bits {
  claim result == bits_in(bytes)

  var bits: Bits = []
  for byte in bytes { put(edit bits, byte, 8) }

  bits
}
