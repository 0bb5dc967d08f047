// The check that ends each packet of a `checked` schema. It's a CRC-16 that takes the highest bit
// first, with no final inversion. std's HighCrc gives the same numbers, but has no proofs.

part proofs/checksum

// The CRC of a schema's words, which each packet's CRC carries on from.
pub type Seed = u16

pub const initial: u16 = 0xffff
const polynomial: u16 = 0x1021

pub const check_bytes = 2

pub fn width(is_checked: Bool) -> Int {
  if is_checked { 8 * check_bytes } else { 0 }
}

// Returns the CRC of some earlier bytes followed by these, where `start` is that of the earlier
// ones.
pub fn crc(start: u16, bytes: [u8]) -> u16 {
  claim result == crc_of(start, bytes)

  var register = start
  for byte in bytes { register = after_byte(register, byte) }

  register
}

fn after_byte(start: u16, byte: u8) -> u16 {
  claim result == after_bits(start ^ (u16(byte) << 8), 8)

  var register = start ^ (u16(byte) << 8)
  for done in 0..8 {
    invariant register == after_bits(start ^ (u16(byte) << 8), done)

    register = after_bit(register)
  }

  register
}

fn after_bit(register: u16) -> u16 {
  if register >= 0x8000 { (register <<% 1) ^ polynomial } else { register <<% 1 }
}

// Whether a packet ends with the check of its other bytes.
pub spec fn passes(seed: Seed, packet: [u8]) -> Bool {
  end = packet.size - 2
  end >= 0 and 256 * Int(packet[end]) + packet[end + 1] == crc_of(seed, packet[..end])
}

pub fn with_check(seed: Seed, take body: List<u8>) -> List<u8> {
  claim passes(seed, result) and result[..result.size - check_bytes] == old body

  body.put_be16(crc(seed, body))
  body
}

pub fn verify(seed: Seed, packet: [u8]) -> Bool {
  claim result == passes(seed, packet)

  end = packet.size - check_bytes
  end >= 0 and packet.be16(end) == crc(seed, packet[..end])
}

// One flipped bit is such a difference.
pub spec fn differ_in_one_byte(sound: [u8], damaged: [u8]) -> Bool {
  any at in 0..sound.size { differ_only_at(sound, damaged, at) }
}

spec fn differ_only_at(sound: [u8], damaged: [u8], at: Int) -> Bool {
  sound.size == damaged.size
    and every other in 0..sound.size { (sound[other] != damaged[other]) == (other == at) }
}
