// No step of the CRC takes two registers to the same one, so a change in one byte reaches its end.
part of checksum

spec fn crc_of(start: u16, bytes: [u8]) -> u16 {
  last = bytes.last() else return start
  after_byte(crc_of(start, bytes[..bytes.size - 1]), last)
}

spec fn after_bits(start: u16, count: Int) -> u16 {
  if count <= 0 { start } else { after_bit(after_bits(start, count - 1)) }
}

pub proof fn changed_byte_is_caught(seed: Seed, sound: [u8], damaged: [u8]) {
  require passes(seed, sound) and differ_in_one_byte(sound, damaged)
  claim not passes(seed, damaged)

  end = sound.size - check_bytes
  prove every at in 0..sound.size {
    if differ_only_at(sound, damaged, at) { not passes(seed, damaged) }
  } by {
    change_reaches_the_end(seed, sound[..end], damaged[..end], at)
  }
}

proof fn change_reaches_the_end(start: u16, sound: [u8], damaged: [u8], at: Int) {
  require at >= 0 and differ_only_at(sound, damaged, at)
  claim (crc_of(start, sound) != crc_of(start, damaged)) == (at < sound.size)
  decreases sound.size

  if sound.size == 0 { return }
  last = sound.size - 1
  change_reaches_the_end(start, sound[..last], damaged[..last], at)
  step_keeps_a_change(
    crc_of(start, sound[..last]),
    crc_of(start, damaged[..last]),
    sound[last],
    damaged[last],
  )
}

proof fn step_keeps_a_change(start: u16, other_start: u16, byte: u8, other_byte: u8) {
  claim if (start == other_start) != (byte == other_byte) {
    after_byte(start, byte) != after_byte(other_start, other_byte)
  }

  bits_keep_a_change(start ^ (u16(byte) << 8), other_start ^ (u16(other_byte) << 8), 8)
}

proof fn bits_keep_a_change(start: u16, other_start: u16, count: Int) {
  claim if start != other_start { after_bits(start, count) != after_bits(other_start, count) }
  decreases count

  if count > 0 { bits_keep_a_change(start, other_start, count - 1) }
}
