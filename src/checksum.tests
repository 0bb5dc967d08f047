import crc as catalog

const reference = catalog.HighCrc.of(0x1021, 16)

expect crc(initial, "123456789") == 0x29b1

test "the CRC is the one that std works out" (start: u16, bytes: List<u8>) {
  expect crc(start, bytes) == reference.update_raw(start, bytes)
}

test "the check goes last, with its high byte first" {
  expect with_check(crc(initial, "1234567"), ['8', '9']) == ['8', '9', 0x29, 0xb1]
}

test "a packet passes, until any one of its bits is flipped" (seed: Seed, body: [u8; 5]) {
  var packet = with_check(seed, copy body[..each(0, 1, 5)])
  expect verify(seed, packet)
  packet[each(0..packet.size)] ^= u8(1 << each(0..8))
  expect not verify(seed, packet)
}

test "a packet that's too short to have a check doesn't pass" (seed: Seed, byte: u8) {
  expect not verify(seed, []) and not verify(seed, [byte])
}
