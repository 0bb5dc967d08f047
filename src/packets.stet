// Splits a report's bits into packets. Each packet is:
//
//   the whole context | its first sample's number | how many samples it has | those samples | zeros
//
// With `checked`, the check follows that. A packet's first sample is in full, and the others have
// their changes.
import ./bits { Bits }
import ./checksum { Seed }
import ./occupancy { Mark }
import ./schema { PacketBytes }

part proofs/packets

// A sample's bits. They're only kept twice if it has a change.
pub data Sample { in_full: Bits = [], with_changes: Bits? = none }

// The bits that are sent when the sample before this one is in the same packet.
pub fn Sample.following(self) -> [Bool] {
  if @with_changes is some(row) { row } else { @in_full }
}

pub fn Sample.put(edit self, number: Int, width: Int) {
  require 0 <= width <= 63 and 0 <= number < 1 << width

  bits.put(edit @in_full, number, width)
  if edit @with_changes is some(row) { bits.put(edit row, number, width) }
}

// Adds one number to the sample in full, and another to the sample with its changes.
pub fn Sample.put_either(edit self, number: Int, width: Int, change: Int, change_width: Int) {
  require 0 <= width <= 63 and 0 <= number < 1 << width
  require 0 <= change_width <= 63 and 0 <= change < 1 << change_width

  var row = @with_changes.take() else copy @in_full
  bits.put(edit row, change, change_width)
  @with_changes = row
  bits.put(edit @in_full, number, width)
}

// What all the packets of one kind of report have in common. `room` is the bits left for samples.
pub data Frame {
  packet_bytes: PacketBytes,
  first_width: Int,
  count_width: Int,
  room: Int,
  seed: Seed? = none,
}

// The most bits that a packet can have before its check.
pub fn Frame.body_bits(self) -> Int { 8 * @packet_bytes - checksum.width(@seed is not none) }

// Whether the context and each sample fit their share of a packet, each sample's number fits its
// width, and so does the count of any samples that could share a packet. `sizes` are those of the
// samples in full, and `following` are those with their changes.
pub spec fn Frame.has_room_for(self, context_size: Int, sizes: [Int], following: [Int]) -> Bool {
  0 <= @first_width <= 63
    and 0 <= @count_width <= 63
    and @room >= 0
    and context_size + @first_width + @count_width + @room <= @body_bits()
    and each_fits(sizes, following, @room)
    and sizes.size <= 1 << @first_width
    and every end in 0..=sizes.size {
      every first in 0..=end {
        if following[first..end].sum() <= @room { end - first < 1 << @count_width }
      }
    }
}

pub spec fn each_fits(sizes: [Int], following: [Int], room: Int) -> Bool {
  following.size == sizes.size and every at, size in sizes { following[at] <= size <= room }
}

// The samples of one packet are first..end.
pub data Window { first: Size, end: Size } where first <= end

// Whether each of `count` samples is in exactly one window, in order, and no window is empty unless
// there are no samples.
pub spec fn tiles(windows: [Window], count: Int) -> Bool {
  windows.size > 0
    and windows[0].first == 0
    and windows[windows.size - 1].end == count
    and (every window in windows {
      window.end <= count and (count == 0 or window.first < window.end)
    })
    and every at in 1..windows.size { windows[at].first == windows[at - 1].end }
}

// The bits that the samples first..end take in a packet of their own.
pub spec fn bits_used(sizes: [Int], following: [Int], first: Int, end: Int) -> Int {
  require 0 <= first <= end <= sizes.size and following.size == sizes.size

  if first == end { 0 } else { sizes[first] + following[first + 1..end].sum() }
}

// Decides which samples share a packet, from their sizes in full and with their changes.
pub fn plan(sizes: [Size], following: [Size], room: Int) -> List<Window> {
  proved require room >= 0 and each_fits(sizes, following, room)
  claim tiles(result, sizes.size)
  claim every window in result {
    bits_used(sizes, following, window.first, window.end) <= room
  }

  // A sample only starts a packet if it doesn't fit in the one before, with its changes.
  claim every window in result {
    window.end == sizes.size or bits_used(sizes, following, window.first, window.end + 1) > room
  }

  // Changes never cost a packet.
  claim result.size <= occupancy.packet_count(sizes, room)
  claim if following == sizes { result.size == occupancy.packet_count(sizes, room) }

  var windows = List<Window>(), first: Size = 0, used = 0
  for at, size in sizes {
    invariant (first < at or first == 0) and used == bits_used(sizes, following, first, at)
    invariant 0 <= used <= room
      and occupancy.after_each(occupancy.empty.mark(), sizes[..at], room).used >= 0
    invariant occupancy.within(
      Mark { packets: windows.size + 1, used },
      occupancy.after_each(occupancy.empty.mark(), sizes[..at], room),
    )
    invariant if following == sizes {
      occupancy.after_each(occupancy.empty.mark(), sizes[..at], room)
        == Mark { packets: windows.size + 1, used }
    }

    if following[at] > room - used {
      windows.push(Window { first, end: at })
      first = at
      used = 0
    }

    used += if at == first { size } else { following[at] }
  }

  windows.push(Window { first, end: sizes.size })
  windows
}

// The bits of some samples, in a packet that starts with the first of them.
pub spec fn as_sent(samples: [Sample]) -> [Bits] {
  range_list(0, samples.size).map(at => {
    if at == 0 { samples[at].in_full } else { samples[at].following() }
  })
}

pub spec fn joined(samples: [Bits]) -> [Bool] {
  claim result.size == samples.sum(sample => sample.size)

  last = samples.last() else return []
  joined(samples[..samples.size - 1]) + last
}

pub spec fn contents(frame: Frame, context: [Bool], first: Int, samples: [Bits]) -> [Bool] {
  context
    + bits.digits(first, frame.first_width)
    + bits.digits(samples.size, frame.count_width)
    + joined(samples)
}

// A packet without its check, if it has one.
pub spec fn Frame.body_of(self, packet: [u8]) -> [u8] {
  if @seed is none { packet } else { packet[..max(packet.size - checksum.check_bytes, 0)] }
}

// Whether a packet has the whole context and these samples, each of them whole, then the right
// check if the frame has a seed, and nothing else.
pub spec fn Frame.carries(
  self,
  packet: [u8],
  context: [Bool],
  first: Int,
  samples: [Bits],
) -> Bool {
  packet.size <= @packet_bytes
    and @first_width >= 0
    and 0 <= first < 1 << @first_width
    and @count_width >= 0
    and samples.size < 1 << @count_width
    and bits.spell(@body_of(packet), contents(self, context, first, samples))
    and if @seed is some(seed) { checksum.passes(seed, packet) } else { true }
}

// Whether each sample is in exactly one of these packets, which have a window each.
pub spec fn Frame.shares_out(
  self,
  packets: [List<u8>],
  windows: [Window],
  context: [Bool],
  samples: [Sample],
) -> Bool {
  packets.size == windows.size and tiles(windows, samples.size) and every at, window in windows {
    @carries(packets[at], context, window.first, as_sent(samples[window.first..window.end]))
  }
}

fn Frame.packet(self, context: [Bool], first: Int, samples: [Sample]) -> List<u8> {
  spec sent = as_sent(samples)
  proved require context.size + @first_width + @count_width + joined(sent).size <= @body_bits()
  claim @carries(result, context, first, sent)

  var row = copy context
  bits.put(edit row, first, @first_width)
  bits.put(edit row, samples.size, @count_width)
  for at, sample in samples {
    invariant row
      == contents(self, context, first, sent)[..context.size + @first_width + @count_width]
        + joined(sent[..at])

    row.extend(if at == 0 { sample.in_full } else { sample.following() })
  }

  body = bits.to_bytes(row)
  if @seed is some(seed) { checksum.with_check(seed, body) } else { body }
}

pub fn Frame.split(self, context: [Bool], samples: [Sample]) -> List<List<u8>> {
  require context.size + @first_width + @count_width + @room <= @body_bits()
  proved require @has_room_for(
    context.size,
    samples.map(sample => sample.in_full.size),
    samples.map(sample => sample.following().size),
  )
  claim never panics except ["deep recursion"]
  claim every packet in result { packet.size <= @packet_bytes }
  claim any windows: List<Window> { @shares_out(result, windows, context, samples) }
  claim result.size <= occupancy.packet_count(samples.map(sample => sample.in_full.size), @room)

  sizes: List<Size> = samples.map(sample => sample.in_full.size)
  following: List<Size> = samples.map(sample => sample.following().size)
  windows = plan(sizes, following, @room)
  prove every window in windows { @can_hold(samples[window.first..window.end]) } by {
    window_fits(self, context.size, samples, sizes, following, window)
  }

  packets = windows.map(window => @packet(context, window.first, samples[window.first..window.end]))
  prove @shares_out(packets, windows, context, samples)
  packets
}
