// Splits a report's bits into packets. Each packet is:
//
//   the whole context | its first sample's number | how many samples it has | those samples | zeros
//
// With `checked`, the check follows that.
import ./bits { Bits }
import ./checksum { Seed }
import ./fill { Mark }
import ./schema { PacketBytes }

// What all the packets of one kind of report have in common. `room` is the bits left for samples.
pub data Frame {
  packet_bytes: PacketBytes,
  first_width: Int,
  count_width: Int,
  room: Int,
  seed: Seed? = none,
}

// The most bits that a packet can have before its check.
pub fn Frame.body_bits(self) -> Int { 8 * @packet_bytes - checksum.width(@seed is not none) }

// Whether the context and each sample fit their share of a packet, each sample's number fits its
// width, and so does the count of any samples that could share a packet.
pub spec fn Frame.has_room_for(self, context_size: Int, sizes: [Int]) -> Bool {
  0 <= @first_width <= 63
    and 0 <= @count_width <= 63
    and @room >= 0
    and context_size + @first_width + @count_width + @room <= @body_bits()
    and (every size in sizes { size <= @room })
    and sizes.size <= 1 << @first_width
    and every end in 0..=sizes.size {
      every first in 0..=end {
        if sizes[first..end].sum() <= @room { end - first < 1 << @count_width }
      }
    }
}

// The samples of one packet are first..end.
pub data Window { first: Size, end: Size } where first <= end

// Whether each of `count` samples is in exactly one window, in order, and no window is empty unless
// there are no samples.
pub spec fn tiles(windows: [Window], count: Int) -> Bool {
  windows.size > 0
    and windows[0].first == 0
    and windows[windows.size - 1].end == count
    and (every window in windows {
      window.end <= count and (count == 0 or window.first < window.end)
    })
    and every at in 1..windows.size { windows[at].first == windows[at - 1].end }
}

// Decides which samples share a packet, from their sizes in bits.
pub fn plan(sizes: [Size], room: Int) -> List<Window> {
  require room >= 0 and sizes.all(size => size <= room)
  claim tiles(result, sizes.size)
  claim every window in result { sizes[window.first..window.end].sum() <= room }
  claim result.size == fill.packet_count(sizes, room)

  var windows = List<Window>(), first: Size = 0, used = 0
  for at, size in sizes {
    invariant first <= at and used == sizes[first..at].sum() and used <= room
    invariant fill.after_each(fill.empty.mark(), sizes[..at], room)
      == Mark { packets: windows.size + 1, used }

    if size > room - used {
      windows.push(Window { first, end: at })
      first = at
      used = 0
    }

    used += size
  }

  windows.push(Window { first, end: sizes.size })
  windows
}

pub spec fn joined(samples: [Bits]) -> [Bool] {
  claim result.size == samples.sum(sample => sample.size)

  last = samples.last() else return []
  joined(samples[..samples.size - 1]) + last
}

pub spec fn contents(frame: Frame, context: [Bool], first: Int, samples: [Bits]) -> [Bool] {
  context
    + bits.digits(first, frame.first_width)
    + bits.digits(samples.size, frame.count_width)
    + joined(samples)
}

// A packet without its check, if it has one.
pub spec fn Frame.body_of(self, packet: [u8]) -> [u8] {
  if @seed is none { packet } else { packet[..max(packet.size - checksum.check_bytes, 0)] }
}

// Whether a packet has the whole context and these samples, each of them whole, then the right
// check if the frame has a seed, and nothing else.
pub spec fn Frame.carries(
  self,
  packet: [u8],
  context: [Bool],
  first: Int,
  samples: [Bits],
) -> Bool {
  packet.size <= @packet_bytes
    and @first_width >= 0
    and 0 <= first < 1 << @first_width
    and @count_width >= 0
    and samples.size < 1 << @count_width
    and bits.spell(@body_of(packet), contents(self, context, first, samples))
    and if @seed is some(seed) { checksum.passes(seed, packet) } else { true }
}

// Whether each sample is in exactly one of these packets, which have a window each.
pub spec fn Frame.shares_out(
  self,
  packets: [List<u8>],
  windows: [Window],
  context: [Bool],
  samples: [Bits],
) -> Bool {
  packets.size == windows.size and tiles(windows, samples.size) and every at, window in windows {
    @carries(packets[at], context, window.first, samples[window.first..window.end])
  }
}

fn Frame.packet(self, context: [Bool], first: Int, samples: [Bits]) -> List<u8> {
  proved require context.size + @first_width + @count_width + joined(samples).size <= @body_bits()
  claim @carries(result, context, first, samples)

  var row = copy context
  bits.put(edit row, first, @first_width)
  bits.put(edit row, samples.size, @count_width)
  for at, sample in samples {
    invariant row
      == contents(self, context, first, samples)[..context.size + @first_width + @count_width]
        + joined(samples[..at])

    row.extend(sample)
  }

  body = bits.to_bytes(row)
  if @seed is some(seed) { checksum.with_check(seed, body) } else { body }
}

pub fn Frame.split(self, context: [Bool], samples: [Bits]) -> List<List<u8>> {
  require context.size + @first_width + @count_width + @room <= @body_bits()
  proved require @has_room_for(context.size, samples.map(sample => sample.size))
  claim never panics except ["deep recursion"]
  claim every packet in result { packet.size <= @packet_bytes }
  claim any windows: List<Window> { @shares_out(result, windows, context, samples) }
  claim result.size == fill.packet_count(samples.map(sample => sample.size), @room)

  windows = plan(samples.map(sample => sample.size), @room)
  packets = windows.map(window => @packet(context, window.first, samples[window.first..window.end]))
  prove @shares_out(packets, windows, context, samples)
  packets
}
