// Splits a report's bits into packets. Each packet is:
//
//   the whole context | its first sample's number | how many samples it has | those samples | zeros
import ./bits { Bits }
import ./fill { Mark }
import ./schema { PacketBytes }

// What all the packets of one kind of report have in common. `room` is the bits left for samples.
pub data Frame { packet_bytes: PacketBytes, first_width: Int, count_width: Int, room: Int }

// Whether the context and each sample fit their share of a packet, each sample's number fits its
// width, and so does the count of any samples that could share a packet.
pub spec fn Frame.has_room_for(self, context_size: Int, sizes: [Int]) -> Bool {
  0 <= @first_width <= 63
    and 0 <= @count_width <= 63
    and @room >= 0
    and context_size + @first_width + @count_width + @room <= 8 * @packet_bytes
    and (every size in sizes { size <= @room })
    and sizes.size <= 1 << @first_width
    and every end in 0..=sizes.size {
      every first in 0..=end {
        if sizes[first..end].sum() <= @room { end - first < 1 << @count_width }
      }
    }
}

// The samples of one packet are first..end.
pub data Window { first: Size, end: Size } where first <= end

// Whether each of `count` samples is in exactly one window, in order.
pub spec fn tiles(windows: [Window], count: Int) -> Bool {
  windows.size > 0
    and windows[0].first == 0
    and windows[windows.size - 1].end == count
    and (every window in windows { window.end <= count })
    and every at in 1..windows.size { windows[at].first == windows[at - 1].end }
}

// Decides which samples share a packet, from their sizes in bits.
pub fn plan(sizes: [Size], room: Int) -> List<Window> {
  require room >= 0 and sizes.all(size => size <= room)
  claim tiles(result, sizes.size)
  claim every window in result { sizes[window.first..window.end].sum() <= room }
  claim result.size == fill.after_each(fill.empty.mark(), sizes, room).packets

  var windows = List<Window>(), first: Size = 0, used = 0
  for at, size in sizes {
    invariant first <= at and used == sizes[first..at].sum() and used <= room
    invariant fill.after_each(fill.empty.mark(), sizes[..at], room)
      == Mark { packets: windows.size + 1, used }

    if size > room - used {
      windows.push(Window { first, end: at })
      first = at
      used = 0
    }

    used += size
  }

  windows.push(Window { first, end: sizes.size })
  windows
}

pub spec fn joined(samples: [Bits]) -> [Bool] {
  claim result.size == samples.sum(sample => sample.size)

  last = samples.last() else return []
  joined(samples[..samples.size - 1]) + last
}

pub spec fn contents(frame: Frame, context: [Bool], first: Int, samples: [Bits]) -> [Bool] {
  context
    + bits.digits(first, frame.first_width)
    + bits.digits(samples.size, frame.count_width)
    + joined(samples)
}

fn Frame.packet(self, context: [Bool], first: Int, samples: [Bits]) -> List<u8> {
  claim contents(self, context, first, samples).is_prefix_of(bits.bits_in(result))
  claim 8 * result.size
    < context.size + @first_width + @count_width + samples.sum(sample => sample.size) + 8

  var row = copy context
  bits.put(edit row, first, @first_width)
  bits.put(edit row, samples.size, @count_width)
  for at, sample in samples {
    invariant row
      == contents(self, context, first, samples)[..context.size + @first_width + @count_width]
        + joined(samples[..at])

    row.extend(sample)
  }

  bits.to_bytes(row)
}

fn windows_of(samples: [Bits], room: Int) -> List<Window> {
  claim result.size
    == fill.after_each(fill.empty.mark(), samples.map(sample => sample.size), room).packets

  plan(samples.map(sample => sample.size), room)
}

pub fn Frame.split(self, context: [Bool], samples: [Bits]) -> List<List<u8>> {
  require context.size + @first_width + @count_width + @room <= 8 * @packet_bytes
  claim every packet in result { packet.size <= @packet_bytes }

  // Each packet has the whole context, and then the samples of one window, each of them whole.
  spec planned = windows_of(samples, @room)
  claim result.size == planned.size and tiles(planned, samples.size)
  claim every at, window in planned {
    contents(self, context, window.first, samples[window.first..window.end])
      .is_prefix_of(bits.bits_in(result[at]))
  }

  windows_of(samples, @room).map(window => {
    @packet(context, window.first, samples[window.first..window.end])
  })
}
