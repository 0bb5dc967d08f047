// Counts the packets that samples take, when each goes into the current packet if it fits there,
// and starts a new one if it doesn't. `room` is the bits that a packet has for samples.

part proofs/occupancy

// How many packets have been started, and how many bits of the last one are used.
pub data Occupancy { packets: Int, used: Int }

// Even a report with no samples sends one packet, for its context.
pub const empty = Occupancy { packets: 1, used: 0 }

pub fn Occupancy.is_within(self, other: Occupancy) -> Bool {
  claim result == within(@mark(), other.mark())

  (@packets, @used) <= (other.packets, other.used)
}

// Adds `count` samples of `size` bits each.
pub fn Occupancy.add(self, count: Int, size: Int, room: Int) -> Occupancy {
  require count >= 0 and 1 <= size <= room and 0 <= @used <= room
  claim result.mark() == after_copies(@mark(), count, size, room) by {
    copies_by_division(@mark(), count, size, room)
  }

  in_current = (room - @used) / size
  if count <= in_current {
    return Occupancy { packets: @packets, used: @used + count * size }
  }

  before_last = count - in_current - 1
  per_packet = room / size
  Occupancy {
    packets: @packets + 1 + before_last / per_packet,
    used: (before_last % per_packet + 1) * size,
  }
}

// An Occupancy whose numbers have no limit, for claims.
pub spec data Mark { packets: Int, used: Int }

pub spec fn Occupancy.mark(self) -> Mark { Mark { packets: @packets, used: @used } }

pub spec fn within(a: Mark, b: Mark) -> Bool {
  a.packets < b.packets or a.packets == b.packets and a.used <= b.used
}

pub spec fn after_one(start: Mark, size: Int, room: Int) -> Mark {
  if start.used + size <= room {
    Mark { packets: start.packets, used: start.used + size }
  } else {
    Mark { packets: start.packets + 1, used: size }
  }
}

pub spec fn after_copies(start: Mark, count: Int, size: Int, room: Int) -> Mark {
  if count <= 0 {
    start
  } else {
    after_one(after_copies(start, count - 1, size, room), size, room)
  }
}

pub spec fn after_each(start: Mark, sizes: [Int], room: Int) -> Mark {
  last = sizes.last() else return start
  after_one(after_each(start, sizes[..sizes.size - 1], room), last, room)
}

// The packets that a report takes, given the sizes of its samples.
pub spec fn packet_count(sizes: [Int], room: Int) -> Int {
  after_each(empty.mark(), sizes, room).packets
}

pub proof fn one_run_follows_another(start: Mark, front: [Int], back: [Int], room: Int) {
  claim after_each(start, front + back, room)
    == after_each(after_each(start, front, room), back, room)
  decreases back.size

  if back.size > 0 {
    one_run_follows_another(start, front, back[..back.size - 1], room)
  }
}

// Fewer or smaller samples, or an earlier start, never take more packets. So a series' worst case
// is its highest count of its largest sample.
pub proof fn most_of_the_largest_is_worst(
  start: Mark,
  sizes: [Int],
  worst_start: Mark,
  count: Int,
  largest: Int,
  room: Int,
) {
  require within(start, worst_start) and worst_start.used >= 0 and largest >= 0
  require sizes.size <= count and every size in sizes { size <= largest }
  claim within(after_each(start, sizes, room), after_copies(worst_start, count, largest, room))
  decreases count

  if count > 0 {
    copies_use_some_bits(worst_start, count - 1, largest, room)
    most_of_the_largest_is_worst(
      start,
      sizes[..min(sizes.size, count - 1)],
      worst_start,
      count - 1,
      largest,
      room,
    )
  }
}
