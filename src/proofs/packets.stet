part of packets

// Whether these samples fit the room of one packet, and its count.
spec fn Frame.can_hold(self, samples: [Sample]) -> Bool {
  joined(as_sent(samples)).size <= @room and @count_width >= 0 and samples.size < 1 << @count_width
}

proof fn window_fits(
  frame: Frame,
  context_size: Int,
  samples: [Sample],
  sizes: [Int],
  following: [Int],
  window: Window,
) {
  require sizes == samples.map(sample => sample.in_full.size)
    and following == samples.map(sample => sample.following().size)
  require frame.has_room_for(context_size, sizes, following) and window.end <= samples.size
  require bits_used(sizes, following, window.first, window.end) <= frame.room
  claim frame.can_hold(samples[window.first..window.end])

  size_as_sent(samples, sizes, following, window.first, window.end)
  prove following[window.first..window.end].sum() <= frame.room
}

proof fn size_as_sent(samples: [Sample], sizes: [Int], following: [Int], first: Int, end: Int) {
  require sizes == samples.map(sample => sample.in_full.size)
    and following == samples.map(sample => sample.following().size)
  require 0 <= first <= end <= samples.size
  claim joined(as_sent(samples[first..end])).size == bits_used(sizes, following, first, end)
  decreases end

  if first == end { return }
  size_as_sent(samples, sizes, following, first, end - 1)
}
