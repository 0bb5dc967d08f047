part of occupancy

proof fn copies_use_some_bits(start: Mark, count: Int, size: Int, room: Int) {
  require start.used >= 0 and size >= 0
  claim after_copies(start, count, size, room).used >= 0
}

proof fn copies_by_division(start: Mark, count: Int, size: Int, room: Int) {
  require count >= 0 and 1 <= size <= room and 0 <= start.used <= room

  spec in_current = (room - start.used) / size
  spec before_last = count - in_current - 1
  claim after_copies(start, count, size, room)
    == if count <= in_current {
      Mark { packets: start.packets, used: start.used + count * size }
    } else {
      Mark {
        packets: start.packets + 1 + before_last / (room / size),
        used: (before_last % (room / size) + 1) * size,
      }
    }

  decreases count

  if count > 0 { copies_by_division(start, count - 1, size, room) }
}
