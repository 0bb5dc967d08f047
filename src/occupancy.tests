test "samples top up the current packet before they start new ones" {
  start = Occupancy { packets: 2, used: 70 }
  expect start.add(0, 30, 100) == start
  expect start.add(1, 30, 100) == Occupancy { packets: 2, used: 100 }
  expect start.add(4, 30, 100) == Occupancy { packets: 3, used: 90 }
  expect start.add(5, 30, 100) == Occupancy { packets: 4, used: 30 }
}

test "billions of samples are counted at once" {
  expect empty.add(4_000_000_000, 51, 100) == Occupancy { packets: 4_000_000_000, used: 51 }
}
