const temperature = Scale { low: -200, high: 3000, can_be_missing: true }
const drift = Change { slot: 0, low: -4, high: 10 }

test "a change's code is its steps above the low end, and both ends are included" {
  expect drift.encode(temperature, 96, 100) == 0
  expect drift.encode(temperature, 110, 100) == 14
  expect drift.encode(temperature, each(95, 111), 100) is none
  expect drift.width() == 4
  expect Change { slot: 0, low: -10, high: -10 }.width() == 0
}

test "a missing reading, or one with no base, is sent in full" {
  expect drift.encode(temperature, temperature.last_code(), 3200) is none
  expect drift.encode(temperature, 0, none) is none
}

test "a change is refused if it's unused, or leaves the range, even for the missing code" {
  expect drift.decode(temperature, 15, 100) is none
  expect drift.decode(temperature, 0, 4) == 0
  expect drift.decode(temperature, 0, 3) is none
  expect drift.decode(temperature, 14, 3190) == 3200
  expect drift.decode(temperature, 14, 3191) is none
}

test "a base lasts for just the next sample, and is never missing" {
  var bases = Bases {}
  bases.keep(drift, temperature, 7)
  expect bases.of(drift) is none
  bases.end_piece(is_sample: true)
  expect bases.of(drift) == 7 and bases.of(Change { ..drift, slot: 1 }) is none

  if each(false, true) { bases.keep(drift, temperature, temperature.last_code()) }
  bases.end_piece(is_sample: true)
  expect bases.of(drift) is none
}
