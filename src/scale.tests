const temperature = Scale { low: -2500, high: 40_000, step: 5, can_be_missing: true }

test "codes count the steps from the low end, and missing comes last" {
  expect temperature.encode(:number(-2500)) == 0
  expect temperature.encode(:number(0)) == 500
  expect temperature.encode(:number(40_000)) == 8500
  expect temperature.encode(:missing) == 8501
  expect temperature.decode(8501) == :missing
  expect temperature.decode(8502) is none
}

test "a value outside the range or between steps has no code" {
  expect temperature.encode(:number(each(-2505, -2499, 1, 40_005))) is none
  expect Scale { low: 0, high: 6 }.encode(:missing) is none
}

test "missing costs a bit only when every code is taken" {
  expect Scale { low: 0, high: 255 }.width() == 8
  expect Scale { low: 0, high: 254, can_be_missing: true }.width() == 8
  expect Scale { low: 0, high: 255, can_be_missing: true }.width() == 9
  expect Scale { low: 7, high: 7 }.width() == 0
}

test "the widest scale keeps both of its ends" {
  widest = Scale { low: -max_scaled, high: max_scaled, can_be_missing: true }
  value = each(Value.number(-max_scaled), Value.number(max_scaled), Value.missing)
  expect widest.width() == 61
  expect widest.encode(value) is some(code) and widest.decode(code) == value
}

test read_scaled {
  "-2.5", 3                 => -2500
  "2.50", 1                 => 25
  "2.55", 1                 => none
  "999999999999999999", 0   => 999_999_999_999_999_999
  "-1000000000000000000", 0 => none
  "1", 18                   => none
}
