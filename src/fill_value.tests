import ./parser

fn fill_of(typed: Str) -> FillValue { FillValue.read(typed) else panic("it's a fill") }

test "a fill is kept as it was typed" {
  typed = each(
    "99999",
    "-999.90",
    "0",
    "-0.0",
    "999999999999999999",
    "-999999999.999999999",
    "0.00000000000000001",
  )
  expect "{fill_of(typed)}" == typed
}

test "a fill is a JSON number with no exponent" {
  typed = each(
    "",
    "-",
    "NaN",
    "-Infinity",
    "null",
    "007",
    "-01",
    "+1",
    ".5",
    "5.",
    "1.2.3",
    "1,5",
    "0x10",
    " 1",
    "1 ",
    "1\n",
    `"1"`,
    "1e5",
    "1E5",
    "1.0e0",
    "٩",
  )
  expect FillValue.read(typed) is none
}

test "every digit of a fill counts toward its 18" {
  typed = each("1000000000000000000", "-1.000000000000000000", "0.000000000000000001")
  expect FillValue.read(typed) is none
}

test "a fill equals its exact value, however that's spelled" {
  fill = fill_of(each("99999", "99999.0000000000000"))
  zeros = "0".repeat(40)
  expect fill.equals_json(
    each(
      "99999",
      "99999.00",
      "9.9999e4",
      "0.99999E+5",
      "99999.{zeros}",
      "99999{zeros}e-40",
      "9.9999e{zeros}4",
    )
  )
}

test "a fill equals no other value, however near" {
  zeros = "0".repeat(40)
  expect not fill_of("99999").equals_json(
    each(
      "99999.001",
      "-99999",
      "999990",
      "9999.9",
      "0",
      "99999.{zeros}1",
      "99999e1{zeros}",
      "99999e-1{zeros}",
    )
  )
}

test "a fill is told from its neighbours at the limits of a scaled integer" {
  expect fill_of("-999999999999999999").equals_json("-9.99999999999999999e17")
  expect not fill_of("999999999999999999").equals_json(each("1e18", "999999999999999999.1"))
  expect fill_of("0.00000000000000001").equals_json("1e-17")
  expect not fill_of("0.00000000000000001").equals_json(each("1e-18", "11e-18", "101e-19"))
}

test "a fill doesn't equal what isn't a number" {
  expect not fill_of("0").equals_json(each("", "null"))
}

test "zero has no sign, and nothing tiny is rounded to it" {
  fill = fill_of(each("0", "-0.0"))
  expect fill.equals_json(each("0", "-0", "0.00", "0e99999999999999999999"))
  expect not fill.equals_json("1e-99999999999999999999")
}

fn unsuited_in(typed: Str, reports: Str) -> Text? {
  fill_of(typed).find_unsuited_reading(parser.parse("packet 50 bytes {reports}"))
}

const halves = `report r { t: -2..30 step 0.5 or missing }`

test "a fill doesn't suit a reading that can be missing, if it's one of its real values" {
  expect unsuited_in(each("-2", "-0", "4.5", "4.5000", "30"), halves) == "r.t"
  expect unsuited_in("4.5", halves.replace(" or missing", "")) is none
}

test "a fill may be out of range, between two steps or finer than the reading" {
  expect unsuited_in(each("-2.5", "30.5", "4.4", "4.51", "999999999999999999"), halves) is none
}

test "an unsuited reading is found at the limits of a scaled integer" {
  widest = `report r { t: -999999999999999999..0 or missing }`
  finest = `report r { t: 0..0.5 step 0.000000000000000001 or missing }`
  expect unsuited_in("-999999999999999999", widest) == "r.t"
  expect unsuited_in("0.00000000000000001", finest) == "r.t"
  expect unsuited_in("999999999999999999", finest) is none
}

test "the first unsuited reading is named, wherever it is in the schema" {
  reports = `
    report a { id: 0..9, x: optional 0..1 or missing }
    report b {
      air: once 0..2 or missing
      levels: repeat 0..3 of {
        mode: choice { off, on: 0..3 or missing change 0..1 }
        burst: repeat 2 of 0..4 or missing
      }
    }
    `
  for value, path in ["a.x", "a.x", "b.air", "b.levels.mode.on", "b.levels.burst"] {
    expect unsuited_in("{value}", reports) == path
  }

  expect unsuited_in("5", reports) is none
}
