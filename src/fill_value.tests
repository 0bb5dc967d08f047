fn fill_of(typed: Str) -> FillValue { FillValue.read(typed) else panic("it's a fill") }

test "a fill is kept as it was typed" {
  typed = each(
    "99999",
    "-999.90",
    "0",
    "-0.0",
    "999999999999999999",
    "-999999999.999999999",
    "0.00000000000000001",
  )
  expect "{fill_of(typed)}" == typed
}

test "a fill is a JSON number with no exponent" {
  typed = each(
    "",
    "-",
    "NaN",
    "-Infinity",
    "null",
    "007",
    "-01",
    "+1",
    ".5",
    "5.",
    "1.2.3",
    "1,5",
    "0x10",
    " 1",
    "1 ",
    "1\n",
    `"1"`,
    "1e5",
    "1E5",
    "1.0e0",
    "٩",
  )
  expect FillValue.read(typed) is none
}

test "every digit of a fill counts toward its 18" {
  typed = each("1000000000000000000", "-1.000000000000000000", "0.000000000000000001")
  expect FillValue.read(typed) is none
}

test "a fill matches its exact value, however that's spelled" {
  fill = fill_of(each("99999", "99999.0000000000000"))
  zeros = "0".repeat(40)
  expect fill.matches(
    each(
      "99999",
      "99999.00",
      "9.9999e4",
      "0.99999E+5",
      "99999.{zeros}",
      "99999{zeros}e-40",
      "9.9999e{zeros}4",
    )
  )
}

test "a fill matches no other value, however near" {
  zeros = "0".repeat(40)
  expect not fill_of("99999").matches(
    each(
      "99999.001",
      "-99999",
      "999990",
      "9999.9",
      "0",
      "99999.{zeros}1",
      "99999e1{zeros}",
      "99999e-1{zeros}",
    )
  )
}

test "zero has no sign, and nothing tiny is rounded to it" {
  fill = fill_of(each("0", "-0.0"))
  expect fill.matches(each("0", "-0", "0.00", "0e99999999999999999999"))
  expect not fill.matches("1e-99999999999999999999")
}
