test "a schema's words leave out comments, commas, units, spacing and a byte-order mark" {
  text = each(
    `packet 4 bytes report a { t: -2..30 step 0.5 "deg C" or missing }`,
    `packet 4bytes report a{t:-2..30step 0.5"#2, {°C}: 0..1"or missing,}# "the end`,
    "\u{FEFF}# \"a\rb\r\npacket\t4  bytes\r\nreport a \{\n t :\n-2 .. 30 step 0.5 or # c\nmissing\n}\n",
  )
  expect survey(text).words == `packet 4 bytes report a { t : -2 .. 30 step 0.5 or missing }`
}

test "numbers and names are words as they're written" {
  expect survey(`_a1:repeat 01..2of-0.50..-0 step 0.250, B2:choice{c,d:{}}`).words
    == `_a1 : repeat 01 .. 2 of -0.50 .. -0 step 0.250 B2 : choice { c d : { } }`
}

test "a change is among the words" {
  expect survey(`t:0..9"m"change-1.00..0`).words == `t : 0 .. 9 change -1.00 .. 0`
}

test "the first CR that hides something is found, even in text that doesn't parse" {
  lists_words = each(false, true)
  expect survey("é ! -. \"open\n# a\r \n# b\rc\n# d\re", lists_words).hiding_cr == 23
  expect survey("é ! -. \"# b\rc", lists_words).hiding_cr is none
}
