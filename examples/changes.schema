packet 8 bytes

report dive {
  cycle: 0..255
  levels: repeat 0..10 of {
    depth: 0..2000 step 10 "m" change -100..-100
    temperature: -2..30 step 0.01 "deg C" or missing change -0.04..0.10
  }
}
