packet 10 bytes checked

report dive {
  cycle: 0..255
  levels: repeat 0..10 of {
    depth: 0..2000 step 10 "m"
    temperature: -2..30 step 0.01 "deg C" or missing
  }
}
