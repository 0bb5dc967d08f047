# A profiling float that reports in 100-byte satellite messages.
packet 100 bytes

report profile {
  float: 0..9999999
  cycle: 0..1023
  fix: optional {
    latitude: -90..90 step 0.001 "deg N"
    longitude: -180..180 step 0.001 "deg E"
  }
  outcome: choice { surfaced, under_ice, grounded: 0..2100 "dbar" }

  health: once {
    battery: 8..16 step 0.05 "V"
    faults: repeat 0..3 of choice { pump, valve, leak }
  }

  levels: repeat 0..500 of {
    pressure: 0..2100 step 0.1 "dbar"
    temperature: -2.5..40 step 0.001 "deg C" or missing
    salinity: 2..42 step 0.001 "PSU" or missing
    oxygen: optional 0..500 step 0.5 "umol/kg" or missing
  }
}

report drift {
  float: 0..9999999
  cycle: 0..1023
  temperatures: repeat 1..240 of -2.5..40 step 0.01 "deg C" or missing
}
