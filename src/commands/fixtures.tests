// The schemas, reports and packets that more than one file of tests here uses.

pub const tiny_schema: Str = embed "../../examples/tiny.schema"
pub const tiny_report: Str = embed "../../examples/tiny.json"
pub const checked_schema: Str = embed "../../examples/checked.schema"
pub const changes_schema: Str = embed "../../examples/changes.schema"
pub const changes_report: Str = embed "../../examples/changes.json"
pub const argo_schema: Str = embed "../../examples/argo.schema"
pub const argo_reports: Str = embed "../../examples/argo.json"

// The packets of tiny_report, worked out from the layout and not by the program.
pub const tiny_packets = ["2a50b2067d90a000", "2a528cb2042991c0", "2a544020b0"]

// What tiny_packets decode to if the second is lost.
pub const without_second = `
  [
    {"dive": {
      "cycle": 42,
      "levels": [
        {"depth": 2000, "temperature": 2.15},
        {"depth": 1000, "temperature": 4.40},
        {"$lost": 2},
        {"depth": 0, "temperature": 18.92}
      ]
    }}
  ]

  `

pub const pressure_schema = `
  packet 9 bytes

  report dive {
    cycle: 0..255
    levels: repeat 0..3 of {
      pressure: 0..2100 step 0.1 "dbar"
      salinity: 2..42 step 0.001 "PSU" or missing
    }
  }
  `

// Two kinds of report, with a check, changes, a list and a unit that has a #.
pub const mixed_schema = `
  packet 9 bytes checked
  report dive {
    cycle: 0..15
    health: once { faults: repeat 0..2 of choice { pump, leak: 0..7 } }
    levels: repeat 0..6 of {
      depth: 0..630 step 10 "m #1" change -20..-10
      oxygen: optional 0..254 or missing
    }
  }
  report drift {
    cycle: 0..15
    t: repeat 0..4 of -2..10.7 step 0.1 change -0.1..0.2
  }
  `
