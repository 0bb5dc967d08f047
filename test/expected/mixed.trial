drift: 4 samples in 1 packet (worst case 1), 7 bytes
packet  bytes  samples  hex
     1      7  0..3     9c21e74180e11f
drift.t: 2 of 4 sent as changes
each packet decodes alone, to exactly what was packed

dive: 5 samples in 2 packets (worst case 3), 15 bytes
packet  bytes  samples  hex
     1      9  0..3     1c126bce47ff801bf5
     2      6  4..4     1c85b400cf63
dive.levels.depth: 2 of 4 sent as changes
each packet decodes alone, to exactly what was packed

drift: 0 samples in 1 packet (worst case 1), 4 bytes
packet  bytes  samples  hex
     1      4  none     a00030bd
each packet decodes alone, to exactly what was packed
