report dive
worst case: 3 packets of up to 9 bytes

every packet starts with 14 bits
   1  (report)  0 = dive
   4  cycle     0..15
   3  levels    0..6 samples, over all packets
   3  (first)   the number of this packet's first sample
   3  (count)   how many samples follow, in up to 42 bits

dive.health is sent once, in 2 to 10 bits
   2  faults       0..2 items that follow
   1    (value)    0 = pump, 1 = leak
   3      if leak  0..7

a sample of dive.levels takes 3 to 16 bits, and a packet has room for 2 of the largest
   1  depth       0 = in full, 1 = as a change from the sample before
   6    (full)    0..630 step 10 m #1
   1    (change)  -20..-10 step 10 m #1
   1  oxygen      1 if present
   8    (value)   0..254, 255 = missing

every packet is filled to a whole byte, and ends with 16 bits
  16  (check)  CRC-16 of the other bytes, starting from 2b3c for the schema's words

report drift
worst case: 1 packet of up to 9 bytes

every packet starts with 13 bits
   1  (report)  1 = drift
   4  cycle     0..15
   3  t         0..4 samples, over all packets
   2  (first)   the number of this packet's first sample
   3  (count)   how many samples follow, in up to 43 bits

a sample of drift.t takes 3 to 8 bits, and a packet has room for 5 of the largest
   1  (value)     0 = in full, 1 = as a change from the sample before
   7    (full)    -2.0..10.7 step 0.1
   2    (change)  -0.1..0.2 step 0.1

every packet is filled to a whole byte, and ends with 16 bits
  16  (check)  CRC-16 of the other bytes, starting from 2b3c for the schema's words
