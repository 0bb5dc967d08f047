report dive
worst case: 5 packets of up to 8 bytes

every packet starts with 19 bits
   0  (report)  0 = dive
   8  cycle     0..255
   4  levels    0..10 samples, over all packets
   4  (first)   the number of this packet's first sample
   3  (count)   how many samples follow, in up to 45 bits

a sample of dive.levels takes 6 to 22 bits, and a packet has room for 2 of the largest
   1  depth        0 = in full, 1 = as a change from the sample before
   8    (full)     0..2000 step 10 m
   0    (change)   -100..-100 step 10 m
   1  temperature  0 = in full, 1 = as a change from the sample before
  12    (full)     -2.00..30.00 step 0.01 deg C, 3201 = missing
   4    (change)   -0.04..0.10 step 0.01 deg C
