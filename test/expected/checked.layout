report dive
worst case: 5 packets of up to 10 bytes

every packet starts with 18 bits
   0  (report)  0 = dive
   8  cycle     0..255
   4  levels    0..10 samples, over all packets
   4  (first)   the number of this packet's first sample
   2  (count)   how many samples follow, in up to 46 bits

a sample of dive.levels takes 20 bits, and a packet has room for 2 of the largest
   8  depth        0..2000 step 10 m
  12  temperature  -2.00..30.00 step 0.01 deg C, 3201 = missing

every packet is filled to a whole byte, and ends with 16 bits
  16  (check)  CRC-16 of the other bytes, starting from ea28 for the schema's words
