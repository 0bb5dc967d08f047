report profile
worst case: 46 packets of up to 100 bytes

every packet starts with 63 to 112 bits
   1  (report)       0 = profile
  24  float          0..9999999
  10  cycle          0..1023
   1  fix            1 if present
  18    latitude     -90.000..90.000 step 0.001 deg N
  19    longitude    -180.000..180.000 step 0.001 deg E
   2  outcome        0 = surfaced, 1 = under_ice, 2 = grounded
  12    if grounded  0..2100 dbar
   9  levels         0..500 samples, over all packets
   9  (first)        the number of this packet's first sample
   7  (count)        how many samples follow, in up to 688 bits

profile.health is sent once, in 10 to 16 bits
   8  battery    8.00..16.00 step 0.05 V
   2  faults     0..3 items that follow
   2    (value)  0 = pump, 1 = valve, 2 = leak

a sample of profile.levels takes 48 to 58 bits, and a packet has room for 11 of the largest
  15  pressure     0.0..2100.0 step 0.1 dbar
  16  temperature  -2.500..40.000 step 0.001 deg C, 42501 = missing
  16  salinity     2.000..42.000 step 0.001 PSU, 40001 = missing
   1  oxygen       1 if present
  10    (value)    0.0..500.0 step 0.5 umol/kg, 1001 = missing

report drift
worst case: 5 packets of up to 100 bytes

every packet starts with 57 bits
   1  (report)      1 = drift
  24  float         0..9999999
  10  cycle         0..1023
   8  temperatures  1..240 samples, over all packets
   8  (first)       the number of this packet's first sample
   6  (count)       how many samples follow, in up to 743 bits

a sample of drift.temperatures takes 13 bits, and a packet has room for 57 of the largest
  13  (value)  -2.50..40.00 step 0.01 deg C, 4251 = missing
