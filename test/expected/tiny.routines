pack:
    0  load    (report)
    1  encode  0 0 1
    2  put     0
    3  switch  @4
    4  load    dive.cycle
    5  encode  0 255 1
    6  put     8
    7  load    dive.levels (count)
    8  encode  0 10 1
    9  put     4
   10  set     c0
   11  cut
   12  next    c0 @21
   13  load    dive.levels.depth
   14  encode  0 2000 10
   15  put     8
   16  load    dive.levels.temperature
   17  encode  -200 3000 1 missing
   18  put     12
   19  cut
   20  jump    @12
   21  send    4 2 46 8

unpack:
    0  get     0
    1  decode  0 0 1
    2  store   (report)
    3  switch  @4
    4  get     8
    5  decode  0 255 1
    6  store   dive.cycle
    7  get     4
    8  decode  0 10 1
    9  store   dive.levels (count)
   10  set     c0
   11  cut
   12  window  4 2 c0
   13  next    c0 @22
   14  get     8
   15  decode  0 2000 10
   16  store   dive.levels.depth
   17  get     12
   18  decode  -200 3000 1 missing
   19  store   dive.levels.temperature
   20  cut
   21  jump    @13
   22  end     8
