pack:
    0  load    (report)
    1  encode  0 0 1
    2  put     0
    3  switch  @4
    4  load    r.id (present)
    5  encode  0 1 1
    6  put     1
    7  switch  @11 @8
    8  load    r.id
    9  encode  0 3 1
   10  put     2
   11  load    r.t (count)
   12  encode  0 2 1
   13  put     2
   14  set     c0
   15  cut
   16  next    c0 @22
   17  load    r.t
   18  encode  0 14 1 missing
   19  put     4 change b0 -1 0 1 14
   20  cut
   21  jump    @16
   22  send    1 2 16 5 check 0x67dc

unpack:
    0  verify  0x67dc
    1  get     0
    2  decode  0 0 1
    3  store   (report)
    4  switch  @5
    5  get     1
    6  decode  0 1 1
    7  store   r.id (present)
    8  switch  @12 @9
    9  get     2
   10  decode  0 3 1
   11  store   r.id
   12  get     2
   13  decode  0 2 1
   14  store   r.t (count)
   15  set     c0
   16  cut
   17  window  1 2 c0
   18  next    c0 @24
   19  get     4 change b0 -1 0 1 14
   20  decode  0 14 1 missing
   21  store   r.t
   22  cut
   23  jump    @18
   24  end     5
