profile: 31 samples in 3 packets (worst case 46), 230 bytes
packet  bytes  samples  hex
     1     97  0..13    2d0be08af2fa668a2a01e000e7f272509443fb6d…
     2     95  14..26   2d0be08af2fa668a2a01e070d2fe442ccfff62a2…
     3     38  27..30   2d0be08af2fa668a2a01e0d840200a0e706bc011…
each packet decodes alone, to exactly what was packed

drift: 6 samples in 1 packet (worst case 5), 17 bytes
packet  bytes  samples  hex
     1     17  0..5     ad0be08b00a00309a04d309b13689ac4cc
each packet decodes alone, to exactly what was packed

profile: 1 sample in 1 packet (worst case 46), 12 bytes
packet  bytes  samples  hex
     1     12  0..0     2d0be08b09610000002fd080
each packet decodes alone, to exactly what was packed
