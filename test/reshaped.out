Allocations (worker:rows)
Interval 1: start
  ocean  w0:0 w1:1 w2:2 w3:3 w4:4 w5:5 w6:idle
  air    w7:0 w8:1 w9:2 w10:3 w11:4 w12:5 w13:idle
  ice    w14:0-1 w15:2-3 w16:4-5 w17:idle w18:idle
Interval 8: only rows move; predicted saving 44, cost 40
  ice    w14:0 w15:1-3 w16:4 w17:5 w18:idle
Interval 12: only rows move; predicted saving 21, cost 20
  ice    w14:0 w15:1-2 w16:3-4 w17:5 w18:idle

          | Workers          | Computing        | Waiting          | Water exported
Interval  | ocean  air  ice  | ocean  air  ice  | ocean  air  ice  | ocean  air  ice
       1  |     7    7    5  |     8    6    8  |     0    2    0  |   291  281    0
       2  |     7    7    5  |     8    6    9  |     1    3    0  |   286  287  252
       3  |     7    7    5  |     8    6   10  |     2    4    0  |   282  286  242
       4  |     7    7    5  |     8    6   12  |     4    6    0  |   282  284  241
       5  |     7    7    5  |     8    6   13  |     5    7    0  |   280  282  238
       6  |     7    7    5  |     8    6   15  |     7    9    0  |   279  282  222
       7  |     7    7    5  |     8    6   18  |    10   12    0  |   279  281  206
       8  |     7    7    5  |     8    6   17  |    49   51    0  |   277  278  191
       9  |     7    7    5  |     8    6   19  |    11   13    0  |   275  280  192
      10  |     7    7    5  |     8    6   22  |    14   16    0  |   271  276  195
      11  |     7    7    5  |     8    6   12  |     4    6    0  |   270  275  689
      12  |     7    7    5  |     8    6    8  |    20   22    0  |   280  270  424
      13  |     7    7    5  |     8    6    8  |     0    2    0  |   284  275  270
      14  |     7    7    5  |     8    6    8  |     0    2    0  |   282  282  275
      15  |     7    7    5  |     8    6    8  |     0    2    0  |   283  281  282
      16  |     7    7    5  |     8    6    8  |     0    2    0  |   283  282  281
      17  |     7    7    5  |     8    6    8  |     0    2    0  |   282  284  282
      18  |     7    7    5  |     8    6    8  |     0    2    0  |   281  281  284

Ticks  computing  regridding  waiting  delayed
ocean        144           0      127       78
air          108           0      163       78
ice          211          60        0       78
Elapsed: 349 ticks
Messages: 3317 sent, 0 lost, 0 repeated
Crashes: 0

Final ocean field
960  963
953  956
953  952
959  960
968  973
987  991

Final air field
48  47
46  46
48  48
46  46
48  48
48  49

Final ice field
23  23
24  24
23  22
24  23
23  24
24  24

Total water: 12424, as at the start
