Allocations (worker:rows)
Interval 1: start
  ocean  w0:0-1 w1:2-3 w2:4-5 w3:idle
  air    w4:0-2 w5:3-5
  ice    w6:0-5
Interval 2: w3 from ocean to ice; predicted saving 78, cost 13
  ocean  w0:0-1 w1:2-3 w2:4-5
  ice    w6:0-2 w3:3-5

          | Workers          | Computing        | Waiting          | Water exported
Interval  | ocean  air  ice  | ocean  air  ice  | ocean  air  ice  | ocean  air  ice
       1  |     4    2    1  |    16   18   24  |     6    3    0  |   291  281    0
       2  |     3    2    2  |    16   18   13  |   117  112    0  |   286  287  252
       3  |     3    2    2  |    16   18   14  |     0   82   52  |   282  286  242
       4  |     3    2    2  |    16   18   16  |    27    0  108  |   282  284  241
       5  |     3    2    2  |    16   18   17  |     0   17  100  |   280  282  238
       6  |     3    2    2  |    16   18   19  |     0   24   74  |   279  282  222
       7  |     3    2    2  |    16   18   22  |     0   14   63  |   279  281  206
       8  |     3    2    2  |    16   18   25  |     6    1    0  |   277  278  191
       9  |     3    2    2  |    16   18   27  |     3   16    0  |   275  280  192
      10  |     3    2    2  |    16   18   16  |    73    0   91  |   271  276  644
      11  |     3    2    2  |    16   18   12  |    60    0   63  |   279  275  389
      12  |     3    2    2  |    16   18   12  |     1    0    1  |   281  274  275
      13  |     3    2    2  |    16   18   12  |     0   16   22  |   282  278  274
      14  |     3    2    2  |    16   18   12  |    47    0   41  |   282  282  278

Ticks  computing  regridding  waiting  delayed
ocean        224           0      340      832
air          252           0      285      859
ice          241          13      615      527
Elapsed: 1396 ticks
Messages: 1951 sent, 477 lost, 227 repeated
Crashes: 18

Final ocean field
960  968
947  952
952  952
960  959
968  968
990  998

Final air field
48  47
45  46
47  48
46  47
48  48
48  50

Final ice field
23  23
24  24
23  23
23  23
24  24
24  24

Total water: 12424, as at the start
