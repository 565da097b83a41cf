Allocations (worker:rows)
Interval 1: start
  ocean  w0:0-1 w1:2-3 w2:4-5 w3:idle
  air    w4:0-2 w5:3-5
  ice    w6:0-5
Interval 2: w3 from ocean to ice; predicted saving 78, cost 13
  ocean  w0:0-1 w1:2-3 w2:4-5
  ice    w6:0-2 w3:3-5

          | Workers          | Computing        | Waiting          | Water exported
Interval  | ocean  air  ice  | ocean  air  ice  | ocean  air  ice  | ocean  air  ice
       1  |     4    2    1  |    16   18   24  |     8    6    0  |   291  281    0
       2  |     3    2    2  |    16   18   13  |    10    8    0  |   286  287  252
       3  |     3    2    2  |    16   18   14  |     2    0    4  |   282  286  242
       4  |     3    2    2  |    16   18   16  |     2    0    2  |   282  284  241
       5  |     3    2    2  |    16   18   17  |     2    0    1  |   280  282  238
       6  |     3    2    2  |    16   18   19  |     3    1    0  |   279  282  222
       7  |     3    2    2  |    16   18   22  |     6    4    0  |   279  281  206
       8  |     3    2    2  |    16   18   25  |     9    7    0  |   277  278  191
       9  |     3    2    2  |    16   18   27  |    11    9    0  |   275  280  192
      10  |     3    2    2  |    16   18   16  |     2    0    2  |   271  276  644
      11  |     3    2    2  |    16   18   12  |     2    0    6  |   279  275  389
      12  |     3    2    2  |    16   18   12  |     2    0    6  |   281  274  275
      13  |     3    2    2  |    16   18   12  |     2    0    6  |   282  278  274
      14  |     3    2    2  |    16   18   12  |     2    0    6  |   282  282  278

Ticks  computing  regridding  waiting  delayed
ocean        224           0       63       56
air          252           0       35       56
ice          241          13       33       56
Elapsed: 343 ticks
Messages: 1207 sent, 0 lost, 0 repeated
Crashes: 0

Final ocean field
960  968
947  952
952  952
960  959
968  968
990  998

Final air field
48  47
45  46
47  48
46  47
48  48
48  50

Final ice field
23  23
24  24
23  23
23  23
24  24
24  24

Total water: 12424, as at the start

Policy   ocean waits  air waits  ice waits  elapsed
lend              63         35         33      343
reshape          229        201          0      508
fixed            229        201          0      508
Every policy gave the same fields and exchanged totals.
