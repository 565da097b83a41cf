Allocations (worker:rows)
Interval 1: start
  ocean  w0:0-1 w1:2-3 w2:idle
  air    w3:0-1 w4:2-3
  ice    w5:0-3
Interval 4: w2 from ocean to ice; predicted saving 14, cost 7
  ocean  w0:0-1 w1:2-3
  ice    w5:0-1 w2:2-3

          | Workers          | Computing        | Waiting          | Water exported
Interval  | ocean  air  ice  | ocean  air  ice  | ocean  air  ice  | ocean  air  ice
       1  |     3    2    1  |    24   18   24  |     0    6    0  |   287  290    0
       2  |     3    2    1  |    24   18   26  |     2    8    0  |   280  289  256
       3  |     3    2    1  |    24   18   31  |     7   13    0  |   279  284  224
       4  |     2    2    2  |    24   18   18  |     1    7    0  |   280  280  206
       5  |     2    2    2  |    24   18   20  |     0    6    4  |   277  281  190

Ticks  computing  regridding  waiting  delayed
ocean        120           0       10       21
air           90           0       40       21
ice          119           7        4       21
Elapsed: 151 ticks
Messages: 369 sent, 0 lost, 0 repeated
Crashes: 0

Final ocean field
934  898  930
940  950  959
951  958  955
954  901  901

Final air field
47  46  47
48  47  47
48  47  48
47  47  46

Final ice field
26   97  77
23   24  24
23   25  24
25  106  74

Total water: 12344, as at the start
