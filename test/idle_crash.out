Allocations (worker:rows)
Interval 1: start
  ocean  w0:0 w1:1 w2:idle
  air    w3:0-1
  ice    w4:0-1

          | Workers          | Computing        | Waiting          | Water exported
Interval  | ocean  air  ice  | ocean  air  ice  | ocean  air  ice  | ocean  air  ice
       1  |     3    1    1  |     8   12    8  |     4    0    4  |    94   87    0
       2  |     3    1    1  |     8   12   10  |     0  976  979  |    93   90   58
       3  |     3    1    1  |     8   12   12  |     4    0    1  |    92   92   46

Ticks  computing  regridding  waiting  delayed
ocean         24           0        8      992
air           36           0      976       12
ice           30           0      984       10
Elapsed: 1024 ticks
Messages: 1779 sent, 0 lost, 0 repeated
Crashes: 1

Final ocean field
906  919
923  933

Final air field
45  47
47  47

Final ice field
24  57
24  60

Total water: 4032, as at the start
