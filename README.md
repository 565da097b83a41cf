# Ocean, Air and Ice

Toy ocean, air and ice models run together on a simulated cluster, and exchange border values in
every interval. As the ice sheet grows, the others wait for it, so they lend it workers whenever
that's predicted to save more than it costs. Nodes crash and messages get lost on the way. The
command prints the allocations, the waiting time and the final integer fields.

## Running it

    stet build
    tmp/main --compare                      # 12 workers, 40 intervals, a growing ice sheet
    tmp/main --intervals 70 --thaw 45       # the ice melts, and gives workers back
    tmp/main --loss 20 --repeats 10 --crash-rate 5 --seed 7
    tmp/main --crash ice@500 --crash w5@390 --downtime 1000
    tmp/main --help

The first prints each change of allocation, like this:

    Interval 2: w5 from ocean to ice; predicted saving 1872, cost 154
      ocean  w0:0-6 w1:7-13 w2:14-20 w3:21-27 w4:28-31
      ice    w10:0-10 w11:11-21 w5:22-31

Then come a table of the intervals, each component's time, and the fields. `--compare` adds:

    Policy   ocean waits  air waits  ice waits  elapsed
    lend            4356       7148        129    25371
    reshape        56954      56936          0    68842
    fixed          56954      56936          0    68842

`reshape` only moves rows within a component, and `fixed` changes nothing. test/small.out has the
whole output of a small run.

All times are simulated ticks. A component is *computing* for as long as its slowest worker, and
*regridding* while it takes on workers and moves rows. It's *waiting* from when its last worker
finishes an interval until every component's has. The rest of the run, it's *delayed* by messages
and crashes.

The exit code is 0 for a finished run, 1 if the run broke one of the rules below, 2 for a bad option
and 3 if the output couldn't be written.

## How it works

Each component has a leader (src/leaders.stet) and some workers (src/workers.stet). All of them are
separate nodes, which share nothing but messages. In each interval:

1. Each leader sends its workers the plan, which says who owned each row and who owns it now.
2. Workers split their old rows into parcels (src/climate.stet): water that stays, that spreads north
   and south, and that crosses the border, from ocean to air to ice and back to the ocean. They send
   each parcel to its row's new owner (src/routes.stet).
3. Workers add up their parcels, compute, save, and report what each row took.
4. Each leader bids to the other two, with a quote for every size of crew: its best grid, the time
   for an interval, and the pause to change over (src/deals.stet).
5. The leader of the slowest component picks the quotes that save the most after their cost, if any
   pay, and announces the next plan (src/plans.stet).

A node saves what others may rely on before it tells them, and keeps asking for what it lacks.

A run of 720 by 1,440 cells, 120 workers and 100 intervals takes about 10 seconds. The negotiation's
time and memory grow with the square of the number of workers, and 5,000 take about 750 MB.

## What's proved, and what isn't

**Proved,** of the functions that the nodes call, whenever they return:
- In any allocation, each worker has exactly one seat, and each component has a worker.
- In any allocation, each row of a grid is in the task of exactly one worker.
- A plan only moves a worker or a row on quotes that were offered, and whose predicted saving over
  the remaining intervals exceeds their cost. A quote's time is that of its slowest block, by the
  measurements that it's given, and its pause is the price of the seats gained and the rows that
  change seat.
- Splitting a row into parcels keeps each cell's water. Each parcel is put, unchanged, in the
  shipment for its row's owner. An assembled cell is the sum of what was sent to it. A row's
  calculation keeps its total.

**Checked in every run,** from the workers' reports (src/ledgers.stet): no worker has two tasks in an
interval, every row has one owner, no interval starts early, and the final water is what the world
began with. `--compare` also checks that all three policies give the same fields and exchanged totals.

**Only tested:**
- The protocol, and so the rule that redistribution changes no cell or exchanged total in a whole
  run. Generated runs with crashes and lost, late and repeated messages have to end, match a plain
  model that has no workers, and make the same plans as a run with no faults.
- That a deal is found whenever one pays, that it's the best one, and that grids are cut as evenly as
  they can be. These are compared with exhaustive searches.
- The accounts of time, and the printed summary.
