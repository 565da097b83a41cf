# Notes

## Open questions
- **How is a saving predicted?** The spec doesn't say. We assume that each row will go on costing
  what it cost in the last interval. So a growing ice sheet gets its workers a little late, and a
  transfer just before a thaw may save less than was predicted. Lending can even be slower than
  doing nothing, as with `--rows 2 --columns 5 --intervals 12 --air 1 --ice 8 --row-cost 0 --compare`.
  The alternative is to predict from the trend of several intervals.
- **Is the saving judged for each worker, or for each deal?** For each deal, which may move several
  workers, since one more worker often saves nothing where two do. The deal with the greatest saving
  after costs is taken, and a lender may keep a worker idle, so no worker rides along in a deal that
  would be as good with the borrower's quote for one fewer.
- **Should every possible grid be considered?** We only quote the current grid and one fastest grid
  for each size of crew. Another may move fewer rows, so a change that would pay is sometimes missed.
  Rarely, a worker is lent where a grid that wasn't quoted would do as well without it, as w5 is with
  `--rows 15 --columns 1 --intervals 21 --thaw 14 --ocean 7 --air 3 --ice 5 --worker-cost 1 --row-cost 1`.
  The alternative is to search for the cheapest grid at every speed, which is far slower.
- **Can a node be lost for good?** We assume not. A crashed node loses its memory and the calculation
  in progress, and comes back with what it had saved. Nothing is replicated, so the others wait.
- **What do the models compute?** The spec only calls them toys. Ours pass whole units of water
  around, so that a lost or repeated message would show in the total.
- **When in an interval should random crashes fall?** We spread them over the last interval's
  computing time and a little more. So they miss the end of the first interval, and of any that
  faults prolong, where the leaders negotiate. `--crash` reaches any tick. The alternative is to draw
  for each phase, which would change every seed's run.
- **How many workers does it have to handle?** We assume a few thousand. The options accept more, but
  under `lend` 10,000 need about 2.7 GB, and twice as many need four times that. The alternatives are
  a lower limit, or bids that don't hold a grid for every size of crew.

## Rules that must always hold
1. Each worker serves one component at a time, and no component is left without a worker.
2. Every row has one owner in each interval.
3. Redistribution changes no cell value and no exchanged total.
4. A worker is transferred only when the predicted saving over the remaining run exceeds the cost.
5. No water is made or lost.
6. Crashes and lost, late or repeated messages only cost time. The run still ends, with the same
   allocations, exchanged totals and fields.

## Other rules
- A deal's cost is the sum of the three components' pauses, though they overlap in time. So a deal
  that barely pays may be refused.
- Moving rows within a component has to pay in the same way as a transfer. Of equally good deals, one
  that transfers the fewest workers is taken.
- A lent worker stays until a later deal moves it. A lender gives up the workers in its last seats.
- Time lost to faults isn't counted in a row's cost, so faults never change an allocation.
- Workers are numbered from w0 in the order ocean, air, ice. A leader isn't a worker, and has no rows.
- A worker may have no rows, if no quote for using it would pay. It's shown as idle. A worker is never
  transferred only to be idle.
- The initial fields are fixed. The seed only chooses delays and faults, and the same options always
  give the same output.
- A node repeats what hasn't been answered at a fixed period, which grows with `--delay` and with the
  grid. So even a run with no faults has retries among its messages.
- A crash of a node that's already down, or after the run has ended, doesn't happen and isn't counted.
  Messages that reach a crashed node are dropped, but aren't counted as lost.
- Sizes, costs, the delay and the downtime can be at most 1,000,000, which keeps sums within 64 bits.
  `--loss` can be at most 99, since a run has to end.
