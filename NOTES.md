# Notes

## Open questions
None.

## Rules that must always hold
1. Each worker serves one component at a time, and no component is left without a worker.
2. Every row has one owner in each interval.
3. Redistribution changes no cell value and no exchanged total.
4. A worker is transferred only when the predicted saving over the remaining run exceeds the cost.
5. No water is made or lost.
6. Crashes and lost, late or repeated messages only cost time. The run still ends, with the same
   allocations, exchanged totals and fields, and the same `timings` and `transfers` reports.
7. A forecast, however wrong, changes no cell or exchanged total, and never allows a transfer that
   the last interval's measurements wouldn't pay for.
8. With a run's own timings as its forecast, every transfer's hindsight exceeds its cost, whatever
   the cooldown.
9. Two deals that transfer workers are never less than the cooldown apart, from the start of one's
   first interval, before its regridding, to the start of the other's.
10. A run with `--cooldown 0` gives the same output as one without the option, and neither holds a
    transfer back.
11. An outlook or a hindsight only counts a running total where workers could be given back: once
    the deal's own intervals have lasted the cooldown, or at the end of the run.

## Other rules
- A saving is predicted by assuming that each row will go on costing what it cost in the last
  interval. So a growing ice sheet gets its workers a little late, and lending or only moving rows
  can be slower than doing nothing. A forecast only lowers a transfer's predicted saving, to its
  outlook if that's less.
- A saving is judged for a whole deal, which may move several workers. The deal with the greatest
  predicted saving after its cost is taken, of those that the cooldown allows.
- Each interval counts toward a cooldown for as long as the component that took longest to regrid and
  compute in it. That includes the regridding of a deal that only moves rows. Time lost to messages
  and crashes doesn't count, so a transfer can be held back when the run's clock is already past it.
- Only the current grid and one fastest grid for each size of crew are quoted, with or without idle
  workers. Another may move fewer rows, so a change that would pay is sometimes missed.
- A deal's cost is the sum of the three components' pauses, though they overlap in time. So a deal
  that barely pays may be refused.
- Moving rows within a component has to pay in the same way as a transfer. Of equally good deals, one
  that transfers the fewest workers is taken.
- A lent worker stays until a later deal moves it. A lender gives up the workers in its last seats.
- Time lost to faults isn't counted in a row's cost, so faults never change an allocation.
- Workers are numbered from w0 in the order ocean, air, ice. A leader isn't a worker, and has no rows.
- A worker may have no rows, if no quote for using it would pay. It's shown as idle. A worker is never
  transferred only to be idle.
- A forecast whose lines are all beyond the run's end is still a forecast: each transfer has to pay
  against the fastest grids of the present crews, and not just against their present grids.
- A forecast's numbers are plain digits, with no sign or spaces. A line of only white space is blank,
  and a byte-order mark is ignored. The file is checked under every policy.
- The models pass whole units of water around, so that a lost or repeated message would show.
- The initial fields are fixed. The seed only chooses delays and faults, and the same options always
  give the same output.
- A node repeats what hasn't been answered at a fixed period, which grows with `--delay` and with the
  grid. So even a run with no faults has retries among its messages.
- A crashed node loses its memory and the calculation in progress, and always comes back with what it
  had saved. Nothing is replicated, so the others wait.
- Random crashes are spread over the last interval's computing time and a little more. So they miss
  the end of the first interval, and of any that faults prolong. `--crash` reaches any tick.
- A crash of a node that's already down, or after the run has ended, doesn't happen and isn't counted.
  Messages that reach a crashed node are dropped, but aren't counted as lost.
- Sizes, costs, the delay and the downtime can be at most 1,000,000, which keeps sums within 64 bits.
  `--loss` can be at most 99, since a run has to end.
- A few thousand workers are enough, though the options accept more.
