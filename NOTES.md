# Notes

## Open questions
None.

## Rules that must always hold
1. Each worker serves one component at a time, and no component is left without a worker.
2. Every row has one owner in each interval.
3. Neither redistribution nor a forecast, however wrong, changes a cell value or an exchanged total.
4. No water is made or lost.
5. A worker is transferred only when the predicted saving over the remaining run exceeds the cost.
   A forecast never allows a transfer that the last interval's measurements wouldn't pay for.
6. Crashes and lost, late or repeated messages only cost time, which counts toward neither a row's
   cost nor a cooldown. The run still ends, with the same allocations, exchanged totals and fields,
   and the same `timings` and `transfers` reports.
7. Two deals that transfer workers are never less than the cooldown apart, from the start of one's
   first interval, before its regridding, to the start of the other's.
8. An outlook or a hindsight only counts a running total where workers could be given back: once
   the deal's own intervals have lasted the cooldown, or at the end of the run.
9. With a run's own timings as its forecast, every transfer's hindsight exceeds its cost, whatever
   the cooldown.

## Other rules
**Deals**
- Only the current grid and one fastest grid for each size of crew are quoted, with or without idle
  workers. Another may move fewer rows, so a change that would pay is sometimes missed.
- A deal's cost is the sum of the three components' pauses, though they overlap in time. So a deal
  that barely pays may be refused.
- Workers are numbered from w0 in the order ocean, air, ice. A leader isn't a worker, and has no rows.
- A lent worker stays until a later deal moves it. A lender gives up the workers in its last seats.
- A worker may have no rows, if no quote for using it would pay. It's shown as idle.

**Forecasts**
- A forecast whose lines are all beyond the run's end is still a forecast: each transfer has to pay
  against the fastest grids of the present crews, and not just against their present grids.
- A forecast's numbers are plain digits, with no sign or spaces. A line of only white space is blank,
  and a byte-order mark is ignored. The file is checked under every policy.

**Faults**
- The initial fields are fixed. The seed only chooses delays and faults, and the same options always
  give the same output.
- A node repeats what hasn't been answered at a fixed period, which grows with `--delay` and with the
  grid. So even a run with no faults has retries among its messages.
- A crashed node loses its memory and the calculation in progress, and always comes back with what it
  had saved.
- Random crashes are spread over the last interval's computing time and a little more. So they miss
  the end of the first interval, and of any that faults prolong. `--crash` reaches any tick.
- A crash of a node that's already down, or after the run has ended, doesn't happen and isn't counted.
  Messages that reach a crashed node are dropped, but aren't counted as lost.

**Sizes**
- Sizes, costs, the delay and the downtime can be at most 1,000,000, which keeps sums within 64 bits.
  `--loss` can be at most 99, since a run has to end.
- A few thousand workers are enough, though the options accept more.
