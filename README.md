# Ocean, Air and Ice

Toy ocean, air and ice models run together on a simulated cluster, and exchange whole units of water in
every interval. As the ice sheet grows, the others wait for it, so they lend it workers whenever
that's predicted to save more than it costs. Nodes crash and messages get lost on the way. The
command prints the allocations, the waiting time and the final integer fields.

## Running it

    stet build
    tmp/main --compare                      # 12 workers, 40 intervals, a growing ice sheet
    tmp/main --intervals 70 --thaw 45       # the ice melts, and gives workers back
    tmp/main --cooldown 2500                # at least 2,500 ticks between transfers
    tmp/main --loss 20 --repeats 10 --crash-rate 5 --seed 7
    tmp/main --crash ice@500 --crash w5@390 --downtime 1000
    tmp/main --help

The first prints each change of allocation, like this:

    Interval 2: w5 from ocean to ice; predicted saving 1872, cost 154
      ocean  w0:0-6 w1:7-13 w2:14-20 w3:21-27 w4:28-31
      ice    w10:0-10 w11:11-21 w5:22-31

Then come a table of the intervals, each component's time, and the fields. `--compare` adds:

    Policy   ocean waits  air waits  ice waits  elapsed
    lend            4356       7148        129    25371
    reshape        56954      56936          0    68842
    fixed          56954      56936          0    68842

`reshape` only moves rows within a component, and `fixed` changes nothing. test/small.out has the
whole output of a small run.

**Lending can make a run slower, and so can only moving rows,** since a deal's saving assumes that rows
will go on costing what they just did. `--rows 360 --ocean 200 --air 200 --ice 200 --row-cost 10` takes
39,616 ticks under `reshape`, and 22,211 under `fixed`. No forecast or cooldown checks a deal that only
moves rows, and `--report transfers` omits it. `--compare` shows the loss.

All times are simulated ticks. A component is *computing* for as long as its slowest worker, and
*regridding* while it takes on workers and moves rows. It's *waiting* from when its last worker
finishes an interval until every component's has. The rest of the run, it's *delayed* by messages
and crashes.

**A crashed worker holds up the whole run, even if it has no rows.** Nothing is replicated, and an
interval only ends when every worker has reported.

The exit code is 0 for a finished run, 1 if the run broke one of the rules below, 2 for a bad option
or forecast, and 3 if the output couldn't be written. A closed pipe, as with `| head`, ends it quietly
with 141.

If the system refuses it more memory, the run stops with 102, and says "The program ran out of
memory" on standard error. The system may kill it instead, with no message, which a shell shows as
137. Nothing is printed until a run is over, so either way there's no report.

## Cooldowns

With `--cooldown TICKS` (0 to 1,000,000,000, and 0 by default), all three crews stay as they are for
at least that long after a deal that transfers workers, or gives them back. It's counted from the
start of that deal's first interval, before its regridding, to the start of the next transfer's.
Exactly that many ticks is enough, and a run's first transfer is never held back.

**Only regridding and computing count,** by the component that took longest over them in each
interval. Time lost to messages and crashes doesn't, so that faults can't change an allocation. On
the run's clock, transfers are therefore further apart than the cooldown.

During a cooldown, the best deal that only moves rows is still taken if it pays, and doesn't start
the cooldown again. Afterwards, deals are chosen as usual from the latest measurements, and may move
several workers at once. `--compare` uses the cooldown for `lend`, and it changes nothing for the
other policies.

Outlooks and hindsight allow for a cooldown, as the next section says. The saving by the last
interval's measurements doesn't, so without a forecast a long cooldown can leave workers where they're
no longer needed. The large run under "How it works" transfers workers in 47 intervals. With
`--cooldown 1000000` it does in 17, and takes 2% more ticks. With the longest cooldown it does once,
and takes three times as many.

## Forecasts and reports

This run buys workers for ice that's about to melt. `--report transfers` shows the mistakes, whose
hindsight is below their cost:

    RUN="--intervals 114 --thaw 40 --ocean 6 --air 6 --ice 6 --worker-cost 5000"
    tmp/main $RUN --report transfers

    interval,ocean,air,ice,cost,predicted,hindsight
    2,7,6,5,5058,5424,395
    21,7,4,7,10096,11562,5941
    ...

A first run can tell a second what's coming. The second makes none of those transfers, and takes
49,847 ticks in place of 95,367:

    tmp/main $RUN --report timings > timings.csv
    tmp/main $RUN --forecast timings.csv

**A forecast** has lines like `40,ice,9,4,4,8`: an interval (1 to 1,000,000), a component, and ticks
(0 to 1,000,000,000) for each row, or one number for every row. A line holds from its interval until
that component's next. Where none holds, rows are expected to cost what they were just measured to.
Lines come in any order, and may end in CRLF. Blank ones are skipped, and those beyond the run's end
are checked but unused. A malformed line, or a second for the same interval and component, is refused
by its number. So that a failed first run can't spoil a second, a file with no lines, or only blank
ones, is refused as empty under every policy.

**A file that was cut short can pass for a shorter forecast,** with no warning. Its last lines hold for
the rest of the run, and `20,ice,281,257,…` cut to `20,ice,28` is read as 28 for every row. So check
that the first run exited with 0 before you use its timings.

**A deal's outlook** compares each remaining interval's length with the present crew sizes and with
the deal's, when every component is on its fastest grid for that interval's forecast. The running total
of ticks saved only counts where workers could be given back. That's at the end of each interval by
which those lengths, with the deal's crews and no regridding, add up to at least the cooldown, and
always at the end of the run. The outlook is the highest total that counts, and is at least 0.

With a forecast, a transfer's predicted saving is the usual figure or its outlook, whichever is less.
A deal that would leave a transferred worker without rows is passed over, and deals that only move
rows are judged as usual. `--compare` uses the forecast for `lend`. Deals are still judged one at a
time, so even a perfect forecast doesn't always make a run faster.

**`--report`** chooses the whole output. Only `summary` goes with `--compare`.
- `summary` is the default, and is described above.
- `timings` is what each row took in each interval, as a forecast file.
- `transfers` has a line for each deal that transferred workers: its first interval, the new crew
  sizes, its cost, its predicted saving, and its outlook with this run's own timings as the forecast.
  That's its hindsight, and it allows for the run's cooldown even if there was no forecast.

## How it works

Each component has a leader (src/leaders.stet) and some workers (src/workers.stet). All of them are
separate nodes, which share nothing but messages. In each interval:

1. Each leader sends its workers the plan, which says who owned each row and who owns it now.
2. Workers split their old rows into parcels (src/climate.stet): water that stays, that spreads north
   and south, and that crosses the border, from ocean to air to ice and back to the ocean. They send
   each parcel to its row's new owner (src/routes.stet).
3. Workers add up their parcels, compute, save, and report what each row took.
4. Each leader bids to the other two, with a quote for every size of crew: its fastest grid, the
   time for an interval, and the pause to change over (src/deals.stet). Where a smaller crew's grid
   would move fewer rows, it also quotes that one, with its spare workers idle. A quote only
   names its grid, which is worked out again if the quote is taken.
5. The leader of the slowest component picks the quotes that save the most after their cost, if any
   pay, and announces the next plan (src/plans.stet). With a forecast, it also works out each
   promising transfer's outlook (src/outlooks.stet). The plan carries what's left of any cooldown,
   and until that's over, only quotes for the present crews are picked.

A node saves what others may rely on before it tells them, and keeps asking for what it lacks.

A run of 720 by 1,440 cells, 120 workers and 100 intervals takes about 10 seconds, and about as long
with its own timings as the forecast or with either report. The negotiation's time grows with the
square of the number of workers. With up to 10,000 rows of 12 cells and 40 intervals, 5,000 workers
fit in 1 GB, whatever the crews and prices. Those in slow/memory.sh take about 50 MB.

**A forecast** that changes in every interval usually adds little. With 360 rows, 120 workers and 5,000
intervals, a run takes about 20 seconds with no forecast, and little more if the ice's line changes
each time, with or without a cooldown. If all three lines do, it takes about twice as long. An outlook
takes a step for each change that's still to come, but most transfers are ruled out together, because
one of their crews is too slow even on its own (src/surveys.stet). These can still make a forecast slow:
- **Components that take turns to be the slowest,** while the measurements keep asking for transfers
  that the forecast refuses. No one crew rules those out, so each needs its outlook. If a different
  component is by far the slowest in every interval, that run takes minutes.
- **Very many changes,** since the time grows with the square of their number. With the default world
  and 20,000 intervals, a change in each that refuses a transfer makes a 3-second run take 15.
- **Many lines with many workers and rows,** since each line's fastest grid is found for every size of
  crew, before the run starts. `--report transfers` does that for the run's own timings too.

## What's proved, and what isn't

**Proved of every run that finishes,** for any policy, forecast, cooldown, crews, crashes and network
(the claims on `run` in src/simulation.stet):
- Every final cell, and each interval's exchanged totals, equal a formula that knows nothing of
  workers or messages (src/undivided.stet). So no redistribution, forecast or fault changes them.
  The same goes for what each row took.
- Each interval's plan depends only on the world, the policy, the prices, the forecast, the cooldown
  and the first crews. So faults never change an allocation, or what the `timings` and `transfers`
  reports are written from.
- In each plan, each worker has exactly one seat, each component has a worker, and each row is in
  the task of exactly one worker. A worker only reports the task that the plan gives it.
- No worker or row moves unless the predicted saving over the remaining intervals exceeds the cost.
  The saving comes from what each row really took in the interval before. The cost is the price of
  the workers that really change component and the rows that really change worker
  (src/transfers.stet).
- A deal records that saving and that cost. With a forecast, a transfer records its outlook as the
  saving if that's less, and it still exceeds the cost.
- Any two transfers are at least the cooldown apart, counting only regridding and computing. Only a
  transfer starts a cooldown, and it ends as soon as that many ticks have been counted
  (src/cooldowns.stet).

The proof goes node by node. src/courses.stet says what each plan and message has to be, and a node
that has only heard such messages only sends such messages, whatever their order and whenever it
crashes. The step for one interval, `pack` and `work` in src/routes.stet, is proved for any two
allocations, and not just those that the leaders would choose.

**Also proved,** of single steps:
- Splitting a row into parcels, routing them, adding them up and computing a row each keep the water.
- In a transfer, only the lent workers change seats.
- A component quotes for every size of crew under `lend`, for just its own under `reshape`, and for
  no change under `fixed`.
- If any allowed choice of quotes pays, the best one is taken: no other gains more, or as much with
  fewer transfers (src/bargains.stet). Only two kinds of choice aren't allowed: a transfer during a
  cooldown and, with a forecast, a transfer that leaves a lent worker without rows.
- Without a forecast, no worker is transferred needlessly: a deal would gain less if a borrower took
  any of its quotes for one worker fewer, and the lender kept that worker.
- A forecast's line holds until its component's next, and an outlook is the highest running total
  that counts, for any cooldown (src/running_totals.stet). Ruling transfers out together never passes
  over a better deal (src/surveys.stet).
- With a run's own timings as its forecast, each transfer's hindsight exceeds its cost, whatever the
  cooldown (src/reports.stet). That's proved when the forecast and hindsight use the same figures,
  for every component and interval, and the same cooldown. That the `timings` report, read back,
  gives those figures, and that the `transfers` report uses the run's cooldown, are only tested.

**Where the proofs stop:**
- They don't say that a run finishes. One that hung, panicked or stopped at a check below would
  break no claim. Nor do they say that a worker is ever lent.
- They don't say that any deal makes the run faster, whether it only moves rows or is a transfer whose
  hindsight exceeds its cost. Outlooks and hindsight assume the fastest grids, and that workers are
  given back for nothing, at the best time that the cooldown allows.
- A deal is only the best of what was quoted. Another grid may be better, as NOTES.md explains.
- They don't cover the waiting and elapsed times, the options, reading a forecast file or the
  printing.
- The formula shares the first fields, the temperatures, the rates of spread and drift, and the
  order of the ring with the code. A slip in one of those would be in both.

**Checked in every run,** from the workers' reports (src/ledgers.stet), with exit code 1:
- The final water is what the world began with. For a whole run, that's checked and not proved.
- No interval starts early, and none is missing from the report.
- No worker has two tasks in an interval, and every row has one owner.
- Whatever moved was predicted to pay, and the deal gave the right saving and cost. With a forecast,
  a transfer's saving is only checked to be above its cost, and no more than the measured figure.
- Transfers are at least the cooldown apart on the run's clock. That's checked and not proved.
- With `--compare`, all three policies give the same fields and exchanged totals.

The proofs also rest on checks that the nodes make on every call, and that panic: no node skips an
interval, and a worker only adds up parcels for its own rows and for the interval that it's in.

**Only tested:**
- That a run finishes. Generated runs with crashes and lost, late and repeated messages have to end,
  as do runs under an adversarial network, and with each node crashed at each tick of a small run.
- The physics that the formula shares with the code, against a plain model that shares nothing.
- That the fastest grid for each size of crew is found, for quotes and outlooks alike, against an
  exhaustive search. Also that every transferred worker is given rows when there's no forecast, and
  what each policy does in a whole run.
- That the faults really happen: as often as asked and throughout a run, and that a crashed node is
  silent and loses all that it hadn't saved.
- That each option reaches the run, which forecast files are refused, the times spent computing,
  waiting and delayed, and the printed reports.
- The memory that 5,000 workers take, and the time that a forecast adds. The scripts in slow/ try
  those at full size, with `PROGRAM` set to the built program's whole path.
