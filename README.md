# Ocean, Air and Ice

This program simulates a cluster that runs toy ocean, air and ice models together. Each of these three
*components* has a grid, whose rows are divided among its *crew* of workers. The components exchange
whole units of water in every *interval*, so as the ice sheet grows, the others wait for it. They lend
it workers whenever that's predicted to save more than it costs, through crashes and lost messages.
The command prints who had which rows, the waiting time in simulated ticks, and the final fields.

## Running it

    stet build
    tmp/main --compare

This runs 12 workers for 40 intervals. Its summary lists each *deal*, which is an agreement to move
rows between workers. A deal is a *transfer* if it also moves workers between crews, as this one does:

    Interval 2: w5 from ocean to ice; predicted saving 1872, cost 154
      ocean  w0:0-6 w1:7-13 w2:14-20 w3:21-27 w4:28-31
      ice    w10:0-10 w11:11-21 w5:22-31

After each interval, the deal that saves the most over the remaining run, after its cost, is taken if
it pays. A tie goes to fewer transferred workers, and no worker is transferred only to be idle.

The summary then divides up each component's time. It's *computing* for as long as its slowest worker,
*regridding* while it takes on workers and moves rows, and *waiting* until the others finish. Otherwise
it's *delayed* by messages and crashes. `--compare` also runs the other policies, where `reshape` only
moves rows and `fixed` changes nothing:

    Policy   ocean waits  air waits  ice waits  elapsed
    lend            4356       7148        129    25371
    reshape        56954      56936          0    68842
    fixed          56954      56936          0    68842

`tmp/main --help` lists the options. These runs melt the ice, and add faults:

    tmp/main --intervals 70 --thaw 45
    tmp/main --loss 20 --repeats 10 --crash-rate 5 --crash ice@500 --seed 7

The exit code is 0 for a finished run, 1 if the run failed one of its own checks, 2 for a bad option or
forecast, 3 if the output couldn't be written, and 141 for a closed pipe. A run that's out of memory
stops with 102, or is killed with 137. It then has no report, since nothing is printed until the end.

## Forecasts

A saving assumes that rows will go on costing what they just did. So growing ice gets its workers a
little late, and a run may buy them for ice that's about to melt. A *forecast* says what the rows will
cost, and `--report timings` writes one. Here it cuts a run from 95,367 ticks to 49,847:

    RUN="--intervals 114 --thaw 40 --ocean 6 --air 6 --ice 6 --worker-cost 5000"
    tmp/main $RUN --report timings > timings.csv
    tmp/main $RUN --forecast timings.csv

A forecast has lines like `40,ice,9,4,4,8`, in any order. Each gives an interval (1 to 1,000,000), a
component, and ticks (0 to 1,000,000,000) for each row, or one number for every row. A line holds until
its component's next, and where none holds, the latest measurements do. Blank lines, CRLF and lines
beyond the run's end are allowed. A malformed line is refused, as is a second for the same interval and
component, or a file that's empty or blank.

The forecast gives each transfer an *outlook*. That's the highest running total of ticks that the new
crews would save over the present ones, with both on their fastest grids, and it's at least 0. A
transfer's predicted saving is lowered to its outlook, if that's less.

`--report transfers` prints each transfer's interval, new crew sizes, cost, predicted saving and
*hindsight*, which is its outlook with the run's own timings as the forecast. A hindsight below the
cost shows a mistake. Neither report goes with `--compare`.

## Cooldowns

With `--cooldown TICKS` (0 by default), no transfer starts until that long after the last one's first
interval began. Deals that only move rows are still taken meanwhile, and don't restart the cooldown.
Each interval counts for as long as its slowest component took to regrid and compute. Time lost to
messages and crashes doesn't count, so transfers are further apart than that on the run's clock.

An outlook or a hindsight only counts a running total where workers could be given back. That's once
the new crews' intervals, with no regridding, have lasted the cooldown, and at the end of the run.
`--compare` uses the forecast and the cooldown for `lend`, and they change nothing for other policies.

## Warnings and limits

- **Lending can make a run slower, and so can only moving rows.** With
  `--rows 360 --ocean 200 --air 200 --ice 200 --row-cost 10`, `reshape` takes 39,616 ticks and `fixed`
  22,211. No forecast or cooldown checks a deal that only moves rows, and `--report transfers` omits it.
  Deals are judged one at a time, so even a perfect forecast doesn't always help.
- **A forecast that was cut short can pass for a shorter one,** with no warning. `20,ice,281,257` cut
  to `20,ice,28` is read as 28 for every row. So check that the first run exited with 0.
- **Without a forecast, a long cooldown can strand workers** where they're no longer needed.
  `--rows 720 --columns 1440 --intervals 100 --ocean 60 --air 40 --ice 20` has 47 transfers, and runs
  in under 10 seconds. With `--cooldown 1000000000` it has one, and takes three times as many ticks.
- **A crashed worker holds up the whole run, even if it has no rows.** Nothing is replicated, and an
  interval only ends when every worker has reported.
- **The negotiation's time grows with the square of the number of workers.** With up to 10,000 rows of
  12 cells and 40 intervals, 5,000 workers fit in 1 GB, whatever the crews and prices.
- **A forecast can slow the program.** One that changes in every interval usually no more than doubles
  its time. But it can take minutes if the components take turns to be by far the slowest. The time
  also grows with the square of the number of changes, so 20,000 can make a run five times as slow.
  Many lines with many workers and rows are slow too, as is `--report transfers` on such a run.

## How it works

Each component has a leader (src/leaders.stet) and workers (src/workers.stet), which share nothing but
messages. A node saves what others may rely on before it tells them, and keeps asking for what it lacks.
In each interval, the workers follow a *plan* of who owns each row (src/plans.stet), exchange water,
compute, and report what each row took. Each leader then offers *quotes*, which give its time and its
pause to regrid for each size of crew (src/offers.stet). The slowest component's leader picks one quote
from each offer (src/deals.stet), and announces the next plan. NOTES.md has the finer rules.

## What's proved, and what's only tested

**These are proved of every run that finishes,** whatever its options and faults (src/simulation.stet):
- Every final cell, exchanged total and row's time equals a formula that knows nothing of workers or
  messages (src/undivided.stet).
- Faults never change a plan. In each plan, every worker serves one component, every component has a
  worker, and every row has one owner.
- No worker or row moves unless the predicted saving exceeds the cost. The saving comes from what the
  rows really took, lowered to a transfer's outlook, and the cost from what really moves.
- Transfers are at least the cooldown apart, and no cooldown lasts longer than it has to.

**These are proved of single steps:**
- Splitting, routing, adding up and computing rows each keep the water.
- `lend` quotes for every size of crew, `reshape` for just the present size, and `fixed` for no change.
- If any choice of quotes pays, the best is taken. The only choices left out are transfers during a
  cooldown and, with a forecast, those that leave a lent worker without rows.
- In a transfer, only the lent workers change places. Without a forecast, a deal would gain less if a
  borrower took a quote for one worker fewer.
- A forecast's line holds until its component's next, and an outlook is worked out as defined above.
- With a run's own timings as its forecast, each transfer's hindsight exceeds its cost. It's only
  tested that the `timings` report reads back as those timings, and that hindsight gets the cooldown.

**The proofs don't say** that a run finishes, that a worker is ever lent, or that any deal makes a run
faster. Outlooks and hindsight assume that workers are given back for nothing, at the best time. A deal
is only the best of what was quoted. The formula shares its first fields, temperatures, rates and order
of exchange with the code, so a slip there would be in both. The proofs also rest on checks that the
nodes make on every call: that no interval is skipped, and that a worker only adds up its own water.

**Every run also checks,** from the workers' reports (src/ledgers.stet), the order of the intervals, the
owners, the savings and the costs. With a forecast, it only checks that a transfer's saving is above
its cost and no more than was measured. It checks, and doesn't prove, that a whole run keeps its water
and its cooldown by the clock. `--compare` checks that the policies agree on fields and totals.

**These are only tested:**
- Runs finish, under generated faults, a hostile network, and a crash of any node at any tick.
- The physics matches a plain model, and the fastest grids match an exhaustive search.
- Without a forecast, every transferred worker is given rows.
- The faults happen as often as asked, and a crashed node is silent and loses what it hadn't saved.
- The options, the reading of forecasts, the waiting and elapsed times and the printing are right.
- The memory and the time are within the limits above.

`stet prove` runs the proofs, and `stet test --scripts` runs the tests. The scripts in slow/ try memory
and time at full size, with `PROGRAM` set to the built program's whole path.
