# Reviews

## 2027-01-09, after `--cooldown` (bcbaec9)

I found no wrong answer and no panic, and one run that takes minutes where seconds would do.

### What I tried
- About 9,000 random small runs against a separate Python model, with cooldowns, free moves, more
  workers than rows, and right, wrong and no forecasts. Each was run with and without crashes and lost,
  late and repeated messages. The fields, exchanged totals, owners, savings, costs, spacing and both
  reports all agreed. With no row cost and no forecast, each deal was also the best that's possible.
- Forecasts that were empty, malformed, cut short, repeated or 11 MB on one line, with odd line
  endings, and read through links and pipes. Also bad values for the options, and a closed output.
- Runs with 5,000 workers, 1,000,000 rows or 1,000,000 intervals, and the longest delay and downtime.

### Bug: with many workers, a forecast that keeps changing takes minutes

    seq 5000 | awk '{ print $1 ",ice," 12 + $1 % 2 }' > seasons.csv
    tmp/main --rows 360 --intervals 5000 --ocean 60 --air 40 --ice 20 --report transfers --forecast seasons.csv

**It should** take about half a minute. It takes 32 seconds with no forecast, and 26 with the one line
`1,ice,12`, which gives the same answer: no transfers. A line for each interval is an ordinary
forecast, and these are the crews of README.md's large run.

**It took** over 8 minutes (494 seconds), with the right answer. README.md warns of 40 seconds for a
forecast that's four times as long, and doesn't say that the number of workers matters. With the
default rows and 12 workers, this forecast adds only 7 seconds.

### Gaps for the owner to decide
README.md or NOTES.md names or implies each of these, so I don't count them as bugs.

1. **A cooldown can make a perfect forecast buy a bad transfer, and hindsight calls it good.** Run
   `--intervals 300 --thaw 30 --ocean 2 --air 2 --ice 2 --cooldown 1000000000` with its own timings as
   the forecast. Its one transfer is reported with a cost of 164 and a hindsight of 5,932. But the
   worker can't be given back, and the run takes 345,013 ticks, where `fixed` takes 247,214. With
   `--cooldown 200000` it takes 302,792. The ticket asks for this. Should an outlook count at least
   until the cooldown ends?
2. **On a slow network, a cooldown lasts several times as long as was asked.** With
   `--cooldown 30000 --delay 1000`, the second transfer waits from interval 2 to 34, in a run of 40
   intervals and 157,418 ticks. This is the open question in NOTES.md.
3. **Without a forecast, lending can nearly double a run.** README.md's `$RUN` takes 95,367 ticks
   under `lend`, 71,598 under `fixed` and 49,847 under `reshape`.
4. **When rows are dear, a transfer that pays is missed.** `--row-cost 400` never changes anything.
   At interval 29, w5 could leave its two rows to w4 and join the ice, as `w10:0-4 w11:5-26 w5:27-31`,
   for a predicted saving of 9,288 and a cost of 7,300.
5. **A forecast that's empty or cut short can be accepted with no warning.** `$RUN` takes 49,847 ticks
   with its timings, 66,340 with their first 90 lines, and 95,522 with an empty file, such as a failed
   first run leaves. A line cut within its first number, as `20,ice,281,257,…` to `20,ice,28`, is read
   as 28 for every row. Should the summary say how much of the run the forecast had lines for?

## 2027-01-09, a second look at the same code (9fb3591)

I found no wrong answer and no panic, and one run that takes six times the memory that README.md
allows. The code hasn't changed, so the bug and the gaps above are still open.

### What I tried
- 3,000 random small worlds under all three policies, half of them with faults, and with up to 30
  scripted crashes. A separate Python script checked the summary's moves, costs, computing and
  regridding against the `timings` report, its totals, and the `--compare` table. Without faults, it
  also checked the waiting and elapsed times, to within a few message delays. All agreed.
- 1,500 random runs against the program from before `--cooldown`, with 0 and with no option. The
  output was the same, and three larger runs were as fast.
- 300 random runs of up to 1,200 workers and 1,440 rows, with mixed options. The longest took 20
  seconds. Also 5,000 workers on grids of up to 20,000 rows, and 120 workers with `--loss 99` or the
  longest downtime.
- `--compare` on 360 worlds with no thaw, crash counts at four rates, crashes at the tick of a restart,
  odd names for a forecast, and other files in its place. A run refused memory exits with 102.

### Bug: 5,000 workers take 5.7 GB, where README.md says up to about 900 MB

    tmp/main --rows 10000 --thaw 30 --ocean 500 --air 500 --ice 4000

**It should** take about 900 MB at most. README.md says that the negotiation's time and memory grow
with the square of the number of workers, "and 5,000 take up to about 900 MB". It gives no other
condition, and this is only two rows for each worker. The grids aren't what takes the room: the run
takes 40 MB and 2 seconds with `--policy fixed`.

**It took** 5,696 MB and 198 seconds, and ended at the same tick as under `fixed`. A machine sized by
README.md would lose the whole report. For a quicker case, use `--intervals 10` and no `--thaw`, which
takes 2,636 MB. That falls to 907 MB with `--row-cost 0`. Other crews do it too:
`--rows 10000 --intervals 20 --ocean 2500 --air 1500 --ice 1000` takes 1,679 MB.

### Gaps for the owner to decide
Both follow from rules in NOTES.md, so I don't count them as bugs.

1. **Only moving rows can make a run 78% longer, and no forecast or cooldown stops it.**
   `--rows 360 --ocean 200 --air 200 --ice 200 --row-cost 10 --compare` takes 39,616 ticks under `lend`
   and `reshape`, and 22,211 under `fixed`. There's no thaw and no transfer. Nine deals cost 22,670
   ticks and save 5,293, since each counts on a grid that's soon replaced. The run's own timings as its
   forecast change nothing, nor does the longest cooldown, and `--report transfers` lists none of them.
   With the default row cost it's 11% longer. `reshape` was slower than `fixed` in 67 of my 360 worlds,
   but the documents only warn of lending. Should a forecast check these deals too?
2. **A crashed worker holds up the whole run even if it has no rows.** In `--ocean 40 --policy fixed`,
   w39 is idle throughout. Adding `--crash w39@100 --downtime 100000` takes the run from 68,845 ticks
   to 168,182. NOTES.md says that the others wait because nothing is replicated, but w39 holds nothing.
