# Reviews

## 2027-01-09, after `--cooldown` (bcbaec9)

I found no wrong answer and no panic, and one run that takes minutes where seconds would do.

### What I tried
- About 9,000 random small runs against a separate Python model, with cooldowns, free moves, more
  workers than rows, and right, wrong and no forecasts. Each was run with and without crashes and lost,
  late and repeated messages. The fields, exchanged totals, owners, savings, costs, spacing and both
  reports all agreed. With no row cost and no forecast, each deal was also the best that's possible.
- Forecasts that were empty, malformed, cut short, repeated or 11 MB on one line, with odd line
  endings, and read through links and pipes. Also bad values for the options, and a closed output.
- Runs with 5,000 workers, 1,000,000 rows or 1,000,000 intervals, and the longest delay and downtime.

### Bug: with many workers, a forecast that keeps changing takes minutes

    seq 5000 | awk '{ print $1 ",ice," 12 + $1 % 2 }' > seasons.csv
    tmp/main --rows 360 --intervals 5000 --ocean 60 --air 40 --ice 20 --report transfers --forecast seasons.csv

**It should** take about half a minute. It takes 32 seconds with no forecast, and 26 with the one line
`1,ice,12`, which gives the same answer: no transfers. A line for each interval is an ordinary
forecast, and these are the crews of README.md's large run.

**It took** over 8 minutes (494 seconds), with the right answer. README.md warns of 40 seconds for a
forecast that's four times as long, and doesn't say that the number of workers matters. With the
default rows and 12 workers, this forecast adds only 7 seconds.

### Gaps for the owner to decide
README.md or NOTES.md names or implies each of these, so I don't count them as bugs.

1. **A cooldown can make a perfect forecast buy a bad transfer, and hindsight calls it good.** Run
   `--intervals 300 --thaw 30 --ocean 2 --air 2 --ice 2 --cooldown 1000000000` with its own timings as
   the forecast. Its one transfer is reported with a cost of 164 and a hindsight of 5,932. But the
   worker can't be given back, and the run takes 345,013 ticks, where `fixed` takes 247,214. With
   `--cooldown 200000` it takes 302,792. The ticket asks for this. Should an outlook count at least
   until the cooldown ends?
2. **On a slow network, a cooldown lasts several times as long as was asked.** With
   `--cooldown 30000 --delay 1000`, the second transfer waits from interval 2 to 34, in a run of 40
   intervals and 157,418 ticks. This is the open question in NOTES.md.
3. **Without a forecast, lending can nearly double a run.** README.md's `$RUN` takes 95,367 ticks
   under `lend`, 71,598 under `fixed` and 49,847 under `reshape`.
4. **When rows are dear, a transfer that pays is missed.** `--row-cost 400` never changes anything.
   At interval 29, w5 could leave its two rows to w4 and join the ice, as `w10:0-4 w11:5-26 w5:27-31`,
   for a predicted saving of 9,288 and a cost of 7,300.
5. **A forecast that's empty or cut short can be accepted with no warning.** `$RUN` takes 49,847 ticks
   with its timings, 66,340 with their first 90 lines, and 95,522 with an empty file, such as a failed
   first run leaves. A line cut within its first number, as `20,ice,281,257,…` to `20,ice,28`, is read
   as 28 for every row. Should the summary say how much of the run the forecast had lines for?
