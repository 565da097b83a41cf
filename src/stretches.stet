// Works an outlook out quickly, by taking each stretch of equal intervals in one step.
part of outlooks

pub fn Prospect.work_out_outlook(self, sizes: Trio<Size>) -> i128 {
  claim result == @outlook(sizes)

  @outlook_by_stretches(@stretches(), sizes)
}

// The intervals from `first` up to, but not including, `end` are all expected to be the same. Each
// would take `present` ticks with the present crews.
type Stretch { first: Size, end: Size, present: Ticks }

// Divides the rest of the run into stretches, with the latest first.
fn Prospect.stretches(self) -> List<Stretch> {
  claim @is_divided(@first, result)

  var stretches = List<Stretch>(), end = @forecast.intervals.size + 1
  while end > @first {
    first = max(@forecast.intervals[end - 2].since, @first)
    stretches.push(Stretch { first, end, present: @look_up_interval(first, @sizes) })
    end = first
  }

  stretches
}

fn Prospect.outlook_by_stretches(self, stretches: [Stretch], sizes: Trio<Size>) -> i128 {
  spec steps = @outlook_steps(sizes)

  proved require @is_divided(@first, stretches)
  claim result == @outlook(sizes)

  proof outlook_is_best_ahead(self, sizes)
  var total = RunningTotal(@cooldown)
  for at, stretch in reverse stretches {
    invariant total.will_reach(steps, @intervals_in(stretches, at)) == @outlook(sizes)

    ticks = @look_up_interval(stretch.first, sizes)
    spec step = Step { saved: stretch.present - ticks, cooling: ticks }
    proof equal_steps_add_up(
      steps,
      stretch.first - @first,
      stretch.end - @first,
      total.cooldown_left,
      step,
    )
    total.add(stretch.end - stretch.first, saved: stretch.present - ticks, cooling: ticks)
  }

  total.finish()
}

fn Prospect.look_up_interval(self, interval: Size, sizes: Trio<Size>) -> Ticks {
  claim result == @interval_ticks(interval, sizes)

  ticks = trio(component => @look_up_crew(interval, component, sizes.at(component)))
  max(ticks.ocean, max(ticks.air, ticks.ice))
}

fn Prospect.look_up_crew(self, interval: Size, component: Component, seats: Size) -> Ticks {
  claim result == @crew_ticks(interval, component, seats)

  if @forecast.intervals[interval - 1].paces.at(component) is some(pace) {
    pace[seats - 1]
  } else {
    @measured.at(component)[seats - 1]
  }
}

// The rest of this part is only for the proof that the code above follows the rule.

// Says that these stretches run from the interval `from` to the end of the run, latest first.
spec fn Prospect.is_divided(self, from: Int, stretches: [Stretch]) -> Bool {
  (if stretches.last() is some(earliest) { earliest.first == from } else { from >= @end() })
    and every at, stretch in stretches {
      from <= stretch.first < stretch.end
        and stretch.end == (if at == 0 { @end() } else { stretches[at - 1].first })
        and @is_even(stretch)
    }
}

spec fn Prospect.is_even(self, stretch: Stretch) -> Bool {
  1 <= stretch.first < stretch.end <= @end()
    and stretch.present == @interval_ticks(stretch.first, @sizes)
    and every at in stretch.first - 1..stretch.end - 1 {
      @forecast.intervals[at].paces == @forecast.intervals[stretch.first - 1].paces
    }
}

// How many intervals the stretches from `at` on have.
spec fn Prospect.intervals_in(self, stretches: [Stretch], at: Int) -> Int {
  (stretches.get(at)?.end else @first) - @first
}

// What each of the intervals to come does to an outlook's running total.
spec fn Prospect.outlook_steps(self, sizes: Trio<Size>) -> [Step] {
  range_list(@first, @end()).map(interval => {
    ticks = @interval_ticks(interval, sizes)
    Step { saved: @interval_ticks(interval, @sizes) - ticks, cooling: ticks }
  })
}

proof fn outlook_is_best_ahead(prospect: Prospect, sizes: Trio<Size>) {
  claim prospect.outlook(sizes)
    == max(best_ahead(prospect.outlook_steps(sizes), 0, prospect.cooldown), 0)

  if prospect.first <= prospect.end() {
    best_ahead_is_highest_total(prospect, prospect.first, prospect.cooldown, sizes)
  }
}

proof fn best_ahead_is_highest_total(prospect: Prospect, from: Int, left: Int, sizes: Trio<Size>) {
  spec best = best_ahead(prospect.outlook_steps(sizes), from - prospect.first, left)

  require prospect.first <= from <= prospect.end()
  decreases prospect.end() - from

  claim every end in from..prospect.end() + 1 {
    if prospect.counts(from, end, left, sizes) { prospect.running_total(from, end, sizes) <= best }
  }

  claim any end in from..prospect.end() + 1 {
    prospect.counts(from, end, left, sizes) and prospect.running_total(from, end, sizes) == best
  }

  if from < prospect.end() {
    next_left = max(left - prospect.interval_ticks(from, sizes), 0)
    best_ahead_is_highest_total(prospect, from + 1, next_left, sizes)
  }
}
