// What a change of crew sizes would save, if rows cost what a forecast says. This file has the
// rule, which is `Prospect.outlook`, and only claims use it. src/stretches.stet has the code that
// works an outlook out, and src/surveys.stet avoids most of that work in a negotiation.
part stretches, surveys

import ./climate { Ticks }
import ./components { Component, Trio, trio }
import ./forecasts { Forecast, Pace }
import ./rosters { largest_crew }
import ./running_totals { RunningTotal, Step, best_ahead, equal_steps_add_up }
import ./terms { Cooldown }

// The rest of a run, as it looks just before the interval `first`.
pub data Prospect {
  forecast: Frozen<Forecast>,
  first: Size,
  sizes: Trio<Size>,     // the present crews'
  measured: Trio<Pace>,  // stands in where no line holds
  cooldown: Cooldown,    // that a transfer would start
}

// The outlook for crews of these sizes is the highest running total that counts, and at least 0.
pub spec fn Prospect.outlook(self, sizes: Trio<Size>) -> Int {
  opaque

  claim result >= 0 and every end in @first..@end() + 1 {
    if @counts(@first, end, @cooldown, sizes) { @running_total(@first, end, sizes) <= result }
  }

  claim result == 0 or any end in @first..@end() + 1 {
    @counts(@first, end, @cooldown, sizes) and @running_total(@first, end, sizes) == result
  }

  var highest = 0
  for end in @first..@end() + 1 {
    if @counts(@first, end, @cooldown, sizes) {
      highest = max(highest, @running_total(@first, end, sizes))
    }
  }

  highest
}

// The ticks saved in the intervals from `from` up to, but not including, `end`.
spec fn Prospect.running_total(self, from: Int, end: Int, sizes: Trio<Size>) -> Int {
  @elapsed(from, end, @sizes) - @elapsed(from, end, sizes)
}

// A total only counts where workers could be given back, which is once the `cooldown` is over, and
// at the end of the run.
spec fn Prospect.counts(self, from: Int, end: Int, cooldown: Int, sizes: Trio<Size>) -> Bool {
  @elapsed(from, end, sizes) >= cooldown or end == @end()
}

spec fn Prospect.elapsed(self, from: Int, end: Int, sizes: Trio<Size>) -> Int {
  decreases end - from
  claim result >= 0

  if from >= end {
    0
  } else {
    @interval_ticks(from, sizes) + @elapsed(from + 1, end, sizes)
  }
}

// An interval lasts as long as its slowest crew takes.
spec fn Prospect.interval_ticks(self, interval: Int, sizes: Trio<Size>) -> Int {
  claim result >= 0

  max(
    @crew_ticks(interval, :ocean, sizes.ocean),
    max(@crew_ticks(interval, :air, sizes.air), @crew_ticks(interval, :ice, sizes.ice)),
  )
}

spec fn Prospect.crew_ticks(self, interval: Int, component: Component, seats: Size) -> Int {
  expected = @forecast.intervals.get(interval - 1) else return 0
  if expected.paces.at(component) is some(pace) {
    pace.get(seats - 1) else 0
  } else {
    @measured.at(component).get(seats - 1) else 0
  }
}

// The interval after the run's last.
spec fn Prospect.end(self) -> Int { @forecast.intervals.size + 1 }

// Where a line holds for every component and interval, an outlook doesn't depend on measurements.
pub proof fn measurements_are_unused(one: Prospect, other: Prospect, sizes: Trio<Size>) {
  require one.forecast.is_complete(), other == Prospect { ..one, measured: other.measured }
  claim one.outlook(sizes) == other.outlook(sizes)

  // Each outlook only depends on its steps, and those are the same.
  outlook_is_best_ahead(one, sizes)
  outlook_is_best_ahead(other, sizes)
  prove one.outlook_steps(sizes) == other.outlook_steps(sizes)
}
