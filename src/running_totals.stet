// What an outlook is, an interval at a time, and why working it out by stretches gives the same.
part of outlooks

// To a proof, this is none if `balance` doesn't return.
pub fn fastest_ticks(row_ticks: [Ticks], seats: Size) -> Ticks? {
  balance(row_ticks, seats).ticks(row_ticks)
}

pub spec fn is_pace_of(pace: [Ticks], row_ticks: [Ticks]) -> Bool {
  every fewer, ticks in pace { fastest_ticks(row_ticks, fewer + 1) == ticks }
}

spec fn is_pace_of_line(pace: [Ticks], line: [Ticks], rows: Size) -> Bool {
  if line.size == 1 { is_pace_of(pace, List.filled(rows, line[0])) } else { is_pace_of(pace, line) }
}

// Says that each component has the pace of its line for this interval, or else the one that it had.
spec fn follows_lines(
  intervals: [Expected],
  at: Size,
  lines: Lines,
  rows: Size,
  workers: Size,
) -> Bool {
  at < intervals.size and every component: Component {
    if lines.get((at + 1, component)) is some(line) {
      intervals[at].paces.at(component) is some(pace)
        and pace.size == workers - 2
        and is_pace_of_line(pace, line, rows)
    } else if at == 0 {
      intervals[at].paces.at(component) is none
    } else {
      intervals[at].paces.at(component) == intervals[at - 1].paces.at(component)
    }
  }
}

spec fn are_stretches(intervals: [Expected]) -> Bool {
  every at, expected in intervals {
    1 <= expected.since <= at + 1
      and every earlier in expected.since - 1..at { intervals[earlier].paces == expected.paces }
  }
}

spec fn Prospect.ticks(self, paces: Trio<Frozen<Pace>?>, component: Component, seats: Size) -> Int {
  if paces.at(component) is some(pace) {
    pace.get(seats - 1) else 0
  } else {
    @measured.at(component).get(seats - 1) else 0
  }
}

// The slowest component sets an interval's length.
spec fn Prospect.longest(self, paces: Trio<Frozen<Pace>?>, sizes: Trio<Size>) -> Int {
  max(
    @ticks(paces, :ocean, sizes.ocean),
    max(@ticks(paces, :air, sizes.air), @ticks(paces, :ice, sizes.ice)),
  )
}

spec fn Prospect.saved(self, interval: Int, sizes: Trio<Size>) -> Int {
  opaque

  expected = @forecast.intervals.get(interval - 1) else return 0
  @longest(expected.paces, @sizes) - @longest(expected.paces, sizes)
}

// The ticks saved from the interval `from` up to, but not including, `end`.
spec fn Prospect.running_total(self, from: Int, end: Int, sizes: Trio<Size>) -> Int {
  decreases end - from

  if from >= end { 0 } else { @saved(from, sizes) + @running_total(from + 1, end, sizes) }
}

// The outlook from an interval to the end of the run.
pub spec fn Prospect.highest(self, from: Int, sizes: Trio<Size>) -> Int {
  decreases @forecast.intervals.size + 1 - from
  claim result >= 0

  if from > @forecast.intervals.size {
    0
  } else {
    max(@saved(from, sizes) + @highest(from + 1, sizes), 0)
  }
}

// The running total never exceeds the outlook, and reaches it unless that's 0.
pub proof fn outlook_is_highest_total(prospect: Prospect, from: Int, sizes: Trio<Size>) {
  spec last = prospect.forecast.intervals.size
  spec outlook = prospect.highest(from, sizes)

  decreases last + 1 - from

  claim every end in from..last + 2 { prospect.running_total(from, end, sizes) <= outlook }
  claim outlook == 0
    or any end in from..last + 2 { prospect.running_total(from, end, sizes) == outlook }

  if from <= last {
    outlook_is_highest_total(prospect, from + 1, sizes)
    prove prospect.running_total(from, from + 1, sizes) == prospect.saved(from, sizes)
  }
}

proof fn stretch_adds_up(prospect: Prospect, from: Int, last: Int, sizes: Trio<Size>, saved: Int) {
  require from <= last + 1, last <= prospect.forecast.intervals.size
  require every interval in from..last + 1 { prospect.saved(interval, sizes) == saved }
  decreases last + 1 - from
  claim prospect.highest(from, sizes)
    == max(prospect.highest(last + 1, sizes) + saved * (last + 1 - from), 0)

  if from <= last { stretch_adds_up(prospect, from + 1, last, sizes, saved) }
}

// Says that a line holds for each component in every interval, as with a run's timings.
pub spec fn Forecast.is_complete(self) -> Bool {
  every expected in @intervals {
    every component: Component { expected.paces.at(component) is not none }
  }
}

pub proof fn measurements_are_unused(one: Prospect, other: Prospect, from: Int, sizes: Trio<Size>) {
  require one.forecast.is_complete(), one.forecast == other.forecast, one.sizes == other.sizes
  decreases one.forecast.intervals.size + 1 - from
  claim one.highest(from, sizes) == other.highest(from, sizes)

  if from <= one.forecast.intervals.size { measurements_are_unused(one, other, from + 1, sizes) }
}
