// How long each component is expected to take in each interval, with a crew of any size.
import ./climate { Ticks, World }
import ./components { Component, Trio, trio }
import ./grids { balance }
import ./rosters { largest_crew }

// By the interval that it starts in, each line has a component's ticks for each row, or one number
// for every row.
pub type Lines = Map<(Size, Component), List<Ticks>>

// How long a component's interval takes on its fastest grid, with one worker, two workers and so
// on.
pub type Pace = List<Ticks>

// The paces are worked out once, since every negotiation looks at all the intervals to come.
pub type Forecast { pub readonly intervals: List<Expected> }
  claim are_stretches(@intervals)

// A pace is none where no line holds. All three have been the same since the interval `since`.
pub data Expected { paces: Trio<Frozen<Pace>?>, since: Size }

// `workers` counts those of all components.
pub fn Forecast.new(lines: Lines, world: World, workers: Size) -> Forecast {
  // Each line holds from its interval until its component's next.
  claim result.intervals.size == world.intervals
  claim every at in 0..world.intervals {
    follows_lines(result.intervals, at, lines, world.rows, workers)
  }

  var intervals = List<Expected>(), latest = Expected { paces: trio(_ => none), since: 1 }
  for interval in 1..world.intervals + 1 {
    invariant intervals.size == interval - 1 and are_stretches(intervals)
    invariant latest == (intervals.last() else Expected { paces: trio(_ => none), since: 1 })
    invariant every at in 0..intervals.size {
      follows_lines(intervals, at, lines, world.rows, workers)
    }

    paces = trio(component => {
      ticks = lines.get((Size(interval), component)) else return latest.paces.at(component)
      Frozen.of(pace(ticks, world.rows, workers))
    })

    if paces != latest.paces { latest = Expected { paces, since: interval } }
    intervals.push(latest)
  }

  Forecast { intervals }
}

fn pace(line: [Ticks], rows: Size, workers: Size) -> Pace {
  claim result.size == largest_crew(workers) and is_pace_of_line(result, line, rows)

  row_ticks = if line is [ticks] { List.filled(rows, ticks) } else { copy line }
  List.filled_by(largest_crew(workers), fewer => balance(row_ticks, fewer + 1).ticks(row_ticks))
}

// To a proof, this is none if `balance` doesn't return.
pub fn fastest_ticks(row_ticks: [Ticks], seats: Size) -> Ticks? {
  balance(row_ticks, seats).ticks(row_ticks)
}

pub spec fn is_pace_of(pace: [Ticks], row_ticks: [Ticks]) -> Bool {
  every fewer, ticks in pace { fastest_ticks(row_ticks, fewer + 1) == ticks }
}

spec fn is_pace_of_line(pace: [Ticks], line: [Ticks], rows: Size) -> Bool {
  if line.size == 1 { is_pace_of(pace, List.filled(rows, line[0])) } else { is_pace_of(pace, line) }
}

// Says that each component has the pace of its line for this interval, or else the one that it had.
spec fn follows_lines(
  intervals: [Expected],
  at: Size,
  lines: Lines,
  rows: Size,
  workers: Size,
) -> Bool {
  at < intervals.size and every component: Component {
    if lines.get((at + 1, component)) is some(line) {
      intervals[at].paces.at(component) is some(pace)
        and pace.size == largest_crew(workers)
        and is_pace_of_line(pace, line, rows)
    } else if at == 0 {
      intervals[at].paces.at(component) is none
    } else {
      intervals[at].paces.at(component) == intervals[at - 1].paces.at(component)
    }
  }
}

spec fn are_stretches(intervals: [Expected]) -> Bool {
  every at, expected in intervals {
    1 <= expected.since <= at + 1
      and every earlier in expected.since - 1..at { intervals[earlier].paces == expected.paces }
  }
}

// Says that a line holds for each component in every interval, as with a run's timings.
pub spec fn Forecast.is_complete(self) -> Bool {
  every expected in @intervals {
    every component: Component { expected.paces.at(component) is not none }
  }
}
