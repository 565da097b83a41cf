// What a change of crew sizes would save, if rows cost what a forecast says.
part running_totals, surveys

import ./climate { Ticks }
import ./components { Component, Trio, trio }
import ./forecasts { Expected, Forecast, Pace }
import ./rosters { largest_crew }
import ./terms { Cooldown }

// The rest of a run, as it looks just before the interval `first`.
pub data Prospect {
  forecast: Frozen<Forecast>,
  first: Size,
  sizes: Trio<Size>,     // the present crews'
  measured: Trio<Pace>,  // stands in where no line holds
  cooldown: Cooldown,    // that a transfer would start
}

// The intervals from `first` up to, but not including, `end` are all expected to be the same. Each
// would take `present` ticks with the present crews.
type Stretch { first: Size, end: Size, present: Ticks }

// Divides the rest of the run into stretches, with the latest first.
fn Prospect.stretches(self) -> List<Stretch> {
  claim @is_divided(@first, result)

  var stretches = List<Stretch>(), end = @forecast.intervals.size + 1
  while end > @first {
    expected = @forecast.intervals[end - 2]
    first = max(expected.since, @first)
    stretches.push(Stretch { first, end, present: @length(expected, @sizes) })
    end = first
  }

  stretches
}

// Returns the highest that the running total of ticks saved would reach with crews of these sizes.
// A total only counts where workers could be given back, which is once the cooldown is over, and at
// the end of the run. A forecast's largest numbers can add up to more than an Int holds.
pub fn Prospect.outlook(self, sizes: Trio<Size>) -> i128 {
  claim result == @highest(sizes)

  @highest_total(@stretches(), :all(sizes))
}

// The crews that an interval waits for. If it only waited for one of a deal's, the deal would save
// at least as much, so that gives a ceiling on its outlook.
type Crews = all(Trio<Size>) | one(Component, seats: Size)

fn Prospect.highest_total(self, stretches: [Stretch], crews: Crews) -> i128 {
  proved require @is_divided(@first, stretches)
  claim result == @highest_with(crews)

  var highest: i128 = 0, total: i128 = 0, left = @cooldown
  for at, stretch in reverse stretches {
    invariant @highest_with(crews)
      == max(highest, total + @peak(@end_of(stretches, at), left, crews))

    expected = @forecast.intervals[stretch.first - 1]
    length = match crews {
      :all(sizes) => @length(expected, sizes)
      :one(component, seats) => @crew_ticks(expected, component, seats)
    }

    // One crew's lengths would put off the end of the cooldown. A deal that has saved anything has
    // taken less time than the present crews, so a ceiling can go by theirs.
    cooling = if crews is :all(_) { length } else { stretch.present }
    count = stretch.end - stretch.first
    saved = stretch.present - length
    proof stretch_adds_up(self, stretch.first, stretch.end, left, crews, saved, cooling)

    // The total moves one way through a stretch, so only the first and last that count matter. The
    // last is where the next stretch starts from.
    if left == 0 {
      highest = max(highest, total)
    } else if i128(cooling) * count >= left {
      highest = max(highest, total + i128(saved) * left.ceil_div(cooling))
      left = 0
    } else {
      left -= cooling * count
    }

    total += i128(saved) * count
  }

  max(highest, total)
}

fn Prospect.length(self, expected: Expected, sizes: Trio<Size>) -> Ticks {
  claim result == @longest(expected.paces, sizes)

  ticks = trio(component => @crew_ticks(expected, component, sizes.at(component)))
  max(ticks.ocean, max(ticks.air, ticks.ice))
}

fn Prospect.crew_ticks(self, expected: Expected, component: Component, seats: Size) -> Ticks {
  claim result == @ticks(expected.paces, component, seats)

  if expected.paces.at(component) is some(pace) {
    pace[seats - 1]
  } else {
    @measured.at(component)[seats - 1]
  }
}
