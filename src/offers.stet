// What a component bids after an interval: quotes for every size of crew that it would work with.
import ./climate { Ticks }
import ./components { Component, Trio, trio }
import ./forecasts { Pace, fastest_ticks, is_pace_of }
import ./grids { Grid }
import ./quotes { Quote, quote }
import ./rosters { largest_crew }
import ./terms { Policy, Prices }

// `stay` is the quote for changing nothing. The quotes and the `pace` are for these `row_ticks`.
pub data Offer { row_ticks: List<Ticks>, stay: Quote, changes: List<Quote>, pace: Pace }

// `row_ticks` is what each row was measured to take, and `workers` counts those of all components.
pub fn offer(
  grid: Grid,
  row_ticks: [Ticks],
  workers: Size,
  policy: Policy,
  prices: Prices,
) -> Offer {
  // Every quote is worked out from the measured ticks and the prices.
  claim result.row_ticks == row_ticks and result.stay.layout is :current
  claim result.stay.is_accurate_for_layout(grid, row_ticks, prices)
  claim every change in result.changes { change.is_accurate_for_layout(grid, row_ticks, prices) }

  claim is_pace_of(result.pace, row_ticks)
  claim if policy is :lend and workers >= 2 { result.pace.size == largest_crew(workers) }

  // The policy decides which sizes of crew are quoted for.
  claim match policy {
    :lend => every seats in 1..largest_crew(workers) + 1 {
      result.changes.any(change => change.crew_size == seats)
    }
    :reshape => result.changes.size > 0
      and every change in result.changes { change.crew_size == grid.seats() }
    :fixed => result.changes.size == 0
  }

  claim if grid.seats() <= largest_crew(workers) { result.can_keep_workers() }

  most_seats = match policy {
    :lend => largest_crew(workers)
    :reshape => grid.seats()
    :fixed => 0
  }

  var changes = List<Quote>(), latest = List<Quote>(), pace: Pace = []
  for fewer_seats in 0..most_seats {
    invariant are_quotes_for(fewer_seats, latest, grid, row_ticks, prices)
    invariant if policy is :lend {
      every seats in 1..fewer_seats + 1 { changes.any(change => change.crew_size == seats) }
    } else {
      (changes.size > 0) == (fewer_seats >= grid.seats())
    }

    invariant every change in changes {
      if policy is not :lend {
        change.crew_size == grid.seats()
      } else if change.crew_size < min(fewer_seats, grid.seats()) {
        any kept in changes { keeps_one_more(kept, change) }
      } else {
        change.crew_size >= grid.seats() or latest.has(change)
      }
    }

    latest = quotes_for(fewer_seats + 1, latest, grid, row_ticks, prices)
    pace.push(latest[0].ticks)
    if policy is :lend or fewer_seats + 1 == grid.seats() { changes.extend(latest) }
  }

  Offer { row_ticks, stay: quote(:current, grid, row_ticks, prices), changes, pace }
}

// Returns the quotes for one size of crew, given those for one worker `fewer`. The first is for the
// fastest grid. A smaller crew's grid may move fewer rows, so a component also offers to use that
// and leave its own workers idle. Otherwise it would have to give them away to get the lower price.
fn quotes_for(
  seats: Size,
  fewer: [Quote],
  current: Grid,
  row_ticks: [Ticks],
  prices: Prices,
) -> List<Quote> {
  spec is_sound = are_quotes_for(seats - 1, fewer, current, row_ticks, prices)
  claim result.size > 0 and fastest_ticks(row_ticks, seats) == result[0].ticks
  claim if is_sound { are_quotes_for(seats, result, current, row_ticks, prices) }
  claim if is_sound and seats <= current.seats() {
    every other in fewer {
      any kept in result { keeps_one_more(kept, other) }
    }
  }

  fastest = quote(:fastest(seats), current, row_ticks, prices)
  if seats > current.seats() { return [fastest] }

  var quotes: List<Quote> = [fastest]
  for other in fewer {
    if other.pause < fastest.pause or other.ticks < fastest.ticks {
      quotes.push(Quote { ..other, crew_size: seats })
    }
  }

  quotes
}

pub fn Offer.quotes(self) -> List<Quote> { [@stay] + @changes }

// Returns the component that the others wait for. A tie goes to the first.
pub fn slowest(offers: Trio<Offer>) -> Component {
  ticks = trio(component => offers.at(component).stay.ticks)
  if ticks.ocean >= max(ticks.air, ticks.ice) {
    :ocean
  } else if ticks.air >= ticks.ice {
    :air
  } else {
    :ice
  }
}

pub spec fn Offer.includes(self, quoted: Quote) -> Bool { quoted == @stay or @changes.has(quoted) }

pub spec fn Offer.borrows_one_fewer(self, fewer: Quote, taken: Quote) -> Bool {
  @includes(fewer) and @stay.crew_size <= fewer.crew_size and fewer.crew_size == taken.crew_size - 1
}

// Says that a lender never gains by losing a worker, since it could keep the worker idle.
pub spec fn Offer.can_keep_workers(self) -> Bool {
  every change in @changes {
    if change.crew_size < @stay.crew_size {
      any kept in @changes { keeps_one_more(kept, change) }
    }
  }
}

spec fn keeps_one_more(kept: Quote, other: Quote) -> Bool {
  kept.crew_size == other.crew_size + 1 and kept.ticks <= other.ticks and kept.pause <= other.pause
}

// Says that these are all accurate quotes for a crew of this size.
spec fn are_quotes_for(
  seats: Int,
  quotes: [Quote],
  current: Grid,
  row_ticks: [Ticks],
  prices: Prices,
) -> Bool {
  every quoted in quotes {
    quoted.crew_size == seats and quoted.is_accurate_for_layout(current, row_ticks, prices)
  }
}
