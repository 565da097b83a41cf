// The terms on which workers are lent. Each component offers quotes for every size of crew that it
// would work with, and one quote from each offer makes a deal.
part bargains, searches

import ./climate { Ticks }
import ./components { Component, Trio, trio }
import ./forecasts { Pace, fastest_ticks, is_pace_of }
import ./grids { Grid, balance }
import ./outlooks { Prospect, Survey }
import ./rosters { largest_crew }
import ./terms { Policy, Prices }

// With a crew of this many `seats`, an interval is predicted to take `ticks`, after one `pause` to
// change over. A quote only names its grid, since an offer has one or more for every size of crew,
// and with thousands of workers their grids would take gigabytes.
pub data Quote {
  seats: Size,
  layout: Layout,
  ticks: Ticks,
  pause: Ticks,
  employs_newcomers: Bool,  // whether each worker that would join is given rows
}

pub type Layout =
  | current               // the grid that the component has
  | fastest(seats: Size)  // the fastest for the first seats, with any others idle

// `stay` is the quote for changing nothing. The quotes and the `pace` are for these `row_ticks`.
pub data Offer { row_ticks: List<Ticks>, stay: Quote, changes: List<Quote>, pace: Pace }

// The saving is for the whole of the remaining run, and `transfers` counts the workers that move.
pub data Deal { quotes: Trio<Quote>, saving: Int, cost: Int, transfers: Int }

// All that a deal is judged by, at the end of one interval.
pub data Negotiation {
  offers: read Trio<Offer>,
  remaining: Size,      // how many intervals are still to come
  prospect: Prospect?,  // how they look, if there's a forecast
  may_transfer: Bool,   // false during a cooldown, when only rows may move
}

// Says that a quote's time is that of the grid's slowest block, and that its pause is the price of
// the seats gained and the rows that change seat.
pub spec fn Quote.describes(
  self,
  grid: Grid,
  current: Grid,
  row_ticks: [Ticks],
  prices: Prices,
) -> Bool {
  current.rows() == row_ticks.size
    and grid.rows() == row_ticks.size
    and @seats == grid.seats()
    and @ticks == grid.slowest_of(row_ticks, grid.seats())
    and @pause
      == prices.worker * max(grid.seats() - current.seats(), 0)
        + prices.row * range_list(0, row_ticks.size)
          .count(row => current.owner(row) != grid.owner(row))
    and @employs_newcomers == has_rows_from(grid, current.seats())
}

// To a proof, this is none if `balance` doesn't return.
fn Layout.known_grid(self, current: Grid, row_ticks: [Ticks]) -> Grid? { @grid(current, row_ticks) }

// Returns the grid without any idle seats after it.
fn Layout.grid(self, current: Grid, row_ticks: [Ticks]) -> Grid {
  match self {
    :current => current
    :fastest(seats) => balance(row_ticks, seats)
  }
}

// Works out the grid that a quote names.
pub fn Quote.grid(self, current: Grid, row_ticks: [Ticks]) -> Grid {
  claim result.seats() == @seats and @names(result, current, row_ticks)

  @layout.grid(current, row_ticks).with_idle_seats(@seats)
}

fn quote(layout: Layout, current: Grid, row_ticks: [Ticks], prices: Prices) -> Quote {
  claim result.layout == layout and result.is_true(current, row_ticks, prices)
  claim match layout {
    :current => result.seats == current.seats()
    :fastest(seats) => result.seats == seats and fastest_ticks(row_ticks, seats) == result.ticks
  }

  grid = layout.grid(current, row_ticks)
  joining = max(grid.seats() - current.seats(), 0)
  Quote {
    seats: grid.seats(),
    layout,
    ticks: grid.ticks(row_ticks),
    pause: prices.worker * joining + prices.row * current.rows_moved(grid),
    employs_newcomers: employs_from(grid, current.seats()),
  }
}

fn employs_from(grid: Grid, first_seat: Size) -> Bool {
  claim result == has_rows_from(grid, first_seat)

  for seat in first_seat..grid.seats() {
    block = grid.block(seat)
    if block.first == block.end { return false }
  }

  true
}

// `row_ticks` is what each row was measured to take, and `workers` counts those of all components.
pub fn offer(
  grid: Grid,
  row_ticks: [Ticks],
  workers: Size,
  policy: Policy,
  prices: Prices,
) -> Offer {
  // Every quote is worked out from the measured ticks and the prices.
  claim result.row_ticks == row_ticks and result.stay.layout is :current
  claim result.stay.describes(grid, grid, row_ticks, prices)
    and result.stay.is_true(grid, row_ticks, prices)
  claim every change in result.changes { change.is_true(grid, row_ticks, prices) }

  claim is_pace_of(result.pace, row_ticks)
  claim if policy is :lend and workers >= 2 { result.pace.size == largest_crew(workers) }

  // The policy decides which sizes of crew are quoted for.
  claim match policy {
    :lend => every seats in 1..largest_crew(workers) + 1 {
      result.changes.any(change => change.seats == seats)
    }
    :reshape => result.changes.size > 0
      and every change in result.changes { change.seats == grid.seats() }
    :fixed => result.changes.size == 0
  }

  claim if grid.seats() <= largest_crew(workers) { result.can_keep_workers() }

  most_seats = match policy {
    :lend => largest_crew(workers)
    :reshape => grid.seats()
    :fixed => 0
  }

  var changes = List<Quote>(), latest = List<Quote>(), pace: Pace = []
  for fewer_seats in 0..most_seats {
    invariant are_quotes_for(fewer_seats, latest, grid, row_ticks, prices)
    invariant if policy is :lend {
      every seats in 1..fewer_seats + 1 { changes.any(change => change.seats == seats) }
    } else {
      (changes.size > 0) == (fewer_seats >= grid.seats())
    }

    invariant every change in changes {
      if policy is not :lend {
        change.seats == grid.seats()
      } else if change.seats < min(fewer_seats, grid.seats()) {
        any kept in changes { kept.keeps_one_more(change) }
      } else {
        change.seats >= grid.seats() or latest.has(change)
      }
    }

    latest = quotes_for(fewer_seats + 1, latest, grid, row_ticks, prices)
    pace.push(latest[0].ticks)
    if policy is :lend or fewer_seats + 1 == grid.seats() { changes.extend(latest) }
  }

  Offer { row_ticks, stay: quote(:current, grid, row_ticks, prices), changes, pace }
}

// Returns the quotes for one size of crew, given those for one worker `fewer`. The first is for the
// fastest grid. A smaller crew's grid may move fewer rows, so a component also offers to use that
// and leave its own workers idle. Otherwise it would have to give them away to get the lower price.
fn quotes_for(
  seats: Size,
  fewer: [Quote],
  current: Grid,
  row_ticks: [Ticks],
  prices: Prices,
) -> List<Quote> {
  spec is_sound = are_quotes_for(seats - 1, fewer, current, row_ticks, prices)
  claim result.size > 0 and fastest_ticks(row_ticks, seats) == result[0].ticks
  claim if is_sound { are_quotes_for(seats, result, current, row_ticks, prices) }
  claim if is_sound and seats <= current.seats() {
    every other in fewer {
      any kept in result { kept.keeps_one_more(other) }
    }
  }

  fastest = quote(:fastest(seats), current, row_ticks, prices)
  if seats > current.seats() { return [fastest] }

  var quotes: List<Quote> = [fastest]
  for other in fewer {
    if other.pause < fastest.pause or other.ticks < fastest.ticks {
      quotes.push(Quote { ..other, seats })
    }
  }

  quotes
}

fn Offer.quotes(self) -> List<Quote> { [@stay] + @changes }

// Returns the component that the others wait for. A tie goes to the first.
pub fn slowest(offers: Trio<Offer>) -> Component {
  ticks = trio(component => offers.at(component).stay.ticks)
  if ticks.ocean >= max(ticks.air, ticks.ice) {
    :ocean
  } else if ticks.air >= ticks.ice {
    :air
  } else {
    :ice
  }
}

pub spec fn Offer.includes(self, quoted: Quote) -> Bool { quoted == @stay or @changes.has(quoted) }

// Returns the deal that saves the most after its cost, or none if no deal pays. Of equally good
// deals, it takes one that transfers the fewest workers.
pub fn Negotiation.settle(self) -> Deal? {
  claim if result is some(deal) { @allows(deal.quotes) and @pays(deal) }

  // Nobody pauses for a change when the run is over, or for one that would slow it down.
  claim if result is some(deal) {
    @remaining > 0 and every component: Component {
      deal.quotes.at(component).ticks < @offers.at(slowest(@offers)).stay.ticks
    }
  }

  // No other choice of quotes is better, and no worker is transferred in vain. With a forecast, a
  // worker may be there for the outlook's sake.
  claim @is_best(result)
  claim if result is some(deal) and @prospect is none and @can_keep_workers() {
    @needs_every_transfer(deal)
  }

  best = @best_deal()
  proof if best is some(deal) and @prospect is none and @can_keep_workers() {
    best_needs_every_transfer(self, deal)
  }

  best
}
