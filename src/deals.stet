// The terms on which workers are lent. Each component offers quotes for every size of crew that it
// would work with, and one quote from each offer makes a deal.
part bargains

import ./climate { Amount, Ticks }
import ./components { Component, Trio, trio }
import ./grids { Grid, balance }
import ./outlooks { Pace, Prospect, fastest_ticks, is_pace_of }

pub type Policy =
  | lend     // lend workers and reshape grids
  | reshape  // only move rows within a component
  | fixed    // keep the first allocation

// How long a component pauses for each worker that joins it, and each row that changes owner.
pub data Prices { worker: Amount, row: Amount }

// On this grid, an interval is predicted to take `ticks`, after one `pause` to change over.
pub data Quote { grid: Grid, ticks: Ticks, pause: Ticks }

// `stay` is the quote for changing nothing, and `pace` is by the same measurements as the quotes.
pub data Offer { stay: Quote, changes: List<Quote>, pace: Pace }

// The saving is for the whole of the remaining run.
pub data Deal { quotes: Trio<Quote>, saving: Int, cost: Int }

// Says that a quote's time is that of its slowest block, and that its pause is the price of the
// seats gained and the rows that change seat.
pub spec fn Quote.is_true(self, current: Grid, row_ticks: [Ticks], prices: Prices) -> Bool {
  current.rows() == row_ticks.size
    and @grid.rows() == row_ticks.size
    and @ticks == @grid.slowest_of(row_ticks, @grid.seats())
    and @pause
      == prices.worker * max(@grid.seats() - current.seats(), 0)
        + prices.row * range_list(0, row_ticks.size)
          .count(row => current.owner(row) != @grid.owner(row))
}

fn quote(current: Grid, take grid: Grid, row_ticks: [Ticks], prices: Prices) -> Quote {
  claim result.grid == old grid and result.is_true(current, row_ticks, prices)

  joining = max(grid.seats() - current.seats(), 0)
  pause = prices.worker * joining + prices.row * current.rows_moved(grid)
  ticks = grid.ticks(row_ticks)
  Quote { grid, ticks, pause }
}

// `row_ticks` is what each row was measured to take, and `workers` counts those of all components.
pub fn offer(
  grid: Grid,
  row_ticks: [Ticks],
  workers: Size,
  policy: Policy,
  prices: Prices,
) -> Offer {
  // Every quote is worked out from the measured ticks and the prices.
  claim result.stay.grid == grid and result.stay.is_true(grid, row_ticks, prices)
  claim every change in result.changes { change.is_true(grid, row_ticks, prices) }

  claim is_pace_of(result.pace, row_ticks)
  claim if policy is :lend and workers >= 2 { result.pace.size == workers - 2 }

  // The policy decides which sizes of crew are quoted for.
  claim match policy {
    :lend => every seats in 1..workers - 1 {
      result.changes.any(change => change.grid.seats() == seats)
    }
    :reshape => result.changes.size > 0
      and every change in result.changes { change.grid.seats() == grid.seats() }
    :fixed => result.changes.size == 0
  }

  claim if grid.seats() <= workers - 2 { result.can_keep_workers() }

  most_seats = match policy {
    :lend => workers - 2  // The other two keep a worker each.
    :reshape => grid.seats()
    :fixed => 0
  }

  var changes = List<Quote>(), latest = List<Quote>(), pace: Pace = []
  for fewer_seats in 0..most_seats {
    invariant are_quotes_for(fewer_seats, latest, grid, row_ticks, prices)
    invariant if policy is :lend {
      every seats in 1..fewer_seats + 1 { changes.any(change => change.grid.seats() == seats) }
    } else {
      (changes.size > 0) == (fewer_seats >= grid.seats())
    }

    invariant every change in changes {
      if policy is not :lend {
        change.grid.seats() == grid.seats()
      } else if change.grid.seats() < min(fewer_seats, grid.seats()) {
        any kept in changes { kept.keeps_one_more(change) }
      } else {
        change.grid.seats() >= grid.seats() or latest.has(change)
      }
    }

    latest = quotes_for(fewer_seats + 1, latest, grid, row_ticks, prices)
    pace.push(latest[0].ticks)
    if policy is :lend or fewer_seats + 1 == grid.seats() { changes.extend(latest) }
  }

  Offer { stay: quote(grid, grid, row_ticks, prices), changes, pace }
}

// Returns the quotes for one size of crew, given those for one worker `fewer`. The first is for the
// fastest grid. A smaller crew's grid may move fewer rows, so a component also offers to use that
// and leave its own workers idle. Otherwise it would have to give them away to get the lower price.
fn quotes_for(
  seats: Size,
  fewer: [Quote],
  current: Grid,
  row_ticks: [Ticks],
  prices: Prices,
) -> List<Quote> {
  spec is_sound = are_quotes_for(seats - 1, fewer, current, row_ticks, prices)
  claim result.size > 0 and fastest_ticks(row_ticks, seats) == result[0].ticks
  claim if is_sound { are_quotes_for(seats, result, current, row_ticks, prices) }
  claim if is_sound and seats <= current.seats() {
    every other in fewer {
      any kept in result { kept.keeps_one_more(other) }
    }
  }

  fastest = quote(current, balance(row_ticks, seats), row_ticks, prices)
  if seats > current.seats() { return [fastest] }

  var quotes: List<Quote> = [fastest]
  for other in fewer {
    if other.pause < fastest.pause or other.ticks < fastest.ticks {
      kept = Quote { ..other, grid: other.grid.with_idle_seat() }
      proof if is_sound { idling_is_free(other, kept, current, row_ticks, prices) }
      quotes.push(kept)
    }
  }

  quotes
}

fn Offer.quotes(self) -> List<Quote> { [@stay] + @changes }

fn Offer.eligible_quotes(self, prospect: Prospect?, may_transfer: Bool) -> List<Quote> {
  claim every quoted: Quote {
    result.has(quoted) == @is_eligible(quoted, prospect, may_transfer)
  }

  var quotes = @quotes()
  if not may_transfer {
    quotes.retain(quoted => quoted.grid.seats() == @stay.grid.seats())
  }

  // An outlook only knows of crew sizes, so it could favor a worker that would have no rows for
  // now.
  if prospect is not none { quotes.retain(quoted => @employs_newcomers(quoted)) }
  quotes
}

// Whether each worker that would join the component is given rows.
fn Offer.employs_newcomers(self, quoted: Quote) -> Bool {
  claim result == has_rows_from(quoted.grid, @stay.grid.seats())

  for seat in @stay.grid.seats()..quoted.grid.seats() {
    block = quoted.grid.block(seat)
    if block.first == block.end { return false }
  }

  true
}

// Returns the component that the others wait for. A tie goes to the first.
pub fn slowest(offers: Trio<Offer>) -> Component {
  ticks = trio(component => offers.at(component).stay.ticks)
  if ticks.ocean >= max(ticks.air, ticks.ice) {
    :ocean
  } else if ticks.air >= ticks.ice {
    :air
  } else {
    :ice
  }
}

// The rule for a transfer: an interval lasts as long as its slowest component, and what the quotes
// take off that, over the remaining intervals, has to exceed all of their pauses. With a
// forecast, so does the outlook.
pub spec fn pays(offers: Trio<Offer>, deal: Deal, remaining: Int, prospect: Prospect?) -> Bool {
  quotes = deal.quotes
  deal.saving == predicted(offers, quotes.ocean, quotes.air, quotes.ice, remaining, prospect)
    and deal.cost == quotes.ocean.pause + quotes.air.pause + quotes.ice.pause
    and deal.saving > deal.cost
}

pub spec fn was_offered(offers: Trio<Offer>, quotes: Trio<Quote>) -> Bool {
  offers.ocean.includes(quotes.ocean)
    and offers.air.includes(quotes.air)
    and offers.ice.includes(quotes.ice)
}

pub spec fn Offer.includes(self, quoted: Quote) -> Bool { quoted == @stay or @changes.has(quoted) }

// Returns the deal that saves the most after its cost, or none if no deal pays. Of equally good
// deals, it takes one that transfers the fewest workers. With a `prospect`, a deal that transfers
// workers is predicted to save no more than its outlook. Unless it `may_transfer`, it only moves
// rows.
pub fn settle(
  offers: Trio<Offer>,
  remaining: Size,
  prospect: Prospect? = none,
  may_transfer: Bool = true,
) -> Deal? {
  claim if result is some(deal) {
    was_offered(offers, deal.quotes) and pays(offers, deal, remaining, prospect)
  }

  // A crew only changes if it may. With a forecast, every worker that's transferred is given rows.
  claim if result is some(deal) {
    every component: Component {
      offers.at(component).is_eligible(deal.quotes.at(component), prospect, may_transfer)
    }
  }

  // Nobody pauses for a change when the run is over, or for one that would slow it down.
  claim if result is some(deal) {
    remaining > 0 and every component: Component {
      deal.quotes.at(component).ticks < offers.at(slowest(offers)).stay.ticks
    }
  }

  // No other choice of quotes is better, and no worker is transferred in vain. With a forecast, a
  // worker may be there for the outlook's sake.
  claim is_best(offers, result, remaining, prospect, may_transfer)
  claim if result is some(deal)
      and prospect is none
      and every component: Component { offers.at(component).can_keep_workers() } {
    needs_every_transfer(offers, deal, remaining)
  }

  sizes = trio(component => offers.at(component).stay.grid.seats())
  workers = sizes.ocean + sizes.air + sizes.ice
  current_ticks = offers.at(slowest(offers)).stay.ticks
  ocean_quotes = offers.ocean.eligible_quotes(prospect, may_transfer)
  air_quotes = offers.air.eligible_quotes(prospect, may_transfer)
  ice_quotes = offers.ice.eligible_quotes(prospect, may_transfer)
  ice_by_seats = ice_quotes.group_by(ice => ice.grid.seats())

  var best: Deal? = none, best_gain = 0, best_transfers = 0
  for ocean_at, ocean in ocean_quotes {
    invariant is_tracked(offers, best, best_gain, best_transfers)
    invariant none_beats(
      offers,
      ocean_quotes[..ocean_at],
      air_quotes,
      ice_quotes,
      remaining,
      prospect,
      best,
    )

    for air_at, air in air_quotes {
      invariant is_tracked(offers, best, best_gain, best_transfers)
      invariant none_beats(
        offers,
        ocean_quotes[..ocean_at],
        air_quotes,
        ice_quotes,
        remaining,
        prospect,
        best,
      )
      invariant none_beats(
        offers,
        [ocean],
        air_quotes[..air_at],
        ice_quotes,
        remaining,
        prospect,
        best,
      )

      seats_left = Size.of(workers - ocean.grid.seats() - air.grid.seats()) else continue
      fitting = ice_by_seats.get(seats_left) else continue
      for ice_at, ice in fitting {
        invariant is_tracked(offers, best, best_gain, best_transfers)
        invariant none_beats(
          offers,
          ocean_quotes[..ocean_at],
          air_quotes,
          ice_quotes,
          remaining,
          prospect,
          best,
        )
        invariant none_beats(
          offers,
          [ocean],
          air_quotes[..air_at],
          ice_quotes,
          remaining,
          prospect,
          best,
        )
        invariant none_beats(offers, [ocean], [air], fitting[..ice_at], remaining, prospect, best)

        var saving = (current_ticks - max(ocean.ticks, max(air.ticks, ice.ticks))) * remaining
        cost = ocean.pause + air.pause + ice.pause
        transfers = max(ocean.grid.seats() - sizes.ocean, 0)
          + max(air.grid.seats() - sizes.air, 0)
          + max(ice.grid.seats() - sizes.ice, 0)

        // An outlook is slow to work out, and can only lower the saving.
        if (saving - cost, -transfers) <= (best_gain, -best_transfers) { continue }
        if transfers > 0 and prospect is some(ahead) {
          proposed = Trio {
            ocean: ocean.grid.seats(),
            air: air.grid.seats(),
            ice: ice.grid.seats(),
          }

          saving = Int(min(i128(saving), ahead.outlook(proposed)))
        }

        if saving > cost and (saving - cost, -transfers) > (best_gain, -best_transfers) {
          best = Deal { quotes: Trio { ocean, air, ice }, saving, cost }
          (best_gain, best_transfers) = (saving - cost, transfers)
        }
      }
    }
  }

  proof if best is some(deal)
      and prospect is none
      and every component: Component { offers.at(component).can_keep_workers() } {
    best_needs_every_transfer(offers, deal, remaining, may_transfer)
  }

  best
}
