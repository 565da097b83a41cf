// What makes a deal the best one, and why the best one transfers no worker in vain.
part of deals

// Says that a lender never gains by losing a worker, since it could keep the worker idle.
pub spec fn Offer.can_keep_workers(self) -> Bool {
  every change in @changes {
    if change.seats < @stay.seats {
      any kept in @changes { kept.keeps_one_more(change) }
    }
  }
}

spec fn Quote.keeps_one_more(self, other: Quote) -> Bool {
  @seats == other.seats + 1 and @ticks <= other.ticks and @pause <= other.pause
}

// Says that a quote was offered, and is for the present crew unless a deal `may_transfer` workers.
// With a forecast, it also leaves no worker that joins without rows.
pub spec fn Offer.is_eligible(
  self,
  quoted: Quote,
  prospect: Prospect?,
  may_transfer: Bool,
) -> Bool {
  @includes(quoted)
    and (may_transfer or quoted.seats == @stay.seats)
    and (prospect is none or quoted.employs_newcomers)
}

spec fn has_rows_from(grid: Grid, first_seat: Size) -> Bool {
  every seat in first_seat..grid.seats() { grid.cuts[seat] < grid.cuts[seat + 1] }
}

// Returns what three quotes are predicted to save over the remaining intervals.
spec fn predicted(
  offers: Trio<Offer>,
  ocean: Quote,
  air: Quote,
  ice: Quote,
  remaining: Int,
  prospect: Prospect?,
) -> Int {
  before = max(offers.ocean.stay.ticks, max(offers.air.stay.ticks, offers.ice.stay.ticks))
  measured = (before - max(ocean.ticks, max(air.ticks, ice.ticks))) * remaining
  ahead = prospect else return measured
  if transfers_in(offers, ocean, air, ice) == 0 { return measured }
  sizes = Trio { ocean: ocean.seats, air: air.seats, ice: ice.seats }
  min(measured, ahead.highest(sizes))
}

// The same, after their pauses.
spec fn gain(
  offers: Trio<Offer>,
  ocean: Quote,
  air: Quote,
  ice: Quote,
  remaining: Int,
  prospect: Prospect?,
) -> Int {
  predicted(offers, ocean, air, ice, remaining, prospect) - (ocean.pause + air.pause + ice.pause)
}

// Says that no worker rides along in a deal. It would gain less if a borrower took any of its
// quotes for one worker fewer, and that worker stayed idle with its lender.
pub spec fn needs_every_transfer(offers: Trio<Offer>, deal: Deal, remaining: Int) -> Bool {
  (ocean, air, ice) = (deal.quotes.ocean, deal.quotes.air, deal.quotes.ice)
  net = deal.saving - deal.cost
  every fewer: Quote {
    (if offers.ocean.borrows_one_fewer(fewer, ocean) {
      gain(offers, fewer, air, ice, remaining, none) < net
    })
      and (if offers.air.borrows_one_fewer(fewer, air) {
        gain(offers, ocean, fewer, ice, remaining, none) < net
      })
      and (if offers.ice.borrows_one_fewer(fewer, ice) {
        gain(offers, ocean, air, fewer, remaining, none) < net
      })
  }
}

spec fn Offer.borrows_one_fewer(self, fewer: Quote, taken: Quote) -> Bool {
  @includes(fewer) and @stay.seats <= fewer.seats and fewer.seats == taken.seats - 1
}

spec fn transfers_in(offers: Trio<Offer>, ocean: Quote, air: Quote, ice: Quote) -> Int {
  max(ocean.seats - offers.ocean.stay.seats, 0)
    + max(air.seats - offers.air.stay.seats, 0)
    + max(ice.seats - offers.ice.stay.seats, 0)
}

spec fn seats_everyone(offers: Trio<Offer>, ocean: Quote, air: Quote, ice: Quote) -> Bool {
  ocean.seats + air.seats + ice.seats
    == offers.ocean.stay.seats + offers.air.stay.seats + offers.ice.stay.seats
}

// Says that three quotes make a deal that gains more than `best`, or as much with fewer transfers.
spec fn beats(
  offers: Trio<Offer>,
  ocean: Quote,
  air: Quote,
  ice: Quote,
  remaining: Int,
  prospect: Prospect?,
  best: Deal?,
) -> Bool {
  if not seats_everyone(offers, ocean, air, ice) { return false }
  gained = gain(offers, ocean, air, ice, remaining, prospect)
  deal = best else return gained > 0
  gained > deal.saving - deal.cost
    or (gained == deal.saving - deal.cost
      and transfers_in(offers, ocean, air, ice)
        < transfers_in(offers, deal.quotes.ocean, deal.quotes.air, deal.quotes.ice))
}

// Says that no eligible quotes make a better deal, or any that pays if there's none.
pub spec fn is_best(
  offers: Trio<Offer>,
  best: Deal?,
  remaining: Int,
  prospect: Prospect?,
  may_transfer: Bool,
) -> Bool {
  every ocean: Quote, air: Quote, ice: Quote {
    if offers.ocean.is_eligible(ocean, prospect, may_transfer)
        and offers.air.is_eligible(air, prospect, may_transfer)
        and offers.ice.is_eligible(ice, prospect, may_transfer) {
      not beats(offers, ocean, air, ice, remaining, prospect, best)
    }
  }
}

proof fn best_needs_every_transfer(
  offers: Trio<Offer>,
  deal: Deal,
  remaining: Size,
  may_transfer: Bool,
) {
  require offers.ocean.can_keep_workers(),
    offers.air.can_keep_workers(),
    offers.ice.can_keep_workers()
  require is_best(offers, deal, remaining, none, may_transfer)
  require every component: Component {
    offers.at(component).is_eligible(deal.quotes.at(component), none, may_transfer)
  }

  require seats_everyone(offers, deal.quotes.ocean, deal.quotes.air, deal.quotes.ice)
  claim needs_every_transfer(offers, deal, remaining)
}

// Says that these are the gain and the transfers of the best deal so far.
spec fn is_tracked(offers: Trio<Offer>, best: Deal?, gained: Int, transfers: Int) -> Bool {
  deal = best else return gained == 0 and transfers == 0
  (ocean, air, ice) = (deal.quotes.ocean, deal.quotes.air, deal.quotes.ice)
  seats_everyone(offers, ocean, air, ice)
    and gained > 0
    and gained == deal.saving - deal.cost
    and transfers == transfers_in(offers, ocean, air, ice)
}

spec fn none_beats(
  offers: Trio<Offer>,
  oceans: [Quote],
  airs: [Quote],
  ices: [Quote],
  remaining: Int,
  prospect: Prospect?,
  best: Deal?,
) -> Bool {
  every ocean in oceans {
    every air in airs {
      every ice in ices {
        not beats(offers, ocean, air, ice, remaining, prospect, best)
      }
    }
  }
}

// Says that these are all true quotes for a crew of this size.
spec fn are_quotes_for(
  seats: Int,
  quotes: [Quote],
  current: Grid,
  row_ticks: [Ticks],
  prices: Prices,
) -> Bool {
  every quoted in quotes {
    quoted.seats == seats and quoted.is_true(current, row_ticks, prices)
  }
}

// Says that a quote describes its layout, and that any seats beyond that are its component's own.
pub spec fn Quote.is_true(self, current: Grid, row_ticks: [Ticks], prices: Prices) -> Bool {
  @layout.known_grid(current, row_ticks) is some(grid)
    and grid.seats() <= @seats <= max(grid.seats(), current.seats())
    and Quote { ..self, seats: grid.seats() }.describes(grid, current, row_ticks, prices)
}

// Says that a grid is the quote's layout, with idle seats for the rest of its crew.
pub spec fn Quote.names(self, grid: Grid, current: Grid, row_ticks: [Ticks]) -> Bool {
  grid.seats() == @seats
    and @layout.known_grid(current, row_ticks) is some(working)
    and grid.only_adds_idle_seats(working)
}

// Workers that stay with no rows change neither the time nor the pause.
pub proof fn idling_is_free(
  quoted: Quote,
  grid: Grid,
  current: Grid,
  row_ticks: [Ticks],
  prices: Prices,
) {
  require quoted.is_true(current, row_ticks, prices), quoted.names(grid, current, row_ticks)
  claim quoted.describes(grid, current, row_ticks, prices)

  if quoted.layout.known_grid(current, row_ticks) is some(working) {
    prove every row in 0..row_ticks.size { grid.owner(row) == working.owner(row) }
    prove if grid.seats() == working.seats() { grid.cuts == working.cuts }
    idle_seats_take_no_time(grid, working, row_ticks, grid.seats())
  }
}

proof fn idle_seats_take_no_time(grid: Grid, working: Grid, row_ticks: [Ticks], seats: Int) {
  require grid.only_adds_idle_seats(working), working.rows() == row_ticks.size
  require 1 <= seats <= grid.seats()
  decreases seats
  claim grid.slowest_of(row_ticks, seats)
    == working.slowest_of(row_ticks, min(seats, working.seats()))

  if seats > 1 { idle_seats_take_no_time(grid, working, row_ticks, seats - 1) }
}
