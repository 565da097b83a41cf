// Which deals are allowed, what makes one the best, and why the best transfers no worker in vain.
// Only claims and proofs use this part.
part of deals

// Says that these quotes could make a deal, whether or not it would pay.
pub spec fn Negotiation.allows(self, quotes: Trio<Quote>) -> Bool {
  @is_eligible(:ocean, quotes.ocean)
    and @is_eligible(:air, quotes.air)
    and @is_eligible(:ice, quotes.ice)
    and quotes.ocean.seats + quotes.air.seats + quotes.ice.seats
      == @offers.ocean.stay.seats + @offers.air.stay.seats + @offers.ice.stay.seats
}

// Says that a quote was offered, and is for the present crew unless workers may be transferred.
// With a forecast, it also leaves no worker that joins without rows.
spec fn Negotiation.is_eligible(self, component: Component, quoted: Quote) -> Bool {
  @offers.at(component).includes(quoted)
    and (@may_transfer or quoted.seats == @offers.at(component).stay.seats)
    and (@prospect is none or quoted.employs_newcomers)
}

// The rule for a deal: its predicted saving has to exceed all of its pauses.
pub spec fn Negotiation.pays(self, deal: Deal) -> Bool {
  deal.saving == @predicted(deal.quotes)
    and deal.cost == pauses(deal.quotes)
    and deal.transfers == @transfers_in(deal.quotes)
    and deal.saving > deal.cost
}

// An interval lasts as long as its slowest component, and the saving is what the quotes take off
// that, over the remaining intervals. With a forecast, a transfer saves no more than its outlook.
spec fn Negotiation.predicted(self, quotes: Trio<Quote>) -> Int {
  before = max(@offers.ocean.stay.ticks, max(@offers.air.stay.ticks, @offers.ice.stay.ticks))
  after = max(quotes.ocean.ticks, max(quotes.air.ticks, quotes.ice.ticks))
  measured = (before - after) * @remaining
  prospect = @prospect else return measured
  if @transfers_in(quotes) == 0 { return measured }
  sizes = Trio { ocean: quotes.ocean.seats, air: quotes.air.seats, ice: quotes.ice.seats }
  min(measured, prospect.outlook(sizes))
}

spec fn pauses(quotes: Trio<Quote>) -> Int {
  quotes.ocean.pause + quotes.air.pause + quotes.ice.pause
}

spec fn Negotiation.gain(self, quotes: Trio<Quote>) -> Int { @predicted(quotes) - pauses(quotes) }

spec fn Negotiation.transfers_in(self, quotes: Trio<Quote>) -> Int {
  max(quotes.ocean.seats - @offers.ocean.stay.seats, 0)
    + max(quotes.air.seats - @offers.air.stay.seats, 0)
    + max(quotes.ice.seats - @offers.ice.stay.seats, 0)
}

// Says that these quotes are allowed, and gain more than `best`, or as much with fewer transfers.
spec fn Negotiation.beats(self, quotes: Trio<Quote>, best: Deal?) -> Bool {
  if not @allows(quotes) { return false }
  deal = best else return @gain(quotes) > 0
  @gain(quotes) > deal.saving - deal.cost
    or (@gain(quotes) == deal.saving - deal.cost
      and @transfers_in(quotes) < @transfers_in(deal.quotes))
}

// Says that no quotes make a better deal, or any that pays if there's none.
pub spec fn Negotiation.is_best(self, best: Deal?) -> Bool {
  every ocean: Quote, air: Quote, ice: Quote { not @beats(Trio { ocean, air, ice }, best) }
}

// Says that a lender never gains by losing a worker, since it could keep the worker idle.
pub spec fn Offer.can_keep_workers(self) -> Bool {
  every change in @changes {
    if change.seats < @stay.seats {
      any kept in @changes { kept.keeps_one_more(change) }
    }
  }
}

spec fn Negotiation.can_keep_workers(self) -> Bool {
  every component: Component { @offers.at(component).can_keep_workers() }
}

spec fn Quote.keeps_one_more(self, other: Quote) -> Bool {
  @seats == other.seats + 1 and @ticks <= other.ticks and @pause <= other.pause
}

// Says that no worker rides along in a deal. By the measurements, it would gain less if a borrower
// took any of its quotes for one worker fewer, and that worker stayed idle with its lender.
spec fn Negotiation.needs_every_transfer(self, deal: Deal) -> Bool {
  quotes = deal.quotes
  gained = deal.saving - deal.cost
  every fewer: Quote {
    (if @offers.ocean.borrows_one_fewer(fewer, quotes.ocean) {
      @gain(Trio { ..quotes, ocean: fewer }) < gained
    })
      and (if @offers.air.borrows_one_fewer(fewer, quotes.air) {
        @gain(Trio { ..quotes, air: fewer }) < gained
      })
      and (if @offers.ice.borrows_one_fewer(fewer, quotes.ice) {
        @gain(Trio { ..quotes, ice: fewer }) < gained
      })
  }
}

spec fn Offer.borrows_one_fewer(self, fewer: Quote, taken: Quote) -> Bool {
  @includes(fewer) and @stay.seats <= fewer.seats and fewer.seats == taken.seats - 1
}

proof fn best_needs_every_transfer(negotiation: Negotiation, deal: Deal) {
  require negotiation.prospect is none, negotiation.can_keep_workers()
  require negotiation.allows(deal.quotes), negotiation.is_best(deal)
  claim negotiation.needs_every_transfer(deal)
}

spec fn has_rows_from(grid: Grid, first_seat: Size) -> Bool {
  every seat in first_seat..grid.seats() { grid.cuts[seat] < grid.cuts[seat + 1] }
}

// Says that these are all true quotes for a crew of this size.
spec fn are_quotes_for(
  seats: Int,
  quotes: [Quote],
  current: Grid,
  row_ticks: [Ticks],
  prices: Prices,
) -> Bool {
  every quoted in quotes {
    quoted.seats == seats and quoted.is_true(current, row_ticks, prices)
  }
}

// Says that a quote describes its layout, and that any seats beyond that are its component's own.
pub spec fn Quote.is_true(self, current: Grid, row_ticks: [Ticks], prices: Prices) -> Bool {
  @layout.known_grid(current, row_ticks) is some(grid)
    and grid.seats() <= @seats <= max(grid.seats(), current.seats())
    and Quote { ..self, seats: grid.seats() }.describes(grid, current, row_ticks, prices)
}

// Says that a grid is the quote's layout, with idle seats for the rest of its crew.
pub spec fn Quote.names(self, grid: Grid, current: Grid, row_ticks: [Ticks]) -> Bool {
  grid.seats() == @seats
    and @layout.known_grid(current, row_ticks) is some(working)
    and grid.only_adds_idle_seats(working)
}

// Workers that stay with no rows change neither the time nor the pause.
pub proof fn idling_is_free(
  quoted: Quote,
  grid: Grid,
  current: Grid,
  row_ticks: [Ticks],
  prices: Prices,
) {
  require quoted.is_true(current, row_ticks, prices), quoted.names(grid, current, row_ticks)
  claim quoted.describes(grid, current, row_ticks, prices)

  if quoted.layout.known_grid(current, row_ticks) is some(working) {
    prove every row in 0..row_ticks.size { grid.owner(row) == working.owner(row) }
    prove if grid.seats() == working.seats() { grid.cuts == working.cuts }
    idle_seats_take_no_time(grid, working, row_ticks, grid.seats())
  }
}

proof fn idle_seats_take_no_time(grid: Grid, working: Grid, row_ticks: [Ticks], seats: Int) {
  require grid.only_adds_idle_seats(working), working.rows() == row_ticks.size
  require 1 <= seats <= grid.seats()
  decreases seats
  claim grid.slowest_of(row_ticks, seats)
    == working.slowest_of(row_ticks, min(seats, working.seats()))

  if seats > 1 { idle_seats_take_no_time(grid, working, row_ticks, seats - 1) }
}
