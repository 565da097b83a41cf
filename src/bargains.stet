// Which deals are allowed, what makes one the best, and why the best transfers no worker in vain.
// Only claims and proofs use this part.
part of deals

// Says that these quotes could make a deal, whether or not it would pay.
pub spec fn Negotiation.allows(self, quotes: Trio<Quote>) -> Bool {
  @is_eligible(:ocean, quotes.ocean)
    and @is_eligible(:air, quotes.air)
    and @is_eligible(:ice, quotes.ice)
    and quotes.ocean.crew_size + quotes.air.crew_size + quotes.ice.crew_size
      == @offers.ocean.stay.crew_size + @offers.air.stay.crew_size + @offers.ice.stay.crew_size
}

// Says that a quote was offered, and is for the present crew unless workers may be transferred.
// With a forecast, it also leaves no worker that joins without rows.
spec fn Negotiation.is_eligible(self, component: Component, quoted: Quote) -> Bool {
  @offers.at(component).includes(quoted)
    and (@may_transfer or quoted.crew_size == @offers.at(component).stay.crew_size)
    and (@prospect is none or quoted.employs_newcomers)
}

// The rule for a deal: its predicted saving has to exceed all of its pauses.
pub spec fn Negotiation.pays(self, deal: Deal) -> Bool {
  deal.saving == @predicted(deal.quotes)
    and deal.cost == pauses(deal.quotes)
    and deal.transfers == @transfers_in(deal.quotes)
    and deal.saving > deal.cost
}

// An interval lasts as long as its slowest component, and the saving is what the quotes take off
// that, over the remaining intervals. With a forecast, a transfer saves no more than its outlook.
spec fn Negotiation.predicted(self, quotes: Trio<Quote>) -> Int {
  before = max(@offers.ocean.stay.ticks, max(@offers.air.stay.ticks, @offers.ice.stay.ticks))
  after = max(quotes.ocean.ticks, max(quotes.air.ticks, quotes.ice.ticks))
  measured = (before - after) * @remaining
  prospect = @prospect else return measured
  if @transfers_in(quotes) == 0 { return measured }
  sizes = Trio {
    ocean: quotes.ocean.crew_size,
    air: quotes.air.crew_size,
    ice: quotes.ice.crew_size,
  }

  min(measured, prospect.outlook(sizes))
}

spec fn pauses(quotes: Trio<Quote>) -> Int {
  quotes.ocean.pause + quotes.air.pause + quotes.ice.pause
}

spec fn Negotiation.gain(self, quotes: Trio<Quote>) -> Int { @predicted(quotes) - pauses(quotes) }

spec fn Negotiation.transfers_in(self, quotes: Trio<Quote>) -> Int {
  max(quotes.ocean.crew_size - @offers.ocean.stay.crew_size, 0)
    + max(quotes.air.crew_size - @offers.air.stay.crew_size, 0)
    + max(quotes.ice.crew_size - @offers.ice.stay.crew_size, 0)
}

// Says that these quotes are allowed, and gain more than `best`, or as much with fewer transfers.
spec fn Negotiation.beats(self, quotes: Trio<Quote>, best: Deal?) -> Bool {
  if not @allows(quotes) { return false }
  deal = best else return @gain(quotes) > 0
  @gain(quotes) > deal.saving - deal.cost
    or (@gain(quotes) == deal.saving - deal.cost
      and @transfers_in(quotes) < @transfers_in(deal.quotes))
}

// Says that no quotes make a better deal, or any that pays if there's none.
pub spec fn Negotiation.is_best(self, best: Deal?) -> Bool {
  every ocean: Quote, air: Quote, ice: Quote { not @beats(Trio { ocean, air, ice }, best) }
}

spec fn Negotiation.can_keep_workers(self) -> Bool {
  every component: Component { @offers.at(component).can_keep_workers() }
}

// Says that no worker rides along in a deal. By the measurements, it would gain less if a borrower
// took any of its quotes for one worker fewer, and that worker stayed idle with its lender.
spec fn Negotiation.needs_every_transfer(self, deal: Deal) -> Bool {
  quotes = deal.quotes
  gained = deal.saving - deal.cost
  every fewer: Quote {
    (if @offers.ocean.borrows_one_fewer(fewer, quotes.ocean) {
      @gain(Trio { ..quotes, ocean: fewer }) < gained
    })
      and (if @offers.air.borrows_one_fewer(fewer, quotes.air) {
        @gain(Trio { ..quotes, air: fewer }) < gained
      })
      and (if @offers.ice.borrows_one_fewer(fewer, quotes.ice) {
        @gain(Trio { ..quotes, ice: fewer }) < gained
      })
  }
}

proof fn best_needs_every_transfer(negotiation: Negotiation, deal: Deal) {
  require negotiation.prospect is none, negotiation.can_keep_workers()
  require negotiation.allows(deal.quotes), negotiation.is_best(deal)
  claim negotiation.needs_every_transfer(deal)
}
