// Finds a negotiation's best deal, by trying every choice of quotes that seats all the workers.
part of deals

// `best` is the best deal so far. The survey is of the prospect, if there's a forecast.
type Search { negotiation: read Negotiation, survey: Survey?, best: Deal? = none }
  claim @survey?.prospect == @negotiation.prospect
  claim if @best is some(deal) { @negotiation.allows(deal.quotes) and @negotiation.pays(deal) }

fn Negotiation.best_deal(self) -> Deal? {
  claim if result is some(deal) { @allows(deal.quotes) and @pays(deal) }
  claim @is_best(result)

  oceans = @candidates(:ocean)
  airs = @candidates(:air)
  ices_by_size = @candidates(:ice).group_by(ice => ice.crew_size)
  var search = Search { negotiation: self, survey: @prospect.map(prospect => Survey(prospect)) }
  for at, ocean in oceans {
    invariant search.negotiation == self and every tried in oceans[..at] {
      every air in airs { search.covers_pair(tried, air) }
    }

    search.try_airs(ocean, airs, ices_by_size)
  }

  search.best
}

// Returns those of a component's quotes that could be part of a deal.
fn Negotiation.candidates(self, component: Component) -> List<Quote> {
  claim every quoted: Quote { result.has(quoted) == @is_candidate(component, quoted) }

  offered = @offers.at(component)
  present_ticks = @present_ticks()
  var quotes = offered.quotes()
  quotes.retain(quoted => quoted.ticks < present_ticks)
  if not @may_transfer {
    quotes.retain(quoted => quoted.crew_size == offered.stay.crew_size)
  }

  // An outlook only knows of crew sizes, so it could favor a worker that would have no rows for
  // now.
  if @prospect is not none { quotes.retain(quoted => quoted.employs_newcomers) }
  quotes
}

fn Search.try_airs(edit self, ocean: Quote, airs: [Quote], ices_by_size: Map<Size, List<Quote>>) {
  proved require @negotiation.is_candidate(:ocean, ocean)
  proved require every air in airs { @negotiation.is_candidate(:air, air) }
  proved require @negotiation.groups_ices(ices_by_size)
  claim @goes_on_from(old self)
  claim every air in airs { @covers_pair(ocean, air) }

  workers = @negotiation.workers()
  for air in airs {
    workers_left = Size.of(workers - ocean.crew_size - air.crew_size) else continue
    ices = ices_by_size.get(workers_left) else continue
    @try_ices(ocean, air, ices)
  }
}

fn Search.try_ices(edit self, ocean: Quote, air: Quote, ices: [Quote]) {
  proved require every ice in ices { @negotiation.allows(Trio { ocean, air, ice }) }
  claim @goes_on_from(old self)
  claim every ice in ices { @covers(ocean, air, ice) }

  for ice in ices {
    saving = @negotiation.measured_saving(ocean, air, ice)
    cost = ocean.pause + air.pause + ice.pause
    transfers = @negotiation.count_transfers(ocean, air, ice)
    least = saving_to_beat(@best, cost, transfers)

    // An outlook is slow to work out, and can only lower the saving, so it comes last.
    if saving < least { continue }
    measured = Deal { quotes: Trio { ocean, air, ice }, saving, cost, transfers }
    if @foresee(measured, least) is some(deal) { @best = deal }
  }
}

// Returns the least saving with which a deal would be better than `best`. It has to pay, and to
// gain more than `best` does, though as much is enough if it transfers fewer workers.
fn saving_to_beat(best: Deal?, cost: Int, transfers: Int) -> Int {
  rival = best else return cost + 1
  to_tie = cost + (rival.saving - rival.cost)
  if transfers < rival.transfers { to_tie } else { to_tie + 1 }
}

// With a forecast, a transfer saves no more than its outlook. Returns the deal with that saving, or
// none if its outlook is less than `least`.
fn Search.foresee(edit self, deal: Deal, least: Int) -> Deal? {
  if deal.transfers == 0 { return deal }
  edit survey = @survey else return deal
  outlook = try survey.judge(deal.sizes(), least)
  if outlook < least {
    none
  } else {
    Deal { ..deal, saving: Int(min(i128(deal.saving), outlook)) }
  }
}

fn Deal.sizes(self) -> Trio<Size> { trio(component => @quotes.at(component).crew_size) }

fn Negotiation.workers(self) -> Int {
  @offers.ocean.stay.crew_size + @offers.air.stay.crew_size + @offers.ice.stay.crew_size
}

// Returns how long an interval would take if nothing changed.
fn Negotiation.present_ticks(self) -> Ticks {
  max(@offers.ocean.stay.ticks, max(@offers.air.stay.ticks, @offers.ice.stay.ticks))
}

fn Negotiation.measured_saving(self, ocean: Quote, air: Quote, ice: Quote) -> Int {
  (@present_ticks() - max(ocean.ticks, max(air.ticks, ice.ticks))) * @remaining
}

fn Negotiation.count_transfers(self, ocean: Quote, air: Quote, ice: Quote) -> Int {
  max(ocean.crew_size - @offers.ocean.stay.crew_size, 0)
    + max(air.crew_size - @offers.air.stay.crew_size, 0)
    + max(ice.crew_size - @offers.ice.stay.crew_size, 0)
}

// The rest of this part is only for the proof that the search misses nothing.

// No deal saves anything unless all of its quotes are faster than the present interval.
spec fn Negotiation.is_candidate(self, component: Component, quoted: Quote) -> Bool {
  @is_eligible(component, quoted) and quoted.ticks < @present_ticks()
}

spec fn Negotiation.groups_ices(self, by_size: Map<Size, List<Quote>>) -> Bool {
  (every size, ices in by_size {
    every ice in ices { ice.crew_size == size and @is_candidate(:ice, ice) }
  })
    and every ice: Quote {
      if @is_candidate(:ice, ice) { by_size.get(ice.crew_size) is some(ices) and ices.has(ice) }
    }
}

// Says that these quotes make no better deal than the best so far.
spec fn Search.covers(self, ocean: Quote, air: Quote, ice: Quote) -> Bool {
  not @negotiation.beats(Trio { ocean, air, ice }, @best)
}

spec fn Search.covers_pair(self, ocean: Quote, air: Quote) -> Bool {
  every ice: Quote { @covers(ocean, air, ice) }
}

spec fn Search.goes_on_from(self, earlier: Search) -> Bool {
  @negotiation == earlier.negotiation and every ocean: Quote, air: Quote, ice: Quote {
    if earlier.covers(ocean, air, ice) { @covers(ocean, air, ice) }
  }
}
