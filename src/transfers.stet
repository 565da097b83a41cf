// Proves that a deal is priced by the workers and rows that really move, though quotes only know of
// seats. Only proofs use this module.
import ./climate { Ticks, Timings }
import ./components { Component, Trio }
import ./forecasts { is_pace_of }
import ./grids { Grid }
import ./offers { Offer, offer }
import ./outlooks { Prospect }
import ./plans { Allocation, Plan }
import ./quotes { Quote, idling_is_free }
import ./rosters { Roster, WorkerId, keeps_seats, largest_crew, one_post }
import ./terms { Prices, Terms }

// What a component pays for the workers that join it, and for its rows that get another worker.
pub spec fn price(
  before: Allocation,
  now: Allocation,
  component: Component,
  prices: Prices,
) -> Int {
  prices.worker * joined(before.roster.crews.at(component), now.roster.crews.at(component))
    + prices.row * handed_over(before, now, component)
}

spec fn joined(was: [WorkerId], now: [WorkerId]) -> Int { now.count(worker => not was.has(worker)) }

spec fn handed_over(before: Allocation, now: Allocation, component: Component) -> Int {
  rows = min(before.grids.at(component).rows(), now.grids.at(component).rows())
  range_list(0, rows).count(row => before.owner(component, row) != now.owner(component, row))
}

proof fn new_seats_are_new_workers(was: [WorkerId], now: [WorkerId]) {
  require keeps_seats(was, now)
  claim joined(was, now) == max(now.size - was.size, 0)

  if now.size > 0 { new_seats_are_new_workers(was, now[..now.size - 1]) }
}

proof fn same_worker_same_seat(
  before: Roster,
  now: Roster,
  component: Component,
  was: Size,
  seat: Size,
) {
  require keeps_seats(before.crews.at(component), now.crews.at(component))
  require was < before.crews.at(component).size, seat < now.crews.at(component).size
  claim (before.crews.at(component)[was] == now.crews.at(component)[seat]) == (was == seat)

  one_post(before, before.crews.at(component)[was], component, was)
  if seat < before.crews.at(component).size {
    one_post(before, before.crews.at(component)[seat], component, seat)
  }
}

proof fn quote_is_price(before: Allocation, now: Allocation, component: Component, prices: Prices) {
  require keeps_seats(before.roster.crews.at(component), now.roster.crews.at(component))
  require before.grids.at(component).rows() == now.grids.at(component).rows()
  claim price(before, now, component, prices)
    == prices.worker * max(now.grids.at(component).seats() - before.grids.at(component).seats(), 0)
      + prices.row * range_list(0, before.grids.at(component).rows())
        .count(row => before.grids.at(component).owner(row) != now.grids.at(component).owner(row))

  was = before.grids.at(component)
  grid = now.grids.at(component)
  new_seats_are_new_workers(before.roster.crews.at(component), now.roster.crews.at(component))
  prove every row in 0..was.rows() {
    (before.owner(component, row) == now.owner(component, row))
      == (was.owner(row) == grid.owner(row))
  } by {
    same_worker_same_seat(before.roster, now.roster, component, was.owner(row), grid.owner(row))
  }

  prove handed_over(before, now, component)
    == range_list(0, was.rows()).count(row => was.owner(row) != grid.owner(row))
}

proof fn pause_is_price(
  quoted: Quote,
  before: Allocation,
  now: Allocation,
  component: Component,
  row_ticks: [Ticks],
  prices: Prices,
) {
  require keeps_seats(before.roster.crews.at(component), now.roster.crews.at(component))
  require quoted.is_accurate_for(
    now.grids.at(component),
    before.grids.at(component),
    row_ticks,
    prices,
  )
  claim quoted.pause == price(before, now, component, prices)

  quote_is_price(before, now, component, prices)
}

// An interval lasts as long as its slowest worker.
pub spec fn interval_ticks(allocation: Allocation, measured: Timings) -> Int {
  grids = allocation.grids
  max(
    slowest_block(grids.ocean, measured.ocean),
    max(slowest_block(grids.air, measured.air), slowest_block(grids.ice, measured.ice)),
  )
}

pub spec fn slowest_block(grid: Grid, row_ticks: [Ticks]) -> Int {
  grid.slowest_of(row_ticks, grid.seats())
}

// Returns what a component's leader offers if its rows took `row_ticks`. To a proof, this is none
// if `offer` doesn't return, and so is the next function if `Plan.next` doesn't.
pub fn offer_after(plan: Plan, component: Component, row_ticks: [Ticks], terms: Terms) -> Offer? {
  offer(
    plan.now.grids.at(component),
    row_ticks,
    plan.now.roster.workers,
    terms.policy,
    terms.prices,
  )
}

pub fn plan_after(plan: Plan, offers: Trio<Offer>, terms: Terms) -> Plan? {
  plan.next(offers, terms)
}

// Says that `next` is what the leaders agree on after `plan`, if its rows took `measured`.
pub spec fn is_negotiated(
  next: Plan,
  plan: Plan,
  measured: Timings,
  offers: Trio<Offer>,
  terms: Terms,
) -> Bool {
  plan_after(plan, offers, terms) == next and every component: Component {
    offer_after(plan, component, measured.at(component), terms) == offers.at(component)
  }
}

// Says that nothing moves from `plan` to `next` unless the saving by the measurements, over the
// remaining intervals, exceeds the price of what moves. A deal reports that price, and that saving
// unless a forecast lowers it.
pub spec fn is_justified(next: Plan, plan: Plan, measured: Timings, terms: Terms) -> Bool {
  opaque

  gain = interval_ticks(plan.now, measured) - interval_ticks(next.now, measured)
  next.before == plan.now
    and (every component: Component {
      next.pause(component) == price(plan.now, next.now, component, terms.prices)
    })
    and match next.deal {
      none => next.now == plan.now
      some(deal) => is_predicted(
        deal.saving,
        gain * (terms.world.intervals - plan.interval),
        next,
        measured,
        terms,
      )
        and deal.cost == next.pause(:ocean) + next.pause(:air) + next.pause(:ice)
        and deal.saving > deal.cost
    }
}

// Says that a saving is the one `by_measurements`, or a transfer's outlook if that's less.
spec fn is_predicted(
  saving: Int,
  by_measurements: Int,
  next: Plan,
  measured: Timings,
  terms: Terms,
) -> Bool {
  forecast = terms.forecast else return saving == by_measurements
  if not next.transfers_workers() { return saving == by_measurements }
  any prospect: Prospect {
    prospect.forecast == forecast
      and prospect.first == next.interval
      and prospect.sizes == next.before.sizes()
      and prospect.cooldown == terms.cooldown
      and (every component: Component {
        prospect.measured.at(component).size == largest_crew(next.now.roster.workers)
          and is_pace_of(prospect.measured.at(component), measured.at(component))
      })
      and saving == min(by_measurements, prospect.outlook(next.now.sizes()))
  }
}

pub proof fn moves_pay(
  next: Plan,
  plan: Plan,
  measured: Timings,
  offers: Trio<Offer>,
  terms: Terms,
) {
  require is_negotiated(next, plan, measured, offers, terms)
  claim is_justified(next, plan, measured, terms)

  quote_is_accurate(next, plan, measured, offers, terms, :ocean)
  quote_is_accurate(next, plan, measured, offers, terms, :air)
  quote_is_accurate(next, plan, measured, offers, terms, :ice)
}

proof fn quote_is_accurate(
  next: Plan,
  plan: Plan,
  measured: Timings,
  offers: Trio<Offer>,
  terms: Terms,
  component: Component,
) {
  require is_negotiated(next, plan, measured, offers, terms)

  spec row_ticks = measured.at(component)
  spec was = plan.now.grids.at(component)
  spec grid = next.now.grids.at(component)
  claim was.rows() == row_ticks.size and grid.rows() == row_ticks.size
  claim next.pause(component) == price(plan.now, next.now, component, terms.prices)
  claim offers.at(component).stay.crew_size == was.seats()
    and is_pace_of(offers.at(component).pace, row_ticks)
  claim if terms.policy is :lend {
    offers.at(component).pace.size == largest_crew(plan.now.roster.workers)
  } else {
    grid.seats() == was.seats()
  }

  claim offers.at(component).stay.ticks == slowest_block(was, row_ticks)
  claim if next.deal is some(deal) {
    deal.quotes.at(component).ticks == slowest_block(grid, row_ticks)
  }

  prove offer_after(plan, component, row_ticks, terms) == offers.at(component)
  if next.deal is some(deal) {
    prove offers.at(component).includes(deal.quotes.at(component))
    idling_is_free(deal.quotes.at(component), grid, was, row_ticks, terms.prices)
    pause_is_price(
      deal.quotes.at(component),
      plan.now,
      next.now,
      component,
      row_ticks,
      terms.prices,
    )
  }
}
