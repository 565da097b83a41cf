// What everyone does in an interval, and how a deal turns one interval's plan into the next.
import ./climate { World }
import ./components { Component, Trio, trio }
import ./deals { Deal, Negotiation }
import ./grids { Block, Grid, balance }
import ./offers { Offer }
import ./outlooks { Prospect }
import ./rosters { CrewSize, Roster, WorkerId, keeps_seats, one_post }
import ./terms { Cooldown, Terms }

pub type Allocation { pub readonly roster: Roster, pub readonly grids: Trio<Grid> }
  claim every component: Component {
    @grids.at(component).seats() == @roster.crews.at(component).size
  }

pub fn Allocation.sizes(self) -> Trio<Size> { trio(component => @grids.at(component).seats()) }

// The rows that one worker owns.
pub data Task { component: Component, block: Block }

pub spec fn Task.has(self, component: Component, row: Int) -> Bool {
  component == @component and @block.first <= row < @block.end
}

pub fn Allocation.task(self, worker: WorkerId) -> Task {
  post = @roster.post(worker)
  Task { component: post.component, block: @grids.at(post.component).block(post.seat) }
}

pub fn Allocation.owner(self, component: Component, row: Size) -> WorkerId {
  @roster.crews.at(component)[@grids.at(component).owner(row)]
}

// A row is in the task of its owner, and of no other worker.
pub proof fn one_owner(allocation: Allocation, component: Component, row: Size, worker: WorkerId) {
  require worker < allocation.roster.workers, row < allocation.grids.at(component).rows()
  claim allocation.owner(component, row) < allocation.roster.workers
  claim (worker == allocation.owner(component, row))
    == (allocation.task(worker).component == component and allocation.task(worker).block.has(row))

  seat = allocation.grids.at(component).owner(row)
  one_post(allocation.roster, allocation.owner(component, row), component, seat)
}

// The rows start the interval with their owners in `before`, and are computed by those in `now`.
pub type Plan {
  pub readonly interval: Size,
  pub readonly before: Allocation,
  pub readonly now: Allocation,
  pub readonly deal: Deal?,
  pub readonly cooldown_left: Cooldown,  // as the interval starts
}

// Says that this is a plan for the world's rows, with the same workers before and after.
pub spec fn Plan.covers(self, world: World) -> Bool {
  @interval >= 1 and @before.roster.workers == @now.roster.workers and every component: Component {
    @before.grids.at(component).rows() == world.rows
      and @now.grids.at(component).rows() == world.rows
  }
}

// Nothing has been measured yet, so all rows count the same.
pub fn Plan.first(world: World, sizes: Trio<CrewSize>) -> Plan {
  claim result.interval == 1 and result.covers(world) and result.before == result.now
  claim result.now.roster.sizes() == sizes and result.deal is none and result.cooldown_left == 0

  grids = trio(component => balance(List.filled(world.rows, 1), sizes.at(component)))
  now = Allocation { roster: Roster(sizes), grids }
  Plan { interval: 1, before: now, now, deal: none, cooldown_left: 0 }
}

// `offers` are the ones that the components made after this plan's interval.
pub fn Plan.next(self, offers: Trio<Offer>, terms: Terms) -> Plan {
  spec negotiation = Negotiation {
    offers,
    remaining: terms.world.intervals - @interval,
    prospect: @prospect(offers, terms),
    may_transfer: @cooldown_left <= @busy_ticks(offers),
  }

  require @interval < terms.world.intervals
  claim result.interval == @interval + 1 and result.before == @now
  claim result.now.roster.workers == @now.roster.workers
  claim every component: Component {
    keeps_seats(@now.roster.crews.at(component), result.now.roster.crews.at(component))
  }

  // No worker or row moves unless the grids that are adopted were quoted on terms that pay.
  claim match result.deal {
    none => result.now == @now
    some(deal) => negotiation.allows(deal.quotes)
      and negotiation.pays(deal)
      and every component: Component {
        deal.quotes.at(component).expands_to(
          result.now.grids.at(component),
          @now.grids.at(component),
          offers.at(component).row_ticks,
        )
      }
  }

  // A cooldown holds transfers back until it's over, and holds nothing else back.
  claim if every component: Component {
    offers.at(component).stay.crew_size == @now.grids.at(component).seats()
  } {
    result.cools_after(self, @busy_ticks(offers), terms.cooldown)
  }

  claim negotiation.is_best(result.deal)

  left = max(@cooldown_left - @busy_ticks(offers), 0)
  remaining = terms.world.intervals - @interval
  prospect = @prospect(offers, terms)
  deal = Negotiation { offers, remaining, prospect, may_transfer: left == 0 }.settle()
  now = if deal is some(agreed) { @now.after(agreed, offers) } else { @now }
  cooldown_left = if now.sizes() == @now.sizes() { left } else { terms.cooldown }
  Plan { interval: @interval + 1, before: @now, now, deal, cooldown_left }
}

// Says that this plan keeps the cooldown, if the `last` one's interval took `ticks`.
pub spec fn Plan.cools_after(self, last: Plan, ticks: Int, cooldown: Cooldown) -> Bool {
  if @transfers_workers() {
    ticks >= last.cooldown_left and @cooldown_left == cooldown
  } else {
    @cooldown_left == max(last.cooldown_left - ticks, 0)
  }
}

// Returns how long this plan's interval took, apart from messages and crashes. A cooldown can't go
// by the clock, because faults would then change the allocations.
fn Plan.busy_ticks(self, offers: Trio<Offer>) -> Int {
  ticks = trio(component => @pause(component) + offers.at(component).stay.ticks)
  max(ticks.ocean, max(ticks.air, ticks.ice))
}

// Returns how the rest of the run looks after this plan's interval, if there's a forecast.
pub fn Plan.prospect(self, offers: Trio<Offer>, terms: Terms) -> Prospect? {
  Prospect {
    forecast: try terms.forecast,
    first: @interval + 1,
    sizes: @now.sizes(),
    measured: trio(component => offers.at(component).pace),
    cooldown: terms.cooldown,
  }
}

fn Allocation.after(self, deal: Deal, offers: Trio<Offer>) -> Allocation {
  grids = trio(component => {
    deal.quotes.at(component).grid(@grids.at(component), offers.at(component).row_ticks)
  })

  sizes = trio(component => CrewSize(grids.at(component).seats()))
  Allocation { roster: @roster.resized(sizes), grids }
}

pub fn Plan.transfers_workers(self) -> Bool { @now.sizes() != @before.sizes() }

// Returns how long a component's workers pause before they compute the interval.
pub fn Plan.pause(self, component: Component) -> Int {
  if @deal is some(deal) { deal.quotes.at(component).pause } else { 0 }
}
