// The rules that a component's leader follows. In each interval it gives its workers the plan,
// collects what they measured, and bids to the other two leaders. The leader of the slowest
// component settles the three bids, and its verdict is the next plan.
import ./climate { Row, World }
import ./components { Component, Trio }
import ./deals { Policy, Prices, offer, slowest }
import ./messages { Action, Bid, Report, ToLeader }
import ./plans { Plan }
import ./rosters { WorkerId }

// What all three leaders are told before the run.
pub data Terms { world: World, policy: Policy, prices: Prices }

pub type Leader { component: Component, terms: Terms, saved: Saved, memory: Memory = Memory {} }

// This survives a crash. The bid has to, because once it's out, the workers whose reports it was
// made from may be lent, and would never report that interval again.
type Saved { plan: Frozen<Plan>, stage: Stage = :collecting }
type Stage = collecting | bidding(Frozen<Bid>) | finished(field: List<Row>)

// A crash loses this.
type Memory {
  reports: Map<WorkerId, Frozen<Report>> = Map(),
  bids: Map<Component, Frozen<Bid>> = Map(),  // the latest from each of the others
}

pub fn Leader.new(component: Component, terms: Terms, first_plan: Frozen<Plan>) -> Leader {
  Leader { component, terms, saved: Saved { plan: first_plan } }
}

pub fn Leader.receive(edit self, message: ToLeader) -> List<Action> {
  interval = @saved.plan.interval
  match message {
    :report(report) if report.interval == interval and @saved.stage is :collecting =>
      @collect(report)
    // It has missed the verdict.
    :bid(bid) if bid.interval < interval => [@verdict_to(bid.component)]
    :bid(bid) => {
      @memory.bids[bid.component] = bid
      @settle()
    }
    :verdict(plan) if plan.interval > interval => @adopt(plan)
    :report(_) | :verdict(_) => []
  }
}

// Whether `retry` has anything to do.
pub fn Leader.is_waiting(self) -> Bool { @saved.stage is not :finished(_) }

// Sends whatever hasn't been answered yet.
pub fn Leader.retry(self) -> List<Action> {
  match @saved.stage {
    :collecting => @crew()
      .filter(worker => not @memory.reports.has(worker))
      .map(worker => Action.send(:to_worker(worker, :order(@saved.plan))))
    :bidding(bid) => @peers().map(peer => Action.send(:to_leader(peer, :bid(bid))))
    :finished(_) => []
  }
}

// Starts, or starts again after a crash, from what was saved.
pub fn Leader.restart(edit self) -> List<Action> {
  @memory = Memory {}
  @retry()
}

// Returns the component's rows once the run is over.
pub fn Leader.field(self) -> List<Row>? {
  if @saved.stage is :finished(field) { field } else { none }
}

fn Leader.crew(self) -> [WorkerId] { @saved.plan.now.roster.crews.at(@component) }
fn Leader.peers(self) -> List<Component> { Component.all.filter(peer => peer != @component) }

fn Leader.verdict_to(self, peer: Component) -> Action {
  :send(:to_leader(peer, :verdict(@saved.plan)))
}

fn Leader.collect(edit self, report: Frozen<Report>) -> List<Action> {
  @memory.reports[report.worker] = report
  if @memory.reports.size < @crew().size { return [] }

  plan = @saved.plan
  reports = @crew().map(worker => @memory.reports.get(worker) else panic("only the crew reports"))
  if plan.interval == @terms.world.intervals {
    @saved.stage = :finished(reports.flat_map(each => each.final_rows))
    return []
  }

  row_ticks = reports.flat_map(each => each.row_ticks)
  grid = plan.now.grids.at(@component)
  offered = offer(grid, row_ticks, plan.now.roster.workers, @terms.policy, @terms.prices)
  @saved.stage =
    :bidding(Frozen.of(Bid { interval: plan.interval, component: @component, offer: offered }))
  @retry() + @settle()
}

// Saved bids never change, so all three leaders agree on who is slowest, and only that one decides.
fn Leader.settle(edit self) -> List<Action> {
  ocean = @bid_of(:ocean) else return []
  air = @bid_of(:air) else return []
  ice = @bid_of(:ice) else return []
  offers = Trio { ocean: ocean.offer, air: air.offer, ice: ice.offer }
  if slowest(offers) != @component { return [] }

  orders = @adopt(Frozen.of(@saved.plan.next(offers, @terms.world.intervals)))
  @peers().map(peer => @verdict_to(peer)) + orders
}

// Returns a component's bid for this interval, if it's known.
fn Leader.bid_of(self, component: Component) -> Frozen<Bid>? {
  if component == @component and @saved.stage is :bidding(own) { return own }
  bid = try @memory.bids.get(component)
  if bid.interval == @saved.plan.interval { bid } else { none }
}

fn Leader.adopt(edit self, plan: Frozen<Plan>) -> List<Action> {
  // No plan can be made without this leader's bid.
  require plan.interval == @saved.plan.interval + 1, @saved.stage is :bidding(_)

  @saved = Saved { plan }
  @memory.reports = Map()
  @retry()
}
