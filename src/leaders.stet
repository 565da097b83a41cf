// The rules that a component's leader follows. In each interval it gives its workers the plan,
// collects what they measured, and bids to the other two leaders. The leader of the slowest
// component settles the three bids, and its verdict is the next plan.
import ./climate { Row, Ticks }
import ./components { Component, Trio }
import ./courses { Course, is_final, measured, plans_go_on }
import ./grids { Block }
import ./messages { Action, Bid, Report, ToLeader }
import ./offers { offer, slowest }
import ./plans { Plan, Task }
import ./rosters { WorkerId, one_post }
import ./routes { are_measured, are_right }
import ./terms { Terms }

pub type Leader { component: Component, terms: Terms, saved: Saved, memory: Memory = Memory {} }

// This survives a crash. The bid has to, because once it's out, the workers whose reports it was
// made from may be lent, and would never report that interval again.
type Saved { plan: Frozen<Plan>, stage: Stage = :collecting }
type Stage = collecting | bidding(Frozen<Bid>) | finished(field: List<Row>)

// A crash loses this.
type Memory {
  reports: Map<WorkerId, Frozen<Report>> = Map(),
  bids: Map<Component, Frozen<Bid>> = Map(),  // the latest from each of the others
}

// Says that all the leader knows is what the course allows.
pub spec fn Leader.follows(self, course: Course, component: Component) -> Bool {
  @component == component
    and @terms == course.terms
    and course.has_plan(@saved.plan)
    and match @saved.stage {
      :collecting => true
      :bidding(bid) =>
        course.has_bid(bid) and bid.component == component and bid.interval == @saved.plan.interval
      :finished(field) => is_final(@terms.world, component, field)
    }
    and (every worker, report in @memory.reports {
      course.has_report(report)
        and report.worker == worker
        and report.interval == @saved.plan.interval
    })
    and every peer, bid in @memory.bids { course.has_bid(bid) and bid.component == peer }
}

pub fn Leader.new(component: Component, terms: Terms, first_plan: Frozen<Plan>) -> Leader {
  claim every course: Course {
    if course.terms == terms and course.has_plan(first_plan) { result.follows(course, component) }
  }

  Leader { component, terms, saved: Saved { plan: first_plan } }
}

pub fn Leader.receive(edit self, message: ToLeader) -> List<Action> {
  claim every course: Course {
    if (old self).follows(course, old @component)
        and course.allows(:to_leader(old @component, message)) {
      @follows(course, old @component) and course.allows_all(result)
    }
  }

  interval = @saved.plan.interval
  match message {
    :report(report) if report.interval == interval and @saved.stage is :collecting =>
      @collect(report)
    // It has missed the verdict.
    :bid(bid) if bid.interval < interval => [@verdict_to(bid.component)]
    :bid(bid) => {
      @memory.bids[bid.component] = bid
      @settle()
    }
    :verdict(plan) if plan.interval > interval => @adopt(plan)
    :report(_) | :verdict(_) => []
  }
}

// Whether `retry` has anything to do.
pub fn Leader.is_waiting(self) -> Bool { @saved.stage is not :finished(_) }

// Sends whatever hasn't been answered yet.
pub fn Leader.retry(self) -> List<Action> {
  claim every course: Course {
    if @follows(course, @component) { course.allows_all(result) }
  }

  match @saved.stage {
    :collecting => @crew()
      .filter(worker => not @memory.reports.has(worker))
      .map(worker => Action.send(:to_worker(worker, :order(@saved.plan))))
    :bidding(bid) => @peers().map(peer => Action.send(:to_leader(peer, :bid(bid))))
    :finished(_) => []
  }
}

// Starts, or starts again after a crash, from what was saved.
pub fn Leader.restart(edit self) -> List<Action> {
  claim every course: Course {
    if (old self).follows(course, old @component) {
      @follows(course, old @component) and course.allows_all(result)
    }
  }

  @memory = Memory {}
  @retry()
}

// Returns the component's rows once the run is over.
pub fn Leader.field(self) -> List<Row>? {
  claim every course: Course {
    if @follows(course, @component) and result is some(field) {
      is_final(course.terms.world, @component, field)
    }
  }

  if @saved.stage is :finished(field) { field } else { none }
}

fn Leader.crew(self) -> [WorkerId] { @saved.plan.now.roster.crews.at(@component) }
fn Leader.peers(self) -> List<Component> { Component.all.filter(peer => peer != @component) }

fn Leader.verdict_to(self, peer: Component) -> Action {
  :send(:to_leader(peer, :verdict(@saved.plan)))
}

fn Leader.collect(edit self, report: Frozen<Report>) -> List<Action> {
  claim every course: Course {
    if (old self).follows(course, old @component)
        and course.has_report(report)
        and report.interval == old @saved.plan.interval {
      @follows(course, old @component) and course.allows_all(result)
    }
  }

  @memory.reports[report.worker] = report
  if @memory.reports.size < @crew().size { return [] }

  plan = @saved.plan
  (row_ticks, field) = @combine_reports()
  if plan.interval == @terms.world.intervals {
    @saved.stage = :finished(field)
    return []
  }

  grid = plan.now.grids.at(@component)
  offered = offer(grid, row_ticks, plan.now.roster.workers, @terms.policy, @terms.prices)
  @saved.stage =
    :bidding(Frozen.of(Bid { interval: plan.interval, component: @component, offer: offered }))
  @retry() + @settle()
}

// Returns what each of the component's rows took, in order, and the rows if the run is over.
fn Leader.combine_reports(self) -> (List<Ticks>, List<Row>) {
  spec world = @terms.world
  spec interval = @saved.plan.interval
  claim every course: Course {
    if @follows(course, @component) {
      result.0 == measured(world, interval, @component)
        and (interval < world.intervals or is_final(world, @component, result.1))
    }
  }

  var row_ticks = List<Ticks>(), field = List<Row>()
  for seat, worker in @crew() {
    spec cuts = @saved.plan.now.grids.at(@component).cuts
    spec done = Task { component: @component, block: Block { first: 0, end: cuts[seat] } }

    invariant every course: Course {
      if @follows(course, @component) {
        are_measured(world, interval, done, row_ticks)
          and (interval < world.intervals or are_right(world, interval, done, field))
      }
    }

    report = @memory.reports.get(worker) else panic("only the crew reports")
    proof one_post(@saved.plan.now.roster, worker, @component, seat)
    prove @saved.plan.now.task(worker)
      == Task { component: @component, block: Block { first: cuts[seat], end: cuts[seat + 1] } }
    row_ticks.extend(report.row_ticks)
    field.extend(report.final_rows)
  }

  (row_ticks, field)
}

// Saved bids never change, so all three leaders agree on who is slowest, and only that one decides.
fn Leader.settle(edit self) -> List<Action> {
  claim every course: Course {
    if (old self).follows(course, old @component) {
      @follows(course, old @component) and course.allows_all(result)
    }
  }

  ocean = @bid_of(:ocean) else return []
  air = @bid_of(:air) else return []
  ice = @bid_of(:ice) else return []
  offers = Trio { ocean: ocean.offer, air: air.offer, ice: ice.offer }
  if slowest(offers) != @component { return [] }

  next = @saved.plan.next(offers, @terms)
  prove every course: Course {
    if @follows(course, @component) { course.has_plan(next) }
  } by {
    plans_go_on(course, @saved.plan, offers, next)
  }

  orders = @adopt(Frozen.of(next))
  @peers().map(peer => @verdict_to(peer)) + orders
}

// Returns a component's bid for this interval, if it's known.
fn Leader.bid_of(self, component: Component) -> Frozen<Bid>? {
  if component == @component and @saved.stage is :bidding(own) { return own }
  bid = try @memory.bids.get(component)
  if bid.interval == @saved.plan.interval { bid } else { none }
}

fn Leader.adopt(edit self, plan: Frozen<Plan>) -> List<Action> {
  // No plan can be made without this leader's bid.
  require plan.interval == @saved.plan.interval + 1, @saved.stage is :bidding(_)
  claim every course: Course {
    if (old self).follows(course, old @component) and course.has_plan(plan) {
      @follows(course, old @component) and course.allows_all(result)
    }
  }

  @saved = Saved { plan }
  @memory.reports = Map()
  @retry()
}
