// The one course that a run can take: each interval's plan, and what each message about it has to
// say. It follows from the terms and the first crews alone, so faults can't change it. Each node
// claims that if it has only heard what the course allows, it only says what the course allows.
// Only proofs use this module.
import ./climate { Row, Ticks, Timings, World }
import ./components { Component, Trio }
import ./grids { Block }
import ./messages { Action, Bid, Message, Report, Shipment }
import ./offers { Offer }
import ./plans { Plan, Task }
import ./rosters { CrewSize, WorkerId }
import ./routes { are_measured, are_right, imports, is_shipment }
import ./terms { Terms }
import ./transfers { is_justified, moves_pay, offer_after, plan_after }

pub data Course { terms: Terms, sizes: Trio<CrewSize> }

// To a proof, this is none if `Plan.first` doesn't return.
fn Course.first_plan(self) -> Plan? { Plan.first(@terms.world, @sizes) }

// Returns none if the run has no such interval, or couldn't get that far.
pub spec fn Course.plan(self, interval: Size) -> Plan? {
  opaque

  decreases interval
  claim if result is some(plan) {
    plan.interval == interval
      and interval <= @terms.world.intervals
      and plan.covers(@terms.world)
      and plan.now.roster.workers == @sizes.ocean + @sizes.air + @sizes.ice
  }

  if interval > @terms.world.intervals { return none }
  if interval <= 1 {
    return if interval == 1 { @first_plan() } else { none }
  }

  last = try @plan(interval - 1)
  offers = Trio {
    ocean: try @offer(last, :ocean),
    air: try @offer(last, :air),
    ice: try @offer(last, :ice),
  }

  plan_after(last, offers, @terms)
}

// What a component offers after a plan's interval.
pub spec fn Course.offer(self, plan: Plan, component: Component) -> Offer? {
  offer_after(plan, component, measured(@terms.world, plan.interval, component), @terms)
}

// What each row takes in an interval. A time that didn't fit would have stopped the run.
pub spec fn measured(world: World, interval: Size, component: Component) -> List<Ticks> {
  range_list(0, world.rows)
    .map(row => Ticks(world.ticks(interval, component, row).clamp(0, Int.max_value())))
}

pub spec fn Course.has_plan(self, plan: Plan) -> Bool { @plan(plan.interval) == plan }

// Each plan starts from the allocation that the one before it left.
pub proof fn plans_join(course: Course, plan: Plan, next: Plan) {
  require course.has_plan(plan), course.has_plan(next), next.interval == plan.interval + 1
  claim next.before == plan.now
}

pub spec fn all_measured(world: World, interval: Size) -> Timings {
  Trio {
    ocean: measured(world, interval, :ocean),
    air: measured(world, interval, :air),
    ice: measured(world, interval, :ice),
  }
}

// Each change is predicted to pay, by what the rows really took in the interval before it.
pub proof fn plans_pay(course: Course, plan: Plan, next: Plan) {
  require course.has_plan(plan), course.has_plan(next), next.interval == plan.interval + 1
  claim is_justified(next, plan, all_measured(course.terms.world, plan.interval), course.terms)

  if course.offer(plan, :ocean) is some(ocean)
      and course.offer(plan, :air) is some(air)
      and course.offer(plan, :ice) is some(ice) {
    moves_pay(
      next,
      plan,
      all_measured(course.terms.world, plan.interval),
      Trio { ocean, air, ice },
      course.terms,
    )
  }
}

pub proof fn plans_go_on(course: Course, plan: Plan, offers: Trio<Offer>, next: Plan) {
  require course.has_plan(plan), plan_after(plan, offers, course.terms) == next
  require every component: Component { course.offer(plan, component) == offers.at(component) }
  claim course.has_plan(next)
}

pub spec fn Course.has_shipment(self, receiver: WorkerId, shipment: Shipment) -> Bool {
  @plan(shipment.interval) is some(plan)
    and is_shipment(@terms.world, plan, shipment.sender, receiver, shipment.parcels)
}

pub spec fn Course.has_report(self, report: Report) -> Bool {
  world = @terms.world
  @plan(report.interval) is some(plan)
    and report.worker < plan.now.roster.workers
    and report.task == plan.now.task(report.worker)
    and are_measured(world, report.interval, report.task, report.row_ticks)
    and report.imported == imports(world, report.interval, report.task)
    and (report.interval < world.intervals
      or are_right(world, report.interval, report.task, report.final_rows))
}

pub spec fn Course.has_bid(self, bid: Bid) -> Bool {
  @plan(bid.interval) is some(plan) and @offer(plan, bid.component) == bid.offer
}

// Says that these are all of a component's rows, as the undivided climate leaves them.
pub spec fn is_final(world: World, component: Component, field: [Row]) -> Bool {
  are_right(
    world,
    world.intervals,
    Task { component, block: Block { first: 0, end: world.rows } },
    field,
  )
}

pub spec fn Course.allows(self, message: Message) -> Bool {
  match message {
    :to_worker(_, :order(plan)) | :to_leader(_, :verdict(plan)) => @has_plan(plan)
    :to_worker(receiver, :shipment(shipment)) => @has_shipment(receiver, shipment)
    :to_worker(_, :request(_, _)) => true
    :to_leader(_, :report(report)) => @has_report(report)
    :to_leader(_, :bid(bid)) => @has_bid(bid)
  }
}

pub spec fn Course.allows_all(self, actions: [Action]) -> Bool {
  every action in actions {
    if action is :send(message) { @allows(message) }
  }
}
