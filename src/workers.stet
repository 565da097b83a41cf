// The rules that a worker follows. In each interval it gets an order, ships its old rows' parcels,
// waits for the parcels of its new rows, computes them, saves them and reports to its leader.
import ./climate { Row, World }
import ./courses { Course, plans_join }
import ./messages { Action, Report, Shipment, ToWorker }
import ./plans { Plan }
import ./rosters { WorkerId }
import ./routes { Work, are_right, has_sources, pack, senders, work }

pub type Worker { id: WorkerId, world: World, saved: Saved, memory: Memory = Memory {} }

// This survives a crash. The rows from before the interval are kept until the next order, since
// other workers may ask for their parcels again until then.
type Saved { plan: Frozen<Plan>? = none, rows: List<Row>, outcome: Outcome? = none }

// A crash loses this.
type Memory {
  inbox: Map<WorkerId, Frozen<Shipment>> = Map(),   // the latest from each sender
  outbox: Map<WorkerId, Frozen<Shipment>> = Map(),  // this interval's, by receiver
  missing: Set<WorkerId> = Set(),                   // the senders that this interval waits for
  in_progress: Outcome? = none,
}

type Outcome { rows: List<Row>, report: Frozen<Report> }

// Says that all the worker knows is what the course allows.
pub spec fn Worker.follows(self, course: Course, id: WorkerId) -> Bool {
  @id == id
    and @world == course.terms.world
    and id < course.sizes.ocean + course.sizes.air + course.sizes.ice
    and @saved.follows(course, id)
    and (every sender, shipment in @memory.inbox {
      shipment.sender == sender and course.has_shipment(id, shipment)
    })
    and (every receiver, shipment in @memory.outbox { course.has_shipment(receiver, shipment) })
    // It only waits or computes during an interval that it hasn't saved, and never does both.
    and if @saved.plan is some(plan) and @saved.outcome is none {
      if @memory.in_progress is some(outcome) {
        outcome.follows(course, id, plan) and not @is_waiting()
      } else if @is_waiting() {
        has_sources(
          @world,
          plan,
          plan.now.task(id),
          sender => @memory.inbox.has(sender) or @memory.missing.has(sender),
        )
      } else {
        true
      }
    } else {
      @is_idle()
    }
}

spec fn Worker.is_idle(self) -> Bool { @memory.in_progress is none and not @is_waiting() }

spec fn Saved.follows(self, course: Course, id: WorkerId) -> Bool {
  world = course.terms.world
  plan = @plan else return @outcome is none
    and course.plan(1) is some(first)
    and are_right(world, 0, first.before.task(id), @rows)
  course.has_plan(plan)
    and are_right(world, plan.interval - 1, plan.before.task(id), @rows)
    and if @outcome is some(outcome) { outcome.follows(course, id, plan) } else { true }
}

spec fn Outcome.follows(self, course: Course, id: WorkerId, plan: Plan) -> Bool {
  course.has_plan(plan)
    and id < plan.now.roster.workers
    and course.has_report(@report)
    and are_right(course.terms.world, plan.interval, plan.now.task(id), @rows)
}

pub fn Worker.new(id: WorkerId, world: World, first_plan: Plan) -> Worker {
  claim every course: Course {
    if course.terms.world == world and course.plan(1) == first_plan { result.follows(course, id) }
  }

  task = first_plan.before.task(id)
  rows = List.filled_by(
    task.block.end - task.block.first,
    at => world.first_row(task.component, task.block.first + at),
  )
  Worker { id, world, saved: Saved { rows } }
}

// This is 0 until the first order.
fn Worker.interval(self) -> Size { @saved.plan?.interval else 0 }

pub fn Worker.receive(edit self, message: ToWorker) -> List<Action> {
  claim every course: Course {
    if (old self).follows(course, old @id) and course.allows(:to_worker(old @id, message)) {
      @follows(course, old @id) and course.allows_all(result)
    }
  }

  match message {
    :order(plan) if plan.interval > @interval() => @obey(plan)
    :order(plan) if plan.interval == @interval() => @report()
    :shipment(shipment) if shipment.interval >= @interval() => @accept(shipment)
    :request(interval, sender) if interval == @interval() => [@ship_to(sender)]
    // The rest are about an interval that's over, or ask for a shipment that the order will prompt.
    :order(_) | :shipment(_) | :request(_, _) => []
  }
}

// Call this when the time that a `compute` action asked for has passed.
pub fn Worker.finish(edit self) -> List<Action> {
  claim every course: Course {
    if (old self).follows(course, old @id) {
      @follows(course, old @id) and course.allows_all(result)
    }
  }

  @saved.outcome = @memory.in_progress.take() else panic("a calculation is in progress")
  @report()
}

// Whether `retry` has anything to do.
pub fn Worker.is_waiting(self) -> Bool { not @memory.missing.is_empty() }

pub fn Worker.retry(self) -> List<Action> {
  claim every course: Course { course.allows_all(result) }

  @memory.missing.map(sender => Action.send(:to_worker(sender, :request(@interval(), @id))))
}

// Starts again after a crash, from what was saved.
pub fn Worker.restart(edit self) -> List<Action> {
  claim every course: Course {
    if (old self).follows(course, old @id) {
      @follows(course, old @id) and course.allows_all(result)
    }
  }

  @memory = Memory {}
  plan = @saved.plan else return []
  @prepare(plan) + @retry() + @report()
}

fn Worker.obey(edit self, plan: Frozen<Plan>) -> List<Action> {
  // A plan is only made once every worker has saved the interval before it.
  require plan.interval == @interval() + 1, @saved.plan is none or @saved.outcome is not none
  claim every course: Course {
    if (old self).follows(course, old @id) and course.has_plan(plan) {
      @follows(course, old @id) and course.allows_all(result)
    }
  }

  if @saved.outcome.take() is some(outcome) { @saved.rows = outcome.rows }
  @saved.plan = plan
  prove every course: Course {
    if (old self).follows(course, old @id) and course.has_plan(plan) {
      @follows(course, @id) and @is_idle()
    }
  } by {
    if old @saved.plan is some(last) { plans_join(course, last, plan) }
  }

  start = @prepare(plan)
  @memory.outbox.map((receiver, _) => @ship_to(receiver)) + start
}

// Works out what to send and what to wait for, and starts to compute if nothing is missing.
fn Worker.prepare(edit self, plan: Frozen<Plan>) -> List<Action> {
  claim every course: Course {
    if (old self).follows(course, old @id) and (old self).is_idle() and old @saved.plan == plan {
      @follows(course, old @id) and course.allows_all(result)
    }
  }

  @memory.outbox = Map()
  for receiver, share in pack(@world, plan, @id, @saved.rows) {
    invariant every course: Course {
      if (old self).follows(course, old @id) and (old self).is_idle() and old @saved.plan == plan {
        @follows(course, @id)
      }
    }

    shipment = Frozen.of(Shipment { interval: plan.interval, sender: @id, parcels: share })
    if receiver == @id {
      @memory.inbox[@id] = shipment
    } else {
      @memory.outbox[receiver] = shipment
    }
  }

  if @saved.outcome is not none { return [] }
  @memory.inbox.retain((_, shipment) => shipment.interval == plan.interval)
  @memory.missing = @unheard(plan)
  prove every course: Course {
    if (old self).follows(course, old @id) and (old self).is_idle() and old @saved.plan == plan {
      has_sources(
        @world,
        plan,
        plan.now.task(@id),
        sender => @memory.inbox.has(sender) or @memory.missing.has(sender),
      ) and @follows(course, @id)
    }
  }

  prove every course: Course {
    if (old self).follows(course, old @id)
        and (old self).is_idle()
        and old @saved.plan == plan
        and not @is_waiting() {
      has_sources(@world, plan, plan.now.task(@id), sender => @memory.inbox.has(sender))
        and @is_idle()
    }
  }

  // allow(slow-guard): `compute` goes through the inbox anyway.
  if @is_waiting() { [] } else { [@compute(plan)] }
}

// Returns the senders whose shipments aren't in the inbox.
fn Worker.unheard(self, plan: Plan) -> Set<WorkerId> {
  claim if plan.covers(@world) and @id < plan.now.roster.workers {
    has_sources(
      @world,
      plan,
      plan.now.task(@id),
      sender => @memory.inbox.has(sender) or result.has(sender),
    )
  }

  var missing = senders(@world, plan, plan.now.task(@id))
  spec needed = missing
  missing.retain(sender => not @memory.inbox.has(sender))
  prove every sender: WorkerId {
    if needed.has(sender) { @memory.inbox.has(sender) or missing.has(sender) }
  }

  missing
}

fn Worker.ship_to(self, receiver: WorkerId) -> Action {
  shipment = @memory.outbox.get(receiver) else panic("both ends of a route have the same plan")
  :send(:to_worker(receiver, :shipment(shipment)))
}

fn Worker.accept(edit self, shipment: Frozen<Shipment>) -> List<Action> {
  claim every course: Course {
    if (old self).follows(course, old @id) and course.has_shipment(old @id, shipment) {
      @follows(course, old @id) and course.allows_all(result)
    }
  }

  if shipment.interval > @interval() {
    @memory.inbox[shipment.sender] = shipment  // It has overtaken the order.
    return []
  }

  // A late repeat mustn't replace the same sender's shipment for the next interval.
  if not @memory.missing.swap_remove(shipment.sender) { return [] }
  @memory.inbox[shipment.sender] = shipment
  plan = @saved.plan else panic("an interval has a plan")

  // allow(slow-guard): `compute` goes through the inbox anyway.
  if @is_waiting() { [] } else { [@compute(plan)] }
}

fn Worker.compute(edit self, plan: Frozen<Plan>) -> Action {
  // Nobody can ship for the next interval until this worker has saved this one.
  require @memory.inbox.all((_, shipment) => shipment.interval == plan.interval)
  claim result is :compute(_)
  claim every course: Course {
    if (old self).follows(course, old @id)
        and (old self).is_idle()
        and old @saved.plan == plan
        and old @saved.outcome is none
        and has_sources(
          @world,
          plan,
          plan.now.task(@id),
          sender => (old @memory.inbox).has(sender),
        ) {
      @follows(course, old @id)
    }
  }

  task = plan.now.task(@id)
  Work { rows, row_ticks, imported } = take work(@world, plan, @id, @memory.inbox)
  @memory.inbox = Map()

  var report = Report {
    interval: plan.interval,
    worker: @id,
    task,
    row_ticks,
    imported,
    final_rows: [],
  }

  if plan.interval == @world.intervals { report.final_rows = rows }
  ticks = plan.pause(task.component) + report.row_ticks.sum()
  @memory.in_progress = Outcome { rows, report: Frozen.of(report) }
  :compute(ticks)
}

// Reports the interval, if it's done.
fn Worker.report(self) -> List<Action> {
  outcome = @saved.outcome else return []
  [:send(:to_leader(outcome.report.task.component, :report(outcome.report)))]
}
