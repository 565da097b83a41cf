// The rules that a worker follows. In each interval it gets an order, ships its old rows' parcels,
// waits for the parcels of its new rows, computes them, saves them and reports to its leader.
import ./climate { Row, World }
import ./messages { Action, Report, Shipment, ToWorker }
import ./plans { Plan }
import ./rosters { WorkerId }
import ./routes { Work, pack, senders, work }

pub type Worker { id: WorkerId, world: World, saved: Saved, memory: Memory = Memory {} }

// This survives a crash. The rows from before the interval are kept until the next order, since
// other workers may ask for their parcels again until then.
type Saved { plan: Frozen<Plan>? = none, rows: List<Row>, outcome: Outcome? = none }

// A crash loses this.
type Memory {
  inbox: Map<WorkerId, Frozen<Shipment>> = Map(),   // the latest from each sender
  outbox: Map<WorkerId, Frozen<Shipment>> = Map(),  // this interval's, by receiver
  missing: Set<WorkerId> = Set(),                   // the senders that this interval waits for
  in_progress: Outcome? = none,
}

type Outcome { rows: List<Row>, report: Frozen<Report> }

pub fn Worker.new(id: WorkerId, world: World, first_plan: Plan) -> Worker {
  task = first_plan.before.task(id)
  rows = List.filled_by(
    task.block.end - task.block.first,
    at => world.first_row(task.component, task.block.first + at),
  )
  Worker { id, world, saved: Saved { rows } }
}

// This is 0 until the first order.
fn Worker.interval(self) -> Size { @saved.plan?.interval else 0 }

pub fn Worker.receive(edit self, message: ToWorker) -> List<Action> {
  match message {
    :order(plan) if plan.interval > @interval() => @obey(plan)
    :order(plan) if plan.interval == @interval() => @report()
    :shipment(shipment) if shipment.interval >= @interval() => @accept(shipment)
    :request(interval, sender) if interval == @interval() => [@ship_to(sender)]
    // The rest are about an interval that's over, or ask for a shipment that the order will prompt.
    :order(_) | :shipment(_) | :request(_, _) => []
  }
}

// Call this when the time that a `compute` action asked for has passed.
pub fn Worker.finish(edit self) -> List<Action> {
  @saved.outcome = @memory.in_progress.take() else panic("a calculation is in progress")
  @report()
}

// Whether `retry` has anything to do.
pub fn Worker.is_waiting(self) -> Bool { not @memory.missing.is_empty() }

pub fn Worker.retry(self) -> List<Action> {
  @memory.missing.map(sender => Action.send(:to_worker(sender, :request(@interval(), @id))))
}

// Starts again after a crash, from what was saved.
pub fn Worker.restart(edit self) -> List<Action> {
  @memory = Memory {}
  plan = @saved.plan else return []
  @prepare(plan) + @retry() + @report()
}

fn Worker.obey(edit self, plan: Frozen<Plan>) -> List<Action> {
  // A plan is only made once every worker has saved the interval before it.
  require plan.interval == @interval() + 1, @saved.plan is none or @saved.outcome is not none

  if @saved.outcome.take() is some(outcome) { @saved.rows = outcome.rows }
  @saved.plan = plan
  start = @prepare(plan)
  @memory.outbox.map((receiver, _) => @ship_to(receiver)) + start
}

// Works out what to send and what to wait for, and starts to compute if nothing is missing.
fn Worker.prepare(edit self, plan: Frozen<Plan>) -> List<Action> {
  @memory.outbox = Map()
  for receiver, share in pack(@world, plan, @id, @saved.rows) {
    shipment = Frozen.of(Shipment { interval: plan.interval, sender: @id, parcels: share })
    if receiver == @id {
      @memory.inbox[@id] = shipment
    } else {
      @memory.outbox[receiver] = shipment
    }
  }

  if @saved.outcome is not none { return [] }
  @memory.inbox.retain((_, shipment) => shipment.interval == plan.interval)
  var missing = senders(@world, plan, plan.now.task(@id))
  missing.retain(sender => not @memory.inbox.has(sender))
  @memory.missing = missing
  if @is_waiting() { [] } else { [@compute(plan)] }
}

fn Worker.ship_to(self, receiver: WorkerId) -> Action {
  shipment = @memory.outbox.get(receiver) else panic("both ends of a route have the same plan")
  :send(:to_worker(receiver, :shipment(shipment)))
}

fn Worker.accept(edit self, shipment: Frozen<Shipment>) -> List<Action> {
  if shipment.interval > @interval() {
    @memory.inbox[shipment.sender] = shipment  // It has overtaken the order.
    return []
  }

  // A late repeat mustn't replace the same sender's shipment for the next interval.
  if not @memory.missing.swap_remove(shipment.sender) { return [] }
  @memory.inbox[shipment.sender] = shipment
  plan = @saved.plan else panic("an interval has a plan")
  if @is_waiting() { [] } else { [@compute(plan)] }
}

fn Worker.compute(edit self, plan: Frozen<Plan>) -> Action {
  task = plan.now.task(@id)
  Work { rows, row_ticks, imported } = take work(@world, plan, @id, @memory.inbox)
  @memory.inbox = Map()

  var report = Report {
    interval: plan.interval,
    worker: @id,
    task,
    row_ticks,
    imported,
    final_rows: [],
  }

  if plan.interval == @world.intervals { report.final_rows = rows }
  ticks = plan.pause(task.component) + report.row_ticks.sum()
  @memory.in_progress = Outcome { rows, report: Frozen.of(report) }
  :compute(ticks)
}

// Reports the interval, if it's done.
fn Worker.report(self) -> List<Action> {
  outcome = @saved.outcome else return []
  [:send(:to_leader(outcome.report.task.component, :report(outcome.report)))]
}
