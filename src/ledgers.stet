// An observer that sees each message as it's sent. It keeps the accounts of time and of exchanged
// water, and checks the rules against what the workers say that they really computed. No node reads
// it.
import ./climate { Row, Ticks, World }
import ./components { Component, Trio, downstream, trio }
import ./messages { Message, Report }
import ./plans { Plan }
import ./rosters { WorkerId }

// Only a bug in the nodes can cause one of these.
pub table Breach  | message: LogLine {
  two_tasks       | "a worker served twice in one interval"
  not_one_owner   | "a row didn't have exactly one owner"
  out_of_step     | "an interval began before the last one had ended"
  water_changed   | "water was made or lost"
  climate_changed | "redistribution changed a cell or an exchanged total"
}

// One component's part in an interval.
pub data Share {
  computing: Ticks,  // by its slowest worker
  waiting: Ticks,    // from when its last worker finished until every component's had
  exported: Int,     // the water that it sent across the border
}

pub data Entry { plan: Frozen<Plan>, shares: Trio<Share> }

pub type Ledger {
  world: World,
  plan: Frozen<Plan>,
  reports: Map<WorkerId, Timed> = Map(),   // for the plan's interval
  pub readonly entries: List<Entry> = [],  // for the intervals that have ended
}

type Timed { report: Frozen<Report>, at: Ticks }

pub fn Ledger.new(world: World, first_plan: Frozen<Plan>) -> Ledger {
  Ledger { world, plan: first_plan }
}

// Returns the latest interval that has begun.
pub fn Ledger.interval(self) -> Size { @plan.interval }

pub fn Ledger.observe(edit self, now: Ticks, message: Message) {
  match message {
    :to_worker(_, :order(plan)) if plan.interval > @interval() => {
      if plan.interval != @entries.size + 1 { fail Breach.out_of_step }
      @plan = plan
      @reports = Map()
    }
    :to_leader(_, :report(report)) if report.interval >= @interval() => @record(now, report)
    else => {}
  }
}

fn Ledger.record(edit self, now: Ticks, report: Frozen<Report>) {
  if report.interval > @interval() { fail Breach.out_of_step }
  if @reports.get(report.worker) is some(first) {
    if first.report.task != report.task { fail Breach.two_tasks }
    return
  }

  @reports[report.worker] = Timed { report, at: now }
  if @reports.size < @plan.now.roster.workers { return }
  for component in Component.all { @check_owners(component) }
  @entries.push(Entry { plan: @plan, shares: trio(component => @share(component, now)) })
}

fn Ledger.reports_of(self, component: Component) -> List<Timed> {
  @reports.values().filter(timed => timed.report.task.component == component)
}

fn Ledger.check_owners(self, component: Component) {
  var owners = List.filled(@world.rows, 0)
  for timed in @reports_of(component) {
    block = timed.report.task.block
    for row in block.first..block.end { owners[row] += 1 }
  }

  if owners.any(count => count != 1) { fail Breach.not_one_owner }
}

fn Ledger.share(self, component: Component, end: Ticks) -> Share {
  var computing = 0, finished = 0
  for timed in @reports_of(component) {
    computing = max(computing, timed.report.row_ticks.sum())
    finished = max(finished, timed.at)
  }

  exported = @reports_of(downstream(component)).sum(timed => timed.report.imported)
  Share { computing, waiting: end - finished, exported }
}

// Returns the total of the final fields, which has to be what the world began with.
pub fn check_water(world: World, fields: Trio<List<Row>>) -> Int {
  var first = 0, last = 0
  for component in Component.all {
    for index in 0..world.rows { first += world.first_row(component, index).cells.sum() }
    last += fields.at(component).sum(row => row.cells.sum())
  }

  if last != first { fail Breach.water_changed }
  last
}
