// An observer that sees each message as it's sent. It keeps the accounts of time and of exchanged
// water, and checks the rules against what the workers say that they really computed. No node reads
// it.
part totals

import ./climate { Row, Ticks, Timings, World }
import ./components { Component, Trio, downstream, trio, upstream }
import ./courses { Course, all_measured, plans_pay }
import ./messages { Message, Report }
import ./plans { Plan, Task, one_owner }
import ./rosters { WorkerId }
import ./routes { imports }
import ./terms { Terms }
import ./transfers { is_justified }

// Only a bug in the nodes can cause one of these.
pub table Breach  | message: LogLine {
  two_tasks       | "a worker served twice in one interval"
  not_one_owner   | "a row didn't have exactly one owner"
  out_of_step     | "an interval began before the last one had ended"
  cut_short       | "the run ended before its last interval had"
  unpaid_move     | "a worker or a row moved when the predicted saving didn't exceed the cost"
  misquoted       | "a deal's saving or cost didn't match what was measured and what moved"
  too_soon        | "workers were transferred during a cooldown"
  water_changed   | "water was made or lost"
  climate_changed | "redistribution changed a cell or an exchanged total"
}

// One component's part in an interval.
pub data Share {
  computing: Ticks,  // by its slowest worker
  waiting: Ticks,    // from when its last worker finished until every component's had
  exported: Int,     // the water that it sent across the border
}

pub data Entry { plan: Frozen<Plan>, shares: Trio<Share> }

pub type Ledger {
  terms: Terms,
  pub readonly keeps_timings: Bool,
  plan: Frozen<Plan>,
  transferred_at: Ticks? = none,             // when the last transfer's first interval began
  reports: Map<WorkerId, Timed> = Map(),     // for the plan's interval
  earlier: Map<WorkerId, Timed> = Map(),     // for the one before it
  pub readonly entries: List<Entry> = [],    // for the intervals that have ended
  pub readonly timings: List<Timings> = [],  // for the same, if they're kept
}

type Timed { report: Frozen<Report>, at: Ticks }

// Says that an entry has the course's plan, and the undivided climate's exchanged totals.
pub spec fn Entry.follows(self, course: Course) -> Bool {
  course.has_plan(@plan) and every component: Component {
    @shares.at(component).exported == course.terms.world.all_exported(@plan.interval, component)
  }
}

pub spec fn Ledger.follows(self, course: Course) -> Bool {
  @terms == course.terms
    and @has_heard_truly(course)
    and (every at, entry in @entries { entry.plan.interval == at + 1 and entry.follows(course) })
    and @timings.size == (if @keeps_timings { @entries.size } else { 0 })
    and are_timings_of(@terms.world, @timings)
    and @entries.size == @plan.interval - Int(@reports.size < @plan.now.roster.workers)
}

// Says that these are what the undivided climate's rows take, from the first interval on.
pub spec fn are_timings_of(world: World, timings: [Timings]) -> Bool {
  every at, taken in timings { taken == all_measured(world, at + 1) }
}

spec fn Ledger.has_heard_truly(self, course: Course) -> Bool {
  course.has_plan(@plan) and every worker, timed in @reports {
    course.has_report(timed.report)
      and timed.report.worker == worker
      and timed.report.interval == @plan.interval
  }
}

pub spec fn are_justified(entries: [Entry], terms: Terms) -> Bool {
  every at in 1..entries.size { entries[at].is_justified(entries[at - 1], terms) }
}

spec fn Entry.is_justified(self, last: Entry, terms: Terms) -> Bool {
  opaque

  is_justified(@plan, last.plan, all_measured(terms.world, last.plan.interval), terms)
}

pub fn Ledger.new(terms: Terms, first_plan: Frozen<Plan>, keeps_timings: Bool) -> Ledger {
  Ledger { terms, keeps_timings, plan: first_plan }
}

// Returns the latest interval that has begun.
pub fn Ledger.interval(self) -> Size { @plan.interval }

pub fn Ledger.observe(edit self, now: Ticks, message: Message) {
  claim every course: Course {
    if (old self).follows(course) and course.allows(message) and succeeds { @follows(course) }
  }

  match message {
    :to_worker(_, :order(plan)) if plan.interval > @interval() => {
      if plan.interval != @entries.size + 1 { fail Breach.out_of_step }
      if plan.transfers_workers() { @note_transfer(now) }
      @plan = plan
      @earlier = replace(edit @reports, Map())
    }
    :to_leader(_, :report(report)) if report.interval >= @interval() => @record(now, report)
    else => {}
  }
}

// This goes by the run's clock, and not by the leaders' count.
fn Ledger.note_transfer(edit self, now: Ticks) {
  if @transferred_at is some(last) and now - last < @terms.cooldown { fail Breach.too_soon }
  @transferred_at = now
}

fn Ledger.record(edit self, now: Ticks, report: Frozen<Report>) {
  claim every course: Course {
    if (old self).follows(course)
        and course.has_report(report)
        and report.interval >= old @plan.interval
        and succeeds {
      @follows(course)
    }
  }

  if report.interval > @interval() { fail Breach.out_of_step }
  if @reports.get(report.worker) is some(first) {
    if first.report.task != report.task { fail Breach.two_tasks }
    return
  }

  @reports[report.worker] = Timed { report, at: now }
  proof one_report_each(@reports, @plan.now.roster.workers)
  if @reports.size < @plan.now.roster.workers { return }
  for component in Component.all { @check_owners(component) }
  if @interval() > 1 { @check_moves() }
  entry = Entry { plan: @plan, shares: trio(component => @share(component, now)) }
  prove every course: Course {
    if (old self).follows(course)
        and course.has_report(report)
        and report.interval == @plan.interval {
      entry.follows(course)
    }
  }

  if @keeps_timings { @timings.push(trio(component => @row_ticks(component))) }
  @entries.push(entry)
}

// Returns what each of a component's rows took, as its owner reported it.
fn Ledger.row_ticks(self, component: Component) -> List<Ticks> {
  claim every course: Course {
    if @has_heard_truly(course) and @terms == course.terms {
      result == all_measured(@terms.world, @plan.interval).at(component)
    }
  }

  var row_ticks = List<Ticks>()
  for row in 0..@terms.world.rows {
    invariant row_ticks.size == row
    invariant every course: Course {
      if @has_heard_truly(course) and @terms == course.terms {
        every done, ticks in row_ticks {
          ticks == @terms.world.ticks(@plan.interval, component, done)
        }
      }
    }

    owner = @plan.now.owner(component, row)
    timed = @reports.get(owner) else panic("every worker has reported")
    proof one_owner(@plan.now, component, row, owner)
    row_ticks.push(timed.report.row_ticks[row - timed.report.task.block.first])
  }

  row_ticks
}

fn Ledger.reports_of(self, component: Component) -> List<Timed> {
  @reports.values().filter(timed => timed.report.task.component == component)
}

fn Ledger.check_owners(self, component: Component) {
  var owners = List.filled(@terms.world.rows, 0)
  for timed in @reports_of(component) {
    block = timed.report.task.block
    for row in block.first..block.end { owners[row] += 1 }
  }

  if owners.any(count => count != 1) { fail Breach.not_one_owner }
}

fn Ledger.earlier_task(self, worker: WorkerId) -> Task {
  @earlier.get(worker)?.report.task else panic("an interval ends when every worker has reported")
}

// Works out the saving and the cost again, from the reports and without the leaders' code.
fn Ledger.check_moves(self) {
  has_moved = @reports.any((worker, timed) => timed.report.task != @earlier_task(worker))
  if not has_moved and @plan.deal is none { return }

  saving = @gain() * (@terms.world.intervals - @entries.size)
  cost = @price_of_moves()
  if saving <= cost { fail Breach.unpaid_move }
  deal = @plan.deal else fail Breach.misquoted

  // A forecast may lower a transfer's saving, so long as it still pays.
  may_be_lower = @terms.forecast is not none and @plan.transfers_workers()
  least = if may_be_lower { cost + 1 } else { saving }
  if not (least <= deal.saving <= saving) or deal.cost != cost { fail Breach.misquoted }
}

// Returns how much shorter the earlier interval would have been with this one's tasks.
fn Ledger.gain(self) -> Int {
  var measured = trio(_ => List.filled(@terms.world.rows, 0)), before = 0, after = 0
  for _, timed in @earlier {
    task = timed.report.task
    for at, ticks in timed.report.row_ticks {
      measured.at(task.component)[task.block.first + at] = ticks
    }

    before = max(before, timed.report.row_ticks.sum())
  }

  for _, timed in @reports {
    task = timed.report.task
    after = max(after, measured.at(task.component)[task.block.first..task.block.end].sum())
  }

  before - after
}

fn Ledger.price_of_moves(self) -> Int {
  var price = 0
  for worker, timed in @reports {
    (was, task) = (@earlier_task(worker), timed.report.task)
    is_lent = task.component != was.component
    if is_lent { price += @terms.prices.worker }
    for row in task.block.first..task.block.end {
      if is_lent or not was.block.has(row) { price += @terms.prices.row }
    }
  }

  price
}

fn Ledger.share(self, component: Component, end: Ticks) -> Share {
  claim every course: Course {
    if @has_heard_truly(course) and @reports.size >= @plan.now.roster.workers {
      result.exported == course.terms.world.all_exported(@plan.interval, component)
    }
  }

  var computing = 0, finished = 0
  for timed in @reports_of(component) {
    computing = max(computing, timed.report.row_ticks.sum())
    finished = max(finished, timed.at)
  }

  exported = @reports_of(downstream(component)).sum(timed => timed.report.imported)
  prove exported
    == @reports.entry_list().sum(entry => entry.value.imported_by(downstream(component)))
  prove every course: Course {
    if @has_heard_truly(course) and @reports.size >= @plan.now.roster.workers {
      exported == course.terms.world.all_exported(@plan.interval, component)
    }
  } by {
    imports_add_up(course.terms.world, @plan, @reports, downstream(component))
  }

  Share { computing, waiting: end - finished, exported }
}

// Call this when the run is over.
pub fn Ledger.check_complete(self) {
  if @entries.size != @terms.world.intervals { fail Breach.cut_short }
}

// Returns the total of the final fields, which has to be what the world began with.
pub fn check_water(world: World, fields: Trio<List<Row>>) -> Int {
  var first = 0, last = 0
  for component in Component.all {
    for index in 0..world.rows { first += world.first_row(component, index).cells.sum() }
    last += fields.at(component).sum(row => row.cells.sum())
  }

  if last != first { fail Breach.water_changed }
  last
}
