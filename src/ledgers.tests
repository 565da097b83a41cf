import ./forecasts { Forecast }
import ./grids { Block }
import ./plans { Allocation }
import ./samples { free, negotiate, negotiate_with_slow, plain_terms }
import ./terms { Prices }

const world = World { rows: 2, columns: 1, intervals: 2 }

fn ledger_for(terms: Terms) -> Ledger {
  first = Plan.first(terms.world, Trio { ocean: 2, air: 1, ice: 1 })
  Ledger(terms, Frozen.of(first), keeps_timings: false)
}

fn new_ledger(prices: Prices = free) -> Ledger { ledger_for(plain_terms(world, :lend, prices)) }

// Each row took 5 ticks, and the worker imported 100 more than its number.
fn Ledger.hear(
  edit self,
  now: Ticks,
  worker: WorkerId,
  component: Component,
  first: Size,
  end: Size,
) {
  report = Report {
    interval: 1,
    worker,
    task: Task { component, block: Block { first, end } },
    row_ticks: List.filled(end - first, 5),
    imported: 100 + worker,
    final_rows: [],
  }

  @observe(now, :to_leader(component, :report(Frozen.of(report))))
}

test "a component waits from its last worker's first report until the interval ends" {
  var ledger = new_ledger()
  ledger.hear(10, 0, :ocean, 0, 1)
  ledger.hear(12, 1, :ocean, 1, 2)
  ledger.hear(20, 2, :air, 0, 2)
  ledger.hear(25, 0, :ocean, 0, 1)
  ledger.hear(50, 3, :ice, 0, 2)
  ledger.hear(60, 3, :ice, 0, 2)
  expect ledger.entries.map(entry => entry.shares) == [
    Trio {
      ocean: Share { computing: 5, waiting: 38, exported: 102 },
      air: Share { computing: 10, waiting: 30, exported: 103 },
      ice: Share { computing: 10, waiting: 0, exported: 201 },
    },
  ]
}

test "a worker that serves two components is caught" {
  var ledger = new_ledger()
  ledger.hear(1, 1, :ocean, 1, 2)
  expect ledger.hear(2, 1, :ice, 1, 2) fails :two_tasks
}

test "a row with two owners or none is caught" {
  var ledger = new_ledger()
  ledger.hear(1, 0, :ocean, 0, each(0, 2))
  ledger.hear(1, 1, :ocean, 1, 2)
  ledger.hear(1, 2, :air, 0, 2)
  expect ledger.hear(1, 3, :ice, 0, 2) fails :not_one_owner
}

test "a row with no owner is caught in the air and the ice too" {
  (air_end, ice_end) = each((1, 2), (2, 1))
  var ledger = new_ledger()
  ledger.hear(1, 0, :ocean, 0, 1)
  ledger.hear(1, 1, :ocean, 1, 2)
  ledger.hear(1, 2, :air, 0, air_end)
  expect ledger.hear(1, 3, :ice, 0, ice_end) fails :not_one_owner
}

test "a leader that doesn't wait for the others is caught" {
  var ledger = new_ledger()
  early = Frozen.of(negotiate(ledger.plan, plain_terms(world, :fixed, free), _ => [1, 1]))
  expect ledger.observe(1, :to_worker(0, :order(early))) fails :out_of_step
}

// Every worker reports its task in this allocation. An ice row took `ice_ticks`, and the others 1.
fn Ledger.hear_all(edit self, interval: Size, allocation: Allocation, ice_ticks: Ticks) {
  for worker in 0..4 {
    task = allocation.task(worker)
    ticks: Ticks = if task.component is :ice { ice_ticks } else { 1 }
    row_ticks = List.filled(task.block.end - task.block.first, ticks)
    report = Report { interval, worker, task, row_ticks, imported: 0, final_rows: [] }
    @observe(1, :to_leader(task.component, :report(Frozen.of(report))))
  }
}

// Announces the second plan, as the leaders would make it if an ice row took 10 ticks. Lending the
// ice a worker would then save 10, and move two rows.
fn Ledger.announce(edit self, prices: Prices) -> Plan {
  plan = negotiate_with_slow(@plan, plain_terms(world, :lend, prices), :ice)
  @observe(1, :to_worker(0, :order(Frozen.of(plan))))
  plan
}

const fair = Prices { worker: 5, row: 2 }

test "a transfer that saves more than it costs is accepted" {
  var ledger = new_ledger(fair)
  ledger.hear_all(1, ledger.plan.now, 10)
  plan = ledger.announce(fair)
  expect plan.deal?.saving == 10 and plan.deal?.cost == 9
  expect ledger.hear_all(2, plan.now, 10) succeeds
}

test "a transfer that only breaks even is caught" {
  (prices, ice_ticks) = each((fair, 9), (Prices { worker: 6, row: 2 }, 10))
  var ledger = new_ledger(prices)
  ledger.hear_all(1, ledger.plan.now, ice_ticks)
  plan = ledger.announce(fair)
  expect ledger.hear_all(2, plan.now, 10) fails :unpaid_move
}

test "a deal that pays, but was bid from the wrong measurements or prices, is caught" {
  (prices, ice_ticks) = each((fair, 11), (Prices { worker: 5, row: 1 }, 10))
  var ledger = new_ledger(prices)
  ledger.hear_all(1, ledger.plan.now, ice_ticks)
  plan = ledger.announce(fair)
  expect ledger.hear_all(2, plan.now, 10) fails :misquoted
}

// The deal predicts a saving of 10, and the measurements one of `ice_ticks`.
fn transfer_with_forecast(prices: Prices, ice_ticks: Ticks) {
  forecast = Frozen.of(Forecast(Map(), world, 4))
  var ledger = ledger_for(Terms { ..plain_terms(world, :lend, prices), forecast })
  ledger.hear_all(1, ledger.plan.now, ice_ticks)
  plan = ledger.announce(prices)
  ledger.hear_all(2, plan.now, 10)
}

test "a forecast may lower a transfer's saving, but not raise it or excuse an unpaid move" {
  expect transfer_with_forecast(fair, 11) succeeds
  expect transfer_with_forecast(free, 9) fails :misquoted
  expect transfer_with_forecast(fair, 9) fails :unpaid_move
}

test "a deal that the workers ignore is caught" {
  var ledger = new_ledger(fair)
  ledger.hear_all(1, ledger.plan.now, 10)
  plan = ledger.announce(fair)
  expect ledger.hear_all(2, plan.before, 10) fails :unpaid_move
}

test "a move that no deal asked for is caught" {
  var ledger = new_ledger(fair)
  ledger.hear_all(1, ledger.plan.now, 10)
  expect ledger.announce(Prices { worker: 99, row: 2 }).deal is none
  lent = Plan.first(world, Trio { ocean: 1, air: 1, ice: 2 }).now
  expect ledger.hear_all(2, lent, 10) fails :unpaid_move
}

test "a move is checked against the interval just before it, however late in the run" {
  longer = World { ..world, intervals: 3 }
  terms = plain_terms(longer, :fixed, fair)
  var ledger = ledger_for(terms)
  for interval in 1..=2 {
    ledger.hear_all(interval, ledger.plan.now, if interval == 1 { 10 } else { 9 })
    next = negotiate(ledger.plan, terms, _ => [1, 1])
    ledger.observe(1, :to_worker(0, :order(Frozen.of(next))))
  }

  lent = Plan.first(longer, Trio { ocean: 1, air: 1, ice: 2 }).now
  expect ledger.hear_all(3, lent, 9) fails :unpaid_move
}

test "a report for an interval that hasn't begun is caught" {
  var ledger = new_ledger()
  expect ledger.hear_all(2, ledger.plan.now, 10) fails :out_of_step
}

test "a run that ends early is caught" {
  var ledger = new_ledger(fair)
  ledger.hear_all(1, ledger.plan.now, 10)
  plan = ledger.announce(fair)
  expect ledger.check_complete() fails :cut_short
  ledger.hear_all(2, plan.now, 10)
  expect ledger.check_complete() succeeds
}

test "one unit of water too many or too few is caught" {
  var fields = trio(component => List.filled_by(2, index => world.first_row(component, index)))
  expect check_water(world, fields) == 900 + 937 + 40 + 45
  if each(true, false) { fields.ice[1].cells[0] += 1 } else { fields.air[0].cells[0] -= 1 }
  expect check_water(world, fields) fails :water_changed
}
