import ./deals { Prices, offer }
import ./grids { Block }
import ./plans { Task }

const world = World { rows: 2, columns: 1, intervals: 2 }

fn new_ledger() -> Ledger {
  Ledger(world, Frozen.of(Plan.first(world, Trio { ocean: 2, air: 1, ice: 1 })))
}

// Each row took 5 ticks, and the worker imported 100 more than its number.
fn Ledger.hear(
  edit self,
  now: Ticks,
  worker: WorkerId,
  component: Component,
  first: Size,
  end: Size,
) {
  report = Report {
    interval: 1,
    worker,
    task: Task { component, block: Block { first, end } },
    row_ticks: List.filled(end - first, 5),
    imported: 100 + worker,
    final_rows: [],
  }

  @observe(now, :to_leader(component, :report(Frozen.of(report))))
}

test "a component waits from its last worker's first report until the interval ends" {
  var ledger = new_ledger()
  ledger.hear(10, 0, :ocean, 0, 1)
  ledger.hear(12, 1, :ocean, 1, 2)
  ledger.hear(20, 2, :air, 0, 2)
  ledger.hear(25, 0, :ocean, 0, 1)
  ledger.hear(50, 3, :ice, 0, 2)
  ledger.hear(60, 3, :ice, 0, 2)
  expect ledger.entries.map(entry => entry.shares) == [
    Trio {
      ocean: Share { computing: 5, waiting: 38, exported: 102 },
      air: Share { computing: 10, waiting: 30, exported: 103 },
      ice: Share { computing: 10, waiting: 0, exported: 201 },
    },
  ]
}

test "a worker that serves two components is caught" {
  var ledger = new_ledger()
  ledger.hear(1, 1, :ocean, 1, 2)
  expect ledger.hear(2, 1, :ice, 1, 2) fails :two_tasks
}

test "a row with two owners or none is caught" {
  var ledger = new_ledger()
  ledger.hear(1, 0, :ocean, 0, each(0, 2))
  ledger.hear(1, 1, :ocean, 1, 2)
  ledger.hear(1, 2, :air, 0, 2)
  expect ledger.hear(1, 3, :ice, 0, 2) fails :not_one_owner
}

test "a leader that doesn't wait for the others is caught" {
  var ledger = new_ledger()
  free = Prices { worker: 0, row: 0 }
  offers = trio(component => offer(ledger.plan.now.grids.at(component), [1, 1], 4, :fixed, free))
  early = Frozen.of(ledger.plan.next(offers, 2))
  expect ledger.observe(1, :to_worker(0, :order(early))) fails :out_of_step
}

test "one unit of water too many is caught" {
  var fields = trio(component => List.filled_by(2, index => world.first_row(component, index)))
  expect check_water(world, fields) == 900 + 937 + 40 + 45
  fields.ice[1].cells[0] += 1
  expect check_water(world, fields) fails :water_changed
}
