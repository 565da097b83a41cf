import random
import tasks
import ./climate { Positive, Ticks }
import ./ranges { OneTo6 }
import ./samples { negotiate, negotiate_with_slow, plain_terms }
import ./terms { Policy, Prices }

// With these terms, lending a worker to a slow component saves 20 an interval, and costs 100.
fn loan_terms(intervals: Positive) -> Terms {
  plain_terms(World { rows: 4, columns: 1, intervals }, :lend, Prices { worker: 92, row: 2 })
}

fn first_plan(terms: Terms) -> Plan { Plan.first(terms.world, Trio { ocean: 2, air: 1, ice: 1 }) }

test "a lent worker leaves its rows, and takes over some of the borrower's" {
  terms = loan_terms(intervals: 7)
  first = first_plan(terms)
  expect first.now.task(1) == Task { component: :ocean, block: Block { first: 2, end: 4 } }

  next = negotiate_with_slow(first, terms, :ice)
  expect next.now.task(1) == Task { component: :ice, block: Block { first: 2, end: 4 } }
  expect next.before.owner(:ocean, 3) == 1 and next.now.owner(:ocean, 3) == 0
  expect trio(component => next.pause(component)) == Trio { ocean: 4, air: 0, ice: 96 }
}

test "the interval that has just ended doesn't count toward the saving" {
  terms = loan_terms(intervals: 6)
  first = first_plan(terms)
  next = negotiate_with_slow(first, terms, :ice)
  expect next.deal is none and next.now == first.now
}

test "exactly the cooldown is enough, counting regridding and computing that overlap only once" {
  (cooldown, is_enough) = each((0, true), (98, true), (99, false), (1_000_000_000, false))
  terms = Terms { ..loan_terms(intervals: 99), cooldown }
  lent = negotiate_with_slow(first_plan(terms), terms, :ice)
  expect lent.now.sizes() == Trio { ocean: 1, air: 1, ice: 2 }

  // The ice regrids for 96 ticks and computes for 2, and meanwhile the others take 44 at most.
  expect negotiate_with_slow(lent, terms, each(:ocean, :air)).transfers_workers() == is_enough
}

type Cheap = Int where 0 <= it <= 20

// Negotiates a run in which the ice rows' costs are drawn afresh for each interval.
fn erratic_plans(
  rows: Positive,
  sizes: Trio<OneTo6>,
  policy: Policy,
  prices: Prices,
  seed: u32,
) -> List<Plan> {
  erratic = World { rows, columns: 1, intervals: 30 }
  var plan = Plan.first(erratic, trio(component => CrewSize(sizes.at(component))))
  var plans = List<Plan>(), rng = random.new(seed)
  while plan.interval < erratic.intervals {
    plan = negotiate(plan, plain_terms(erratic, policy, prices), component => {
      List.filled_by(rows, _ => Ticks(if component is :ice { rng.between(1, 9) } else { 2 }))
    })

    plans.push(plan)
  }

  plans
}

test "every worker that's transferred is given rows" (
  rows: OneTo6,
  sizes: Trio<OneTo6>,
  worker_price: OneTo6,
  row_price: Cheap,
  seed: u32,
) {
  prices = Prices { worker: worker_price - 1, row: row_price }
  for plan in erratic_plans(rows + 3, sizes, :lend, prices, seed) {
    for worker in 0..plan.now.roster.workers {
      task = plan.now.task(worker)
      if task.component != plan.before.task(worker).component {
        expect task.block.first < task.block.end
      }
    }
  }
}

test "lending is just reshaping if no transfer could pay" (
  rows: OneTo6,
  sizes: Trio<OneTo6>,
  row_price: Cheap,
  seed: u32,
) {
  prices = Prices { worker: 1_000_000, row: row_price }
  expect erratic_plans(rows + 3, sizes, :lend, prices, seed)
    == erratic_plans(rows + 3, sizes, :reshape, prices, seed)
}

type Share = Int where 0 <= it <= 247

// 5,000 workers with 10,000 rows have 1 GB. This has a twentieth of each, and memory that grew with
// the square of that would get a four-hundredth.
test "a crowd negotiates in its share of 1 GB, whatever the crews and prices" (
  shares: [Share; 2],
  rows: Share,
  prices: Prices,
  growth: Cheap,
) {
  (low, high) = (min(shares[0], shares[1]), max(shares[0], shares[1]))
  sizes: Trio<CrewSize> = Trio { ocean: low + 1, air: high - low + 1, ice: 248 - high }
  crowded = World { rows: 500 - 2 * rows, columns: 12, intervals: 40 }
  last = tasks.isolated(limits: tasks.Limits { memory: 1_000_000_000 / 400 }, () => {
    var plan = Plan.first(crowded, sizes)
    for _ in 0..2 {
      plan = negotiate(plan, plain_terms(crowded, :lend, prices), component => {
        // The ice thickens from the poles.
        List.filled_by(crowded.rows, row => {
          cold = max(crowded.rows / 4 - min(row, crowded.rows - 1 - row), 0)
          Ticks(if component is :ice { 24 + cold * growth * plan.interval / 10 } else { 48 })
        })
      })
    }

    plan.interval
  })

  expect last == 3
}
