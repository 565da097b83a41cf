import random
import tasks
import ./climate { Ticks }
import ./deals { offer }
import ./terms { Policy, Prices }

const world = World { rows: 4, columns: 1, intervals: 7 }

fn offers_with_slow_ice(plan: Plan) -> Trio<Offer> {
  trio(component => {
    ticks: Ticks = if component is :ice { 10 } else { 1 }
    prices = Prices { worker: 92, row: 2 }
    offer(plan.now.grids.at(component), List.filled(4, ticks), 4, :lend, prices)
  })
}

test "a lent worker leaves its rows, and takes over some of the borrower's" {
  first = Plan.first(world, Trio { ocean: 2, air: 1, ice: 1 })
  expect first.now.task(1) == Task { component: :ocean, block: Block { first: 2, end: 4 } }

  next = first.next(offers_with_slow_ice(first), 7)
  expect next.now.task(1) == Task { component: :ice, block: Block { first: 2, end: 4 } }
  expect next.before.owner(:ocean, 3) == 1 and next.now.owner(:ocean, 3) == 0
  expect trio(component => next.pause(component)) == Trio { ocean: 4, air: 0, ice: 96 }
}

test "the interval that has just ended doesn't count toward the saving" {
  first = Plan.first(world, Trio { ocean: 2, air: 1, ice: 1 })
  next = first.next(offers_with_slow_ice(first), 6)
  expect next.deal is none and next.now == first.now
}

// Returns the plan after an interval in which each row of the `slow` component took 10 ticks.
fn Plan.after_slow(self, slow: Component, cooldown: Cooldown) -> Plan {
  offers = trio(component => {
    ticks: Ticks = if component == slow { 10 } else { 1 }
    prices = Prices { worker: 92, row: 2 }
    offer(@now.grids.at(component), List.filled(4, ticks), 4, :lend, prices)
  })

  @next(offers, 99, cooldown: cooldown)
}

test "exactly the cooldown is enough, counting regridding and computing that overlap only once" {
  (cooldown, is_enough) = each((0, true), (98, true), (99, false), (1_000_000_000, false))
  lent = Plan.first(world, Trio { ocean: 2, air: 1, ice: 1 }).after_slow(:ice, cooldown)
  expect lent.now.sizes() == Trio { ocean: 1, air: 1, ice: 2 }

  // The ice regrids for 96 ticks and computes for 2, and meanwhile the others take 44 at most.
  expect lent.after_slow(each(:ocean, :air), cooldown).transfers_workers() == is_enough
}

type Few = Int where 1 <= it <= 6
type Cheap = Int where 0 <= it <= 20

// Negotiates a run in which the ice rows' costs are drawn afresh for each interval.
fn erratic_plans(
  rows: Positive,
  sizes: Trio<Few>,
  policy: Policy,
  prices: Prices,
  seed: u32,
) -> List<Plan> {
  erratic = World { rows, columns: 1, intervals: 30 }
  var plan = Plan.first(erratic, trio(component => CrewSize(sizes.at(component))))
  var plans = List<Plan>(), rng = random.new(seed)
  while plan.interval < erratic.intervals {
    offers = trio(component => {
      row_ticks =
        List.filled_by(rows, _ => Ticks(if component is :ice { rng.between(1, 9) } else { 2 }))
      offer(plan.now.grids.at(component), row_ticks, plan.now.roster.workers, policy, prices)
    })

    plan = plan.next(offers, erratic.intervals)
    plans.push(plan)
  }

  plans
}

test "every worker that's transferred is given rows" (
  rows: Few,
  sizes: Trio<Few>,
  worker_price: Few,
  row_price: Cheap,
  seed: u32,
) {
  prices = Prices { worker: worker_price - 1, row: row_price }
  for plan in erratic_plans(rows + 3, sizes, :lend, prices, seed) {
    for worker in 0..plan.now.roster.workers {
      task = plan.now.task(worker)
      if task.component != plan.before.task(worker).component {
        expect task.block.first < task.block.end
      }
    }
  }
}

test "lending is just reshaping if no transfer could pay" (
  rows: Few,
  sizes: Trio<Few>,
  row_price: Cheap,
  seed: u32,
) {
  prices = Prices { worker: 1_000_000, row: row_price }
  expect erratic_plans(rows + 3, sizes, :lend, prices, seed)
    == erratic_plans(rows + 3, sizes, :reshape, prices, seed)
}

type Share = Int where 0 <= it <= 247

// 5,000 workers with 10,000 rows have 1 GB. This has a twentieth of each, and memory that grew with
// the square of that would get a four-hundredth.
test "a crowd negotiates in its share of 1 GB, whatever the crews and prices" (
  shares: [Share; 2],
  rows: Share,
  prices: Prices,
  growth: Cheap,
) {
  (low, high) = (min(shares[0], shares[1]), max(shares[0], shares[1]))
  sizes: Trio<CrewSize> = Trio { ocean: low + 1, air: high - low + 1, ice: 248 - high }
  crowded = World { rows: 500 - 2 * rows, columns: 12, intervals: 40 }
  last = tasks.isolated(limits: tasks.Limits { memory: 1_000_000_000 / 400 }, () => {
    var plan = Plan.first(crowded, sizes)
    for _ in 0..2 {
      offers = trio(component => {
        // The ice thickens from the poles.
        row_ticks = List.filled_by(crowded.rows, row => {
          cold = max(crowded.rows / 4 - min(row, crowded.rows - 1 - row), 0)
          Ticks(if component is :ice { 24 + cold * growth * plan.interval / 10 } else { 48 })
        })

        offer(plan.now.grids.at(component), row_ticks, 250, :lend, prices)
      })

      plan = plan.next(offers, crowded.intervals)
    }

    plan.interval
  })

  expect last == 3
}
