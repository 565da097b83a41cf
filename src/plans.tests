import ./climate { Ticks }
import ./deals { Prices, offer }

const world = World { rows: 4, columns: 1, intervals: 7 }

fn offers_with_slow_ice(plan: Plan) -> Trio<Offer> {
  trio(component => {
    ticks: Ticks = if component is :ice { 10 } else { 1 }
    prices = Prices { worker: 92, row: 2 }
    offer(plan.now.grids.at(component), List.filled(4, ticks), 4, :lend, prices)
  })
}

test "a lent worker leaves its rows, and takes over some of the borrower's" {
  first = Plan.first(world, Trio { ocean: 2, air: 1, ice: 1 })
  expect first.now.task(1) == Task { component: :ocean, block: Block { first: 2, end: 4 } }

  next = first.next(offers_with_slow_ice(first), 7)
  expect next.now.task(1) == Task { component: :ice, block: Block { first: 2, end: 4 } }
  expect next.before.owner(:ocean, 3) == 1 and next.now.owner(:ocean, 3) == 0
  expect trio(component => next.pause(component)) == Trio { ocean: 4, air: 0, ice: 96 }
}

test "the interval that has just ended doesn't count toward the saving" {
  first = Plan.first(world, Trio { ocean: 2, air: 1, ice: 1 })
  next = first.next(offers_with_slow_ice(first), 6)
  expect next.deal is none and next.now == first.now
}
