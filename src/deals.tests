// Makes the offers of components that have four rows each, of these costs, on even grids.
fn offers_for(
  ticks: Trio<Ticks>,
  sizes: Trio<Size>,
  policy: Policy,
  prices: Prices,
) -> Trio<Offer> {
  workers = sizes.ocean + sizes.air + sizes.ice
  trio(component => {
    rows = List.filled(4, ticks.at(component))
    offer(balance(rows, sizes.at(component)), rows, workers, policy, prices)
  })
}

fn Deal.sizes(self) -> Trio<Size> { trio(component => @quotes.at(component).grid.seats()) }

const slow_ice: Trio<Ticks> = Trio { ocean: 1, air: 1, ice: 10 }
const spare_ocean: Trio<Size> = Trio { ocean: 2, air: 1, ice: 1 }
const free = Prices { worker: 0, row: 0 }

test "a worker is lent when the saving exceeds the cost, and not when it only equals it" {
  // The ice would go from 40 ticks to 20. One worker and four rows would move.
  offers = offers_for(slow_ice, spare_ocean, :lend, Prices { worker: 92, row: 2 })
  expect settle(offers, 0) is none
  expect settle(offers, 5) is none

  deal = settle(offers, 6) else panic("no deal")
  expect deal.sizes() == Trio { ocean: 1, air: 1, ice: 2 }
  expect deal.saving == 120 and deal.cost == 100
}

test "only the lending policy lends" {
  expect settle(offers_for(slow_ice, spare_ocean, each(:reshape, :fixed), free), 100) is none
}

test "two components that are tied for slowest both borrow" {
  offers =
    offers_for(Trio { ocean: 10, air: 10, ice: 1 }, Trio { ocean: 1, air: 1, ice: 3 }, :lend, free)
  expect slowest(offers) == :ocean
  expect settle(offers, 1)?.sizes() == Trio { ocean: 2, air: 2, ice: 1 }
}

test "a worker that would save nothing stays where it is, even if moving is free" {
  offers = offers_for(slow_ice, Trio { ocean: 4, air: 4, ice: 2 }, :lend, free)
  expect settle(offers, 1)?.sizes().ice == 4
}

test "no worker is lent where moving rows does as well" {
  even: List<Ticks> = [1, 1, 1, 1]
  offers = Trio {
    ocean: offer(balance(even, 2), even, 5, :lend, free),
    air: offer(balance(even, 1), even, 5, :lend, free),
    ice: offer(balance(even, 2), [30, 10, 10, 10], 5, :lend, free),
  }

  deal = settle(offers, 1) else panic("no deal")
  expect deal.sizes() == Trio { ocean: 2, air: 1, ice: 2 }
  expect deal.quotes.ice.grid.cuts == [0, 1, 4]
}

type Few = Int where 1 <= it <= 3

test "no other deal gains more" (
  costs: Trio<[u8; 5]>,
  sizes: Trio<Few>,
  worker_price: u8,
  row_price: Few,
  remaining: u8,
) {
  workers = sizes.ocean + sizes.air + sizes.ice
  prices = Prices { worker: worker_price, row: row_price }
  offers = trio(component => {
    grid = balance([1, 1, 1, 1, 1], sizes.at(component))
    offer(grid, costs.at(component).map(cost => Ticks(cost)), workers, :lend, prices)
  })

  before = max(offers.ocean.stay.ticks, max(offers.air.stay.ticks, offers.ice.stay.ticks))
  var best = 0
  for ocean in offers.ocean.quotes() {
    for air in offers.air.quotes() {
      for ice in offers.ice.quotes() {
        if ocean.grid.seats() + air.grid.seats() + ice.grid.seats() != workers { continue }
        after = max(ocean.ticks, max(air.ticks, ice.ticks))
        best = max(best, (before - after) * remaining - ocean.pause - air.pause - ice.pause)
      }
    }
  }

  expect (settle(offers, remaining).map(deal => deal.saving - deal.cost) else 0) == best
}
