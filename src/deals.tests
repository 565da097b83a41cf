import ./climate { World }
import ./forecasts { Forecast, Lines }
import ./foresight
import ./grids { Block, balance }
import ./offers { offer }
import ./ranges { OneTo3 }
import ./samples { free }
import ./terms { Cooldown, Policy, Prices }

// Makes the offers of components that have four rows each, of these costs, on even grids.
fn offers_for(
  ticks: Trio<Ticks>,
  sizes: Trio<Size>,
  policy: Policy,
  prices: Prices,
) -> Trio<Offer> {
  workers = sizes.ocean + sizes.air + sizes.ice
  trio(component => {
    rows = List.filled(4, ticks.at(component))
    offer(balance(rows, sizes.at(component)), rows, workers, policy, prices)
  })
}

// Settles offers with no forecast or cooldown.
fn settle(offers: Trio<Offer>, remaining: Size) -> Deal? {
  Negotiation { offers, remaining, prospect: none, may_transfer: true }.settle()
}

const slow_ice: Trio<Ticks> = Trio { ocean: 1, air: 1, ice: 10 }
const spare_ocean: Trio<Size> = Trio { ocean: 2, air: 1, ice: 1 }

test "a worker is lent when the saving exceeds the cost, and not when it only equals it" {
  // The ice would go from 40 ticks to 20. One worker and four rows would move.
  offers = offers_for(slow_ice, spare_ocean, :lend, Prices { worker: 92, row: 2 })
  expect settle(offers, 0) is none
  expect settle(offers, 5) is none

  deal = settle(offers, 6) else panic("no deal")
  expect deal.sizes() == Trio { ocean: 1, air: 1, ice: 2 }
  expect deal.saving == 120 and deal.cost == 100
}

test "only the lending policy lends" {
  expect settle(offers_for(slow_ice, spare_ocean, each(:reshape, :fixed), free), 100) is none
}

test "two components that are tied for slowest both borrow" {
  offers =
    offers_for(Trio { ocean: 10, air: 10, ice: 1 }, Trio { ocean: 1, air: 1, ice: 3 }, :lend, free)
  expect slowest(offers) == :ocean
  expect settle(offers, 1)?.sizes() == Trio { ocean: 2, air: 2, ice: 1 }
}

test "a worker that would save nothing stays where it is, even if moving is free" {
  offers = offers_for(slow_ice, Trio { ocean: 4, air: 4, ice: 2 }, :lend, free)
  expect settle(offers, 1)?.sizes().ice == 4
}

test "no worker is lent where moving rows does as well" {
  even: List<Ticks> = [1, 1, 1, 1]
  offers = Trio {
    ocean: offer(balance(even, 2), even, 5, :lend, free),
    air: offer(balance(even, 1), even, 5, :lend, free),
    ice: offer(balance(even, 2), [30, 10, 10, 10], 5, :lend, free),
  }

  deal = settle(offers, 1) else panic("no deal")
  expect deal.sizes() == Trio { ocean: 2, air: 1, ice: 2 }
  expect deal.quotes.ice.grid(balance(even, 2), offers.ice.row_ticks).cuts == [0, 1, 4]
}

test "if workers can't be transferred, rows still move, though a transfer would gain more" {
  even: List<Ticks> = [1, 1, 1, 1]
  offers = Trio {
    ocean: offer(balance(even, 2), even, 5, :lend, free),
    air: offer(balance(even, 1), even, 5, :lend, free),
    ice: offer(balance(even, 2), [20, 10, 10, 1], 5, :lend, free),
  }

  expect settle(offers, 1)?.sizes() == Trio { ocean: 1, air: 1, ice: 3 }

  cooling = Negotiation { offers, remaining: 1, prospect: none, may_transfer: false }
  deal = cooling.settle() else panic("no deal")
  expect deal.sizes() == Trio { ocean: 2, air: 1, ice: 2 }
  expect deal.quotes.ice.grid(balance(even, 2), offers.ice.row_ticks).cuts == [0, 1, 4]
    and deal.saving == 9
}

test "no other deal gains more" (
  costs: Trio<[u8; 5]>,
  sizes: Trio<OneTo3>,
  worker_price: u8,
  row_price: OneTo3,
  remaining: u8,
) {
  workers = sizes.ocean + sizes.air + sizes.ice
  prices = Prices { worker: worker_price, row: row_price }
  offers = trio(component => {
    grid = balance([1, 1, 1, 1, 1], sizes.at(component))
    offer(grid, costs.at(component).map(cost => Ticks(cost)), workers, :lend, prices)
  })

  before = max(offers.ocean.stay.ticks, max(offers.air.stay.ticks, offers.ice.stay.ticks))
  var best = 0
  for ocean in offers.ocean.quotes() {
    for air in offers.air.quotes() {
      for ice in offers.ice.quotes() {
        if ocean.crew_size + air.crew_size + ice.crew_size != workers { continue }
        after = max(ocean.ticks, max(air.ticks, ice.ticks))
        best = max(best, (before - after) * remaining - ocean.pause - air.pause - ice.pause)
      }
    }
  }

  expect (settle(offers, remaining).map(deal => deal.saving - deal.cost) else 0) == best
}

// Settles the offers that were made after the first interval.
fn settle_with(
  lines: Lines,
  offers: Trio<Offer>,
  remaining: Size,
  cooldown: Cooldown = 0,
) -> Deal? {
  sizes = trio(component => offers.at(component).stay.crew_size)
  world = World { rows: offers.ice.row_ticks.size, columns: 1, intervals: remaining + 1 }
  forecast = Frozen.of(Forecast(lines, world, sizes.ocean + sizes.air + sizes.ice))
  measured = trio(component => offers.at(component).pace)
  prospect = Prospect { forecast, first: 2, sizes, measured, cooldown }
  Negotiation { offers, remaining, prospect, may_transfer: true }.settle()
}

fn ice_from(interval: Size, ticks: Ticks) -> Lines { Map.of_pairs([((interval, :ice), [ticks])]) }

test "a transfer's outlook has to exceed its cost, and not just equal it" {
  // The loan saves 20 an interval while the ice lasts, and costs 100.
  offers = offers_for(slow_ice, spare_ocean, :lend, Prices { worker: 92, row: 2 })
  expect settle_with(ice_from(7, 0), offers, 50) is none
  expect settle_with(ice_from(8, 0), offers, 50)?.saving == 120
}

test "a forecast never raises a saving" {
  offers = offers_for(slow_ice, spare_ocean, :lend, Prices { worker: 92, row: 2 })
  expect settle_with(ice_from(2, 1000), offers, 5) is none
  expect settle_with(ice_from(2, 1000), offers, 6) == settle(offers, 6)
}

test "a smaller transfer is taken if the outlook doesn't pay for a larger one" {
  offers =
    offers_for(slow_ice, Trio { ocean: 4, air: 1, ice: 1 }, :lend, Prices { worker: 15, row: 0 })
  expect settle(offers, 50)?.sizes().ice == 4
  expect settle_with(ice_from(3, 0), offers, 50)?.sizes().ice == 2
}

test "a worker isn't transferred to be idle until the forecast needs it" {
  // Two workers are enough for the ice's rows today, and later it could use four.
  even: List<Ticks> = [1, 1, 1, 1]
  offers = Trio {
    ocean: offer(balance(even, 4), even, 6, :lend, free),
    air: offer(balance(even, 1), even, 6, :lend, free),
    ice: offer(balance(even, 1), [30, 10, 10, 10], 6, :lend, free),
  }

  deal = settle_with(ice_from(2, 10), offers, 50) else panic("no deal")
  expect deal.sizes().ice == 2 and deal.saving == 20 * 50
}

test "with a forecast, no other deal gains more, or as much with fewer transfers" (
  costs: Trio<[u8; 4]>,
  later: Trio<[u8; 4]?>,
  starts: Trio<OneTo3>,
  sizes: Trio<OneTo3>,
  worker_price: u8,
  row_price: OneTo3,
  wait: u8,
) {
  workers = sizes.ocean + sizes.air + sizes.ice
  cooldown = each(0, 8 * Int(wait))
  prices = Prices { worker: worker_price, row: row_price - 1 }
  offers = trio(component => {
    grid = balance([1, 1, 1, 1], sizes.at(component))
    offer(grid, costs.at(component).map(cost => Ticks(cost)), workers, :lend, prices)
  })

  var lines: Lines = Map()
  for component in Component.all {
    ticks = later.at(component) else continue
    lines[(2 * starts.at(component), component)] = ticks.map(cost => Ticks(cost))
  }

  measured = Component.all.map(component => costs.at(component).map(cost => Int(cost)))
  present = Component.all.map(component => Int(sizes.at(component)))
  before = max(offers.ocean.stay.ticks, max(offers.air.stay.ticks, offers.ice.stay.ticks))
  var best: Deal? = none, best_rank = (0, 0)
  for ocean in offers.ocean.quotes() {
    for air in offers.air.quotes() {
      for ice in offers.ice.quotes() {
        grids = Component.all.map(component => {
          current = balance([1, 1, 1, 1], sizes.at(component))
          Trio { ocean, air, ice }.at(component).grid(current, offers.at(component).row_ticks)
        })

        proposed = grids.map(grid => Int(grid.seats()))
        var joining = List<Block>()
        for part, grid in grids {
          for seat in present[part]..grid.seats() { joining.push(grid.block(seat)) }
        }

        if proposed.sum() != workers or joining.any(block => block.first == block.end) { continue }
        var saving = (before - max(ocean.ticks, max(air.ticks, ice.ticks))) * 7
        if joining.size > 0 {
          saving = min(
            saving,
            foresight.outlook(foresight.plain(lines), measured, 2, 8, present, proposed, cooldown),
          )
        }

        cost = ocean.pause + air.pause + ice.pause
        if saving > cost and (saving - cost, -joining.size) > best_rank {
          best = Deal { quotes: Trio { ocean, air, ice }, saving, cost, transfers: joining.size }
          best_rank = (saving - cost, -joining.size)
        }
      }
    }
  }

  expect settle_with(lines, offers, 7, cooldown) == best
}
