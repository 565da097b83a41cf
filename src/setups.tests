// Setups for the tests of whole runs, and plain views of what a run returns.
import ./climate { World }
import ./components { Component, Trio, trio }
import ./crashes { Outages }
import ./forecasts { Forecast, Lines }
import ./model
import ./networks { Links }
import ./plans { Plan }
import ./ranges { OneTo4, OneTo9 }
import ./rosters { CrewSize }
import ./samples { plain_terms }
import ./simulation { Run, Setup }
import ./terms { Cooldown, Policy, Prices, Terms }

pub const ice_age = World { rows: 32, columns: 12, intervals: 70, thaw: 45 }
pub const usual_crews: Trio<CrewSize> = Trio { ocean: 6, air: 4, ice: 2 }
pub const usual_prices = Prices { worker: 100, row: 2 }

pub fn calm(world: World, sizes: Trio<CrewSize>, policy: Policy, prices: Prices) -> Setup {
  Setup { terms: plain_terms(world, policy, prices), sizes, links: Links { delay: 1 }, seed: 0 }
}

// These runs are long enough for the ice to borrow, and most have a thaw.
pub fn small_ice_age(rows: OneTo4, thaw: OneTo9, sizes: Trio<OneTo4>, price: OneTo9) -> Setup {
  world = World { rows: rows + 2, columns: 2, intervals: 14, thaw: thaw + 6 }
  crews = trio(component => CrewSize(sizes.at(component)))
  Setup {
    ..calm(world, crews, :lend, Prices { worker: 3 * (price - 1), row: price / 4 }),
    keeps_timings: true,
  }
}

pub fn stormy() -> Setup {
  world = World { rows: 8, columns: 4, intervals: 20 }
  Setup {
    ..calm(world, Trio { ocean: 3, air: 2, ice: 1 }, :lend, Prices { worker: 5, row: 1 }),
    links: Links { delay: 3, loss: 20, repeats: 30 },
    outages: Outages { rate: 50, downtime: 25 },
  }
}

pub fn with_forecast(setup: Setup, lines: Lines) -> Setup {
  forecast = Frozen.of(
    Forecast(lines, setup.terms.world, setup.sizes.ocean + setup.sizes.air + setup.sizes.ice)
  )
  Setup { ..setup, terms: Terms { ..setup.terms, forecast } }
}

pub fn with_cooldown(setup: Setup, cooldown: Cooldown) -> Setup {
  Setup { ..setup, terms: Terms { ..setup.terms, cooldown } }
}

pub fn with_faults(setup: Setup, seed: u32) -> Setup {
  links = Links { delay: 4, loss: 20, repeats: 20 }
  Setup { ..setup, links, outages: Outages { rate: 20, downtime: 30 }, seed }
}

pub fn outcome_of(ran: Run) -> model.Outcome {
  model.Outcome {
    fields: Component.all.map(
      component => ran.fields.at(component).map(row => row.cells.map(cell => Int(cell)))
    ),
    exports: ran.entries.map(
      entry => Component.all.map(component => entry.shares.at(component).exported)
    ),
  }
}

pub fn costs_of(ran: Run) -> model.Costs {
  ran.timings.map(
    taken => Component.all.map(component => taken.at(component).map(ticks => Int(ticks)))
  )
}

pub fn plans_of(ran: Run) -> List<Frozen<Plan>> { ran.entries.map(entry => entry.plan) }
