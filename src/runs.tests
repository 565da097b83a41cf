// Tests what whole runs compute and how long they take, with and without faults.
import ./audits { audit }
import ./climate { World }
import ./clusters { Node }
import ./components { Component, Trio, trio }
import ./crashes { Crash, Outages }
import ./model
import ./networks { Links, Percent }
import ./ranges { OneTo4, OneTo9 }
import ./rosters { CrewSize }
import ./setups { calm, costs_of, ice_age, outcome_of, plans_of, stormy, usual_crews, usual_prices }
import ./simulation { Run, Setup, run }
import ./terms { Policy, Prices }

type Lossy = Int where 0 <= it <= 60

test "any policy under any faults gives the model's fields and exchanged totals, by the same plans" (
  rows: OneTo9,
  columns: OneTo4,
  intervals: OneTo9,
  thaw: OneTo9?,
  sizes: Trio<OneTo4>,
  policy: Policy,
  price: OneTo4,
  delay: OneTo9,
  loss: Lossy,
  repeats: Percent,
  crash_rate: Percent,
  downtime: u8,
  seed: u32,
) {
  world = World { rows, columns, intervals, thaw: thaw.map(interval => interval) }
  crews = trio(component => CrewSize(sizes.at(component)))
  setup = calm(world, crews, policy, Prices { worker: price - 1, row: price / 4 })
  outages = Outages { rate: crash_rate, downtime }
  rough = run(Setup {
    ..setup,
    links: Links { delay, loss, repeats },
    outages,
    seed,
    keeps_timings: true,
  })

  expect outcome_of(rough) == model.run(rows, columns, intervals, world.thaw)
  expect costs_of(rough) == model.costs(rows, columns, intervals, world.thaw)
  expect plans_of(rough) == plans_of(run(setup))
  audit(rough, setup.terms)
}

test "a crash of any node at any tick of a run with a transfer changes only the time" {
  world = World { rows: 4, columns: 3, intervals: 5 }
  setup = calm(world, Trio { ocean: 3, air: 2, ice: 1 }, :lend, Prices { worker: 5, row: 1 })
  expected = run(setup)
  expect plans_of(expected)[3].now.roster != plans_of(expected)[3].before.roster

  node: Node = each(
    :leader(:ocean),
    :leader(:air),
    :leader(:ice),
    :worker(0),
    :worker(1),
    :worker(2),
    :worker(3),
    :worker(4),
    :worker(5),
  )
  for at in 0..expected.elapsed {
    for downtime in [0, 40] {
      crashed =
        run(Setup { ..setup, outages: Outages { scripted: [Crash { node, at }], downtime } })
      expect crashed.crashes == 1
      expect outcome_of(crashed) == outcome_of(expected) and plans_of(crashed) == plans_of(expected)
    }
  }
}

fn Run.all_waiting(self) -> Int { Component.all.sum(component => @waiting(component)) }

test "the ice borrows as it grows and gives back as it melts, which cuts the waiting" {
  lending = run(calm(ice_age, usual_crews, :lend, usual_prices))
  ice_crews = plans_of(lending).map(plan => plan.now.roster.sizes().ice)
  expect ice_crews[43] > ice_crews[0] and ice_crews[69] < ice_crews[43]

  other = run(calm(ice_age, usual_crews, each(:reshape, :fixed), usual_prices))
  expect plans_of(other).all(plan => plan.now.roster == plan.before.roster)
  expect 2 * lending.all_waiting() < other.all_waiting() and lending.elapsed < other.elapsed
  expect outcome_of(lending) == outcome_of(other)
  expect outcome_of(lending) == model.run(32, 12, 70, 45)
}

test "a run only keeps its timings if it's asked to" { expect run(stormy()).timings.is_empty() }

test "the smallest run takes the time that it should" {
  world = World { rows: 1, columns: 1, intervals: 1 }
  ran = run(calm(world, Trio { ocean: 1, air: 1, ice: 1 }, :lend, Prices { worker: 0, row: 0 }))

  // An order, a shipment and a report take a tick each, and the ocean computes for 4.
  expect ran.elapsed == 7
  expect Component.all.map(component => ran.entries[0].shares.at(component).waiting) == [0, 1, 2]
}

test "a worker that crashes has to compute the interval again" {
  world = World { rows: 1, columns: 100, intervals: 1 }
  setup = calm(world, Trio { ocean: 1, air: 1, ice: 1 }, :lend, Prices { worker: 0, row: 0 })
  outages = Outages { scripted: [Crash { node: :worker(0), at: 300 }], downtime: 50 }
  expect run(setup).elapsed == 2 + 400 + 1

  // It restarts at 350, asks for the ice's shipment, gets it, computes and reports.
  expect run(Setup { ..setup, outages }).elapsed == 350 + 2 + 400 + 1
}

test "a leader that's down misses its report, and has to ask for it again" {
  world = World { rows: 1, columns: 1, intervals: 1 }
  setup = calm(world, Trio { ocean: 1, air: 1, ice: 1 }, :lend, Prices { worker: 0, row: 0 })
  scripted: List<Crash> = [Crash { node: :leader(each(Component.all)), at: 1 }]

  // It restarts at 501, and its order and the report take a tick each.
  expect run(Setup { ..setup, outages: Outages { scripted, downtime: 500 } }).elapsed == 503
}
