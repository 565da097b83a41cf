import ./climate { World }
import ./components { trio }
import ./crashes { Crash }
import ./deals { Policy, Prices }
import ./model
import ./networks { Percent }

fn calm(world: World, sizes: Trio<CrewSize>, policy: Policy, prices: Prices) -> Setup {
  Setup { terms: Terms { world, policy, prices }, sizes, links: Links { delay: 1 }, seed: 0 }
}

fn Run.outcome(self) -> model.Outcome {
  model.Outcome {
    fields: Component.all.map(
      component => @fields.at(component).map(row => row.cells.map(cell => Int(cell)))
    ),
    exports: @entries.map(
      entry => Component.all.map(component => entry.shares.at(component).exported)
    ),
  }
}

fn Run.plans(self) -> List<Frozen<Plan>> { @entries.map(entry => entry.plan) }

fn Run.all_waiting(self) -> Int { Component.all.sum(component => @waiting(component)) }

type Few = Int where 1 <= it <= 4
type Several = Int where 1 <= it <= 9
type Lossy = Int where 0 <= it <= 60

test "any policy under any faults gives the model's fields and exchanged totals, by the same plans" (
  rows: Several,
  columns: Few,
  intervals: Several,
  thaw: Several?,
  sizes: Trio<Few>,
  policy: Policy,
  price: Few,
  delay: Several,
  loss: Lossy,
  repeats: Percent,
  crash_rate: Percent,
  downtime: u8,
  seed: u32,
) {
  world = World { rows, columns, intervals, thaw: thaw.map(interval => interval) }
  crews = trio(component => CrewSize(sizes.at(component)))
  setup = calm(world, crews, policy, Prices { worker: price - 1, row: price / 4 })
  outages = Outages { rate: crash_rate, downtime }
  rough = run(Setup { ..setup, links: Links { delay, loss, repeats }, outages, seed })
  expect rough.outcome() == model.run(rows, columns, intervals, world.thaw)
  expect rough.plans() == run(setup).plans()
}

test "the smallest run takes the time that it should" {
  world = World { rows: 1, columns: 1, intervals: 1 }
  ran = run(calm(world, Trio { ocean: 1, air: 1, ice: 1 }, :lend, Prices { worker: 0, row: 0 }))

  // An order, a shipment and a report take a tick each, and the ocean computes for 4.
  expect ran.elapsed == 7
  expect Component.all.map(component => ran.entries[0].shares.at(component).waiting) == [0, 1, 2]
}

test "a crash of any node at any tick of a run with a transfer changes only the time" {
  world = World { rows: 4, columns: 3, intervals: 5 }
  setup = calm(world, Trio { ocean: 3, air: 2, ice: 1 }, :lend, Prices { worker: 5, row: 1 })
  expected = run(setup)
  expect expected.plans()[3].now.roster != expected.plans()[3].before.roster

  node: Node = each(
    :leader(:ocean),
    :leader(:air),
    :leader(:ice),
    :worker(0),
    :worker(1),
    :worker(2),
    :worker(3),
    :worker(4),
    :worker(5),
  )
  for at in 0..expected.elapsed {
    for downtime in [0, 40] {
      crashed =
        run(Setup { ..setup, outages: Outages { scripted: [Crash { node, at }], downtime } })
      expect crashed.crashes == 1
      expect crashed.outcome() == expected.outcome() and crashed.plans() == expected.plans()
    }
  }
}

test "a worker that crashes has to compute the interval again" {
  world = World { rows: 1, columns: 100, intervals: 1 }
  setup = calm(world, Trio { ocean: 1, air: 1, ice: 1 }, :lend, Prices { worker: 0, row: 0 })
  outages = Outages { scripted: [Crash { node: :worker(0), at: 300 }], downtime: 50 }
  expect run(setup).elapsed == 2 + 400 + 1

  // It restarts at 350, asks for the ice's shipment, gets it, computes and reports.
  expect run(Setup { ..setup, outages }).elapsed == 350 + 2 + 400 + 1
}

const ice_age = World { rows: 32, columns: 12, intervals: 70, thaw: 45 }
const usual_crews: Trio<CrewSize> = Trio { ocean: 6, air: 4, ice: 2 }
const usual_prices = Prices { worker: 100, row: 2 }

test "the ice borrows as it grows and gives back as it melts, which cuts the waiting" {
  lending = run(calm(ice_age, usual_crews, :lend, usual_prices))
  ice_crews = lending.plans().map(plan => plan.now.roster.sizes().ice)
  expect ice_crews[43] > ice_crews[0] and ice_crews[69] < ice_crews[43]

  other = run(calm(ice_age, usual_crews, each(:reshape, :fixed), usual_prices))
  expect other.plans().all(plan => plan.now.roster == plan.before.roster)
  expect 2 * lending.all_waiting() < other.all_waiting() and lending.elapsed < other.elapsed
  expect lending.outcome() == other.outcome()
  expect lending.outcome() == model.run(32, 12, 70, 45)
}

test "no worker moves when it costs more than the whole run" {
  ran = run(calm(ice_age, usual_crews, :lend, Prices { worker: 1_000_000, row: 2 }))
  expect ran.plans().all(plan => plan.now.roster == plan.before.roster)
}

test "a deal costs what really moves, and its workers pause for that long" {
  ran = run(calm(ice_age, usual_crews, :lend, usual_prices))
  for plan in ran.plans() {
    var cost = 0
    for worker in 0..12 {
      if plan.before.task(worker).component != plan.now.task(worker).component { cost += 100 }
    }

    for component in Component.all {
      for row in 0..32 {
        if plan.before.owner(component, row) != plan.now.owner(component, row) { cost += 2 }
      }
    }

    expect (plan.deal?.cost else 0) == cost
  }

  // The order, shipment and report take a tick each, and the bid and verdict may add two more.
  busy = ran.entries.sum(entry => {
    Component.all
        .map(component => entry.plan.pause(component) + entry.shares.at(component).computing)
        .max()
      else 0
  })

  expect busy + 3 * 70 <= ran.elapsed <= busy + 5 * 70
}
