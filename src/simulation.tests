import ./climate { World }
import ./components { trio }
import ./crashes { Crash }
import ./deals { Negotiation }
import ./forecasts { Forecast, Lines }
import ./foresight
import ./model
import ./networks { Percent }
import ./offers { offer }
import ./plans { Allocation }
import ./ranges { OneTo4, OneTo9 }
import ./samples { plain_terms }
import ./terms { Cooldown, Policy, Prices }

fn calm(world: World, sizes: Trio<CrewSize>, policy: Policy, prices: Prices) -> Setup {
  Setup { terms: plain_terms(world, policy, prices), sizes, links: Links { delay: 1 }, seed: 0 }
}

fn Run.outcome(self) -> model.Outcome {
  model.Outcome {
    fields: Component.all.map(
      component => @fields.at(component).map(row => row.cells.map(cell => Int(cell)))
    ),
    exports: @entries.map(
      entry => Component.all.map(component => entry.shares.at(component).exported)
    ),
  }
}

fn Run.costs(self) -> model.Costs {
  @timings.map(
    taken => Component.all.map(component => taken.at(component).map(ticks => Int(ticks)))
  )
}

fn Run.plans(self) -> List<Frozen<Plan>> { @entries.map(entry => entry.plan) }

fn Run.all_waiting(self) -> Int { Component.all.sum(component => @waiting(component)) }

// Returns how long a component's slowest worker would take, if its rows cost this much.
fn slowest_worker(allocation: Allocation, component: Component, costs: [List<Int>]) -> Int {
  var loads = List.filled(allocation.roster.workers, 0)
  for row, ticks in costs[Int(component)] { loads[allocation.owner(component, row)] += ticks }
  loads.max() else panic("there are workers")
}

fn interval_ticks(allocation: Allocation, costs: [List<Int>]) -> Int {
  Component.all.map(component => slowest_worker(allocation, component, costs)).max() else 0
}

// Returns the price of the workers that join a component, and of its rows that change hands.
fn price_of_moves(plan: Plan, component: Component, terms: Terms) -> Int {
  var price = 0
  for worker in plan.now.roster.crews.at(component) {
    if plan.before.task(worker).component != component { price += terms.prices.worker }
  }

  for row in 0..terms.world.rows {
    if plan.before.owner(component, row) != plan.now.owner(component, row) {
      price += terms.prices.row
    }
  }

  price
}

fn plain_outlook(lines: Lines, measured: [List<Int>], plan: Plan, terms: Terms) -> Int {
  foresight.outlook(
    foresight.plain(lines),
    measured,
    plan.interval,
    terms.world.intervals,
    Component.all.map(component => Int(plan.before.roster.crews.at(component).size)),
    Component.all.map(component => Int(plan.now.roster.crews.at(component).size)),
    terms.cooldown,
  )
}

// Holds a run's predictions, prices and computing times to the model's costs and to what moved.
// `lines` are those of the forecast, if there's one.
fn Run.audit(self, terms: Terms, lines: Lines? = none) {
  world = terms.world
  costs = model.costs(world.rows, world.columns, world.intervals, world.thaw)
  for done, entry in @entries {
    plan = entry.plan
    for component in Component.all {
      expect entry.shares.at(component).computing
        == slowest_worker(plan.now, component, costs[done])
      expect plan.pause(component) == price_of_moves(plan, component, terms)
    }

    if done > 0 { expect plan.before == @entries[done - 1].plan.now }
    expect (plan.deal is none) == (plan.now == plan.before)
    deal = plan.deal else continue
    measured = costs[done - 1]
    gain = interval_ticks(plan.before, measured) - interval_ticks(plan.now, measured)
    var saving = gain * (world.intervals - done)
    if lines is some(forecast) and plan.now.roster != plan.before.roster {
      saving = min(saving, plain_outlook(forecast, measured, plan, terms))
    }

    expect deal.saving == saving and deal.saving > deal.cost
    expect deal.cost == Component.all.sum(component => plan.pause(component))
  }
}

type Lossy = Int where 0 <= it <= 60

test "any policy under any faults gives the model's fields and exchanged totals, by the same plans" (
  rows: OneTo9,
  columns: OneTo4,
  intervals: OneTo9,
  thaw: OneTo9?,
  sizes: Trio<OneTo4>,
  policy: Policy,
  price: OneTo4,
  delay: OneTo9,
  loss: Lossy,
  repeats: Percent,
  crash_rate: Percent,
  downtime: u8,
  seed: u32,
) {
  world = World { rows, columns, intervals, thaw: thaw.map(interval => interval) }
  crews = trio(component => CrewSize(sizes.at(component)))
  setup = calm(world, crews, policy, Prices { worker: price - 1, row: price / 4 })
  outages = Outages { rate: crash_rate, downtime }
  rough = run(Setup {
    ..setup,
    links: Links { delay, loss, repeats },
    outages,
    seed,
    keeps_timings: true,
  })

  expect rough.outcome() == model.run(rows, columns, intervals, world.thaw)
  expect rough.costs() == model.costs(rows, columns, intervals, world.thaw)
  expect rough.plans() == run(setup).plans()
  rough.audit(setup.terms)
}

fn Setup.with_forecast(self, lines: Lines) -> Setup {
  forecast = Frozen.of(Forecast(lines, @terms.world, @sizes.ocean + @sizes.air + @sizes.ice))
  Setup { ..self, terms: Terms { ..@terms, forecast } }
}

// These runs are long enough for the ice to borrow, and most have a thaw.
fn small_ice_age(rows: OneTo4, thaw: OneTo9, sizes: Trio<OneTo4>, price: OneTo9) -> Setup {
  world = World { rows: rows + 2, columns: 2, intervals: 14, thaw: thaw + 6 }
  crews = trio(component => CrewSize(sizes.at(component)))
  Setup {
    ..calm(world, crews, :lend, Prices { worker: 3 * (price - 1), row: price / 4 }),
    keeps_timings: true,
  }
}

fn Setup.with_faults(self, seed: u32) -> Setup {
  links = Links { delay: 4, loss: 20, repeats: 20 }
  Setup { ..self, links, outages: Outages { rate: 20, downtime: 30 }, seed }
}

test "a wrong forecast under faults changes no cell or total, and allows no unpaid transfer" (
  rows: OneTo4,
  thaw: OneTo9,
  sizes: Trio<OneTo4>,
  price: OneTo9,
  seed: u32,
) {
  plain = small_ice_age(rows, thaw, sizes, price)
  world = plain.terms.world
  var lines: Lines = Map(), rng = random.new(seed)
  for _ in 0..rng.below(8) {
    component = rng.choice(Component.all) else panic("there are components")
    lines[(rng.between(1, 16), component)] = List.filled_by(world.rows, _ => Ticks(rng.below(20)))
  }

  setup = plain.with_forecast(lines)
  rough = run(setup.with_faults(seed))
  expect rough.outcome() == model.run(world.rows, 2, 14, world.thaw)
  expect rough.plans() == run(setup).plans()
  rough.audit(setup.terms, lines)
}

fn Setup.with_cooldown(self, cooldown: Cooldown) -> Setup {
  Setup { ..self, terms: Terms { ..@terms, cooldown } }
}

// Holds each deal to the one that `reshape` would make during a cooldown, or `lend` outside one,
// by the model's costs. Returns the ticks from each transfer to the next.
fn Run.audit_cooldown(self, terms: Terms) -> List<Int> {
  world = terms.world
  costs = model.costs(world.rows, world.columns, world.intervals, world.thaw)
  var now = 0, transferred_at: Int? = none, gaps = List<Int>()
  for done in 1..world.intervals {
    (last, plan, measured) = (@entries[done - 1].plan, @entries[done].plan, costs[done - 1])
    busy = Component.all.map(
      component => price_of_moves(last, component, terms)
        + slowest_worker(last.now, component, measured)
    )
    now += busy.max() else panic("there are components")

    is_cooling = transferred_at is some(then) and now - then < terms.cooldown
    offers = trio(
      component => offer(
        last.now.grids.at(component),
        measured[Int(component)].map(ticks => Ticks(ticks)),
        last.now.roster.workers,
        if is_cooling { :reshape } else { :lend },
        terms.prices,
      )
    )

    negotiation = Negotiation {
      offers,
      remaining: world.intervals - done,
      prospect: last.prospect(offers, terms),
      may_transfer: true,
    }

    expect plan.deal == negotiation.settle()
    if plan.now.roster == plan.before.roster { continue }
    if transferred_at is some(then) { gaps.push(now - then) }
    transferred_at = now
  }

  gaps
}

test "under any faults, a run only reshapes during a cooldown, and lends as usual outside one" (
  rows: OneTo4,
  thaw: OneTo9,
  sizes: Trio<OneTo4>,
  price: OneTo9,
  cooldown: u8,
  has_forecast: Bool,
  seed: u32,
) {
  plain = small_ice_age(rows, thaw, sizes, price).with_cooldown(cooldown)
  world = plain.terms.world
  lines: Lines? = if has_forecast { Map.of_pairs([((12, :ice), [4])]) } else { none }
  setup = if lines is some(given) { plain.with_forecast(given) } else { plain }
  rough = run(setup.with_faults(seed))
  expect rough.outcome() == model.run(world.rows, 2, 14, world.thaw)
  expect rough.plans() == run(setup).plans()
  expect rough.audit_cooldown(setup.terms).all(gap => gap >= cooldown)
  rough.audit(setup.terms, lines)
}

test "under any faults, a forecast only counts a saving where workers could be given back" (
  rows: OneTo4,
  thaw: OneTo9,
  sizes: Trio<OneTo4>,
  price: OneTo4,
  cooldown: u8,
  seed: u32,
) {
  plain = small_ice_age(rows, thaw, sizes, price).with_cooldown(cooldown)
  var lines: Lines = Map(), rng = random.new(seed)
  for interval in 1..=14 {
    if rng.below(2) == 0 { lines[(interval, :ice)] = [rng.below(20)] }
  }

  setup = plain.with_forecast(lines)
  rough = run(setup.with_faults(seed))
  expect rough.plans() == run(setup).plans()
  rough.audit(setup.terms, lines)
}

test "a cooldown ends on its tick, whatever rows have moved or time has been lost meanwhile" {
  // The first transfer is in interval 2, and only rows move in 7, 8 and 9. The next is in 10 or 11.
  (cooldown, first_gap) = each((2918, 2918), (2919, 3368))
  setup = calm(ice_age, usual_crews, :lend, usual_prices).with_cooldown(cooldown)
  gaps = run(each(setup, setup.with_faults(1))).audit_cooldown(setup.terms)
  expect gaps[0] == first_gap and gaps.all(gap => gap >= cooldown)
}

test "leaders that ignore the cooldown are caught by the run's clock, to the tick" {
  setup = calm(ice_age, usual_crews, :lend, usual_prices)
  var starts = List<Ticks>()
  watch(setup, (before, _, after) => if after.ledger.interval() > before.ledger.interval() {
    starts.push(after.now)
  })

  transfers = run(setup)
    .plans()
    .filter(plan => plan.transfers_workers())
    .map(plan => starts[plan.interval - 2])
  shortest = List.filled_by(transfers.size - 1, at => transfers[at + 1] - transfers[at]).min()
    else panic("there are transfers")
  expect run_unheeded(setup, shortest) succeeds
  expect run_unheeded(setup, shortest + 1) fails :too_soon
}

// Runs a setup with a cooldown that the leaders aren't told of.
fn run_unheeded(setup: Setup, cooldown: Cooldown) {
  var simulation = Simulation(setup.with_cooldown(cooldown))
  simulation.cluster = Simulation(setup).cluster
  while simulation.cluster.fields() is none { simulation.step() }
}

test "every saving is predicted from what the rows really took in the interval before" {
  prices = each(usual_prices, Prices { worker: 0, row: 0 }, Prices { worker: 3, row: 20 })
  setup = calm(ice_age, usual_crews, each(:lend, :reshape), prices)
  ran = run(Setup { ..setup, links: Links { delay: 9, loss: 10 }, outages: Outages { rate: 5 } })
  expect ran.plans().any(plan => plan.deal is not none)
  ran.audit(setup.terms)
}

test "a run only keeps its timings if it's asked to" { expect run(stormy()).timings.is_empty() }

test "the smallest run takes the time that it should" {
  world = World { rows: 1, columns: 1, intervals: 1 }
  ran = run(calm(world, Trio { ocean: 1, air: 1, ice: 1 }, :lend, Prices { worker: 0, row: 0 }))

  // An order, a shipment and a report take a tick each, and the ocean computes for 4.
  expect ran.elapsed == 7
  expect Component.all.map(component => ran.entries[0].shares.at(component).waiting) == [0, 1, 2]
}

test "a crash of any node at any tick of a run with a transfer changes only the time" {
  world = World { rows: 4, columns: 3, intervals: 5 }
  setup = calm(world, Trio { ocean: 3, air: 2, ice: 1 }, :lend, Prices { worker: 5, row: 1 })
  expected = run(setup)
  expect expected.plans()[3].now.roster != expected.plans()[3].before.roster

  node: Node = each(
    :leader(:ocean),
    :leader(:air),
    :leader(:ice),
    :worker(0),
    :worker(1),
    :worker(2),
    :worker(3),
    :worker(4),
    :worker(5),
  )
  for at in 0..expected.elapsed {
    for downtime in [0, 40] {
      crashed =
        run(Setup { ..setup, outages: Outages { scripted: [Crash { node, at }], downtime } })
      expect crashed.crashes == 1
      expect crashed.outcome() == expected.outcome() and crashed.plans() == expected.plans()
    }
  }
}

test "a worker that crashes has to compute the interval again" {
  world = World { rows: 1, columns: 100, intervals: 1 }
  setup = calm(world, Trio { ocean: 1, air: 1, ice: 1 }, :lend, Prices { worker: 0, row: 0 })
  outages = Outages { scripted: [Crash { node: :worker(0), at: 300 }], downtime: 50 }
  expect run(setup).elapsed == 2 + 400 + 1

  // It restarts at 350, asks for the ice's shipment, gets it, computes and reports.
  expect run(Setup { ..setup, outages }).elapsed == 350 + 2 + 400 + 1
}

const ice_age = World { rows: 32, columns: 12, intervals: 70, thaw: 45 }
const usual_crews: Trio<CrewSize> = Trio { ocean: 6, air: 4, ice: 2 }
const usual_prices = Prices { worker: 100, row: 2 }

test "the ice borrows as it grows and gives back as it melts, which cuts the waiting" {
  lending = run(calm(ice_age, usual_crews, :lend, usual_prices))
  ice_crews = lending.plans().map(plan => plan.now.roster.sizes().ice)
  expect ice_crews[43] > ice_crews[0] and ice_crews[69] < ice_crews[43]

  other = run(calm(ice_age, usual_crews, each(:reshape, :fixed), usual_prices))
  expect other.plans().all(plan => plan.now.roster == plan.before.roster)
  expect 2 * lending.all_waiting() < other.all_waiting() and lending.elapsed < other.elapsed
  expect lending.outcome() == other.outcome()
  expect lending.outcome() == model.run(32, 12, 70, 45)
}

test "no worker moves when it costs more than the whole run" {
  ran = run(calm(ice_age, usual_crews, :lend, Prices { worker: 1_000_000, row: 2 }))
  expect ran.plans().all(plan => plan.now.roster == plan.before.roster)
}

test "a deal costs what really moves, and its workers pause for that long" {
  ran = run(calm(ice_age, usual_crews, :lend, usual_prices))
  for plan in ran.plans() {
    var cost = 0
    for worker in 0..12 {
      if plan.before.task(worker).component != plan.now.task(worker).component { cost += 100 }
    }

    for component in Component.all {
      for row in 0..32 {
        if plan.before.owner(component, row) != plan.now.owner(component, row) { cost += 2 }
      }
    }

    expect (plan.deal?.cost else 0) == cost
  }

  // The order, shipment and report take a tick each, and the bid and verdict may add two more.
  busy = ran.entries.sum(entry => {
    Component.all
        .map(component => entry.plan.pause(component) + entry.shares.at(component).computing)
        .max()
      else 0
  })

  expect busy + 3 * 70 <= ran.elapsed <= busy + 5 * 70
}

// The tests above are only as good as the faults that they meet, so these check the faults.

fn stormy() -> Setup {
  world = World { rows: 8, columns: 4, intervals: 20 }
  Setup {
    ..calm(world, Trio { ocean: 3, air: 2, ice: 1 }, :lend, Prices { worker: 5, row: 1 }),
    links: Links { delay: 3, loss: 20, repeats: 30 },
    outages: Outages { rate: 50, downtime: 25 },
  }
}

// Runs to the end, and shows each step with the states before and after it.
fn watch(setup: Setup, look: fn(Simulation, Step, Simulation)) {
  var simulation = Simulation(setup)
  while simulation.cluster.fields() is none {
    before = copy simulation
    next = before.agenda.peek() else panic("the agenda is empty")
    simulation.step()
    look(before, next.step, simulation)
  }
}

fn Simulation.pending(self, is_wanted: fn(Step) -> Bool) -> Size {
  @agenda.unordered().count(item => is_wanted(item.step))
}

test "at a rate of 100, every node is given a crash as each interval begins" {
  setup = Setup { ..stormy(), outages: Outages { rate: 100, downtime: 25 } }
  var intervals = 1
  expect Simulation(setup).pending(step => step is :crash(_)) == 9
  watch(setup, (before, _, after) => if after.ledger.interval() > before.ledger.interval() {
    intervals += 1
    for node in after.cluster.nodes() {
      expect after.pending(step => step == :crash(node))
        == before.pending(step => step == :crash(node)) + 1
    }
  })

  expect intervals == 20
}

test "a long run has about as many crashes as its rate asks for" {
  setup = calm(ice_age, usual_crews, :lend, usual_prices)
  crashes = run(Setup { ..setup, outages: Outages { rate: 20, downtime: 200 } }).crashes
  expect 170 <= crashes <= 250  // A fifth of 15 nodes in 70 intervals is 210.
}

test "random crashes hit workers as they compute, and leaders as they negotiate" {
  // Crashes are spread over the time that an interval takes with no faults. In a storm, the other
  // faults put off the negotiation until after that, so this run is milder, with thin ice.
  world = World { rows: 2, columns: 1, intervals: 300, thaw: 1 }
  setup = Setup {
    ..calm(world, Trio { ocean: 1, air: 1, ice: 1 }, :lend, usual_prices),
    links: Links { delay: 3 },
    outages: Outages { rate: 20 },
  }

  var computing = 0, negotiating = 0
  watch(setup, (before, step, after) => if after.crashes > before.crashes {
    if step is :crash(:worker(id)) and before.pending(other => other == :event(:finish(id))) > 0 {
      expect after.pending(other => other == :event(:finish(id))) == 0
      computing += 1
    }

    if step is :crash(:leader(_)) and before.ledger.entries.size == before.ledger.interval() {
      negotiating += 1
    }
  })

  expect computing >= 10 and negotiating >= 10
}

test "a node that's down hears and says nothing, until its downtime is over" {
  var crashed_at = Map<Node, Ticks>(), deaf = Set<Node>()
  watch(stormy(), (before, step, after) => match step {
    :crash(node) => _ = crashed_at.get_or_insert(node, after.now)
    :event(:restart(node)) => if after.now > 0 {
      expect crashed_at.swap_remove(node) == after.now - 25
    }
    :event(event) => if crashed_at.has(event.node()) {
      expect after.cluster == before.cluster and after.agenda.size == before.agenda.size - 1
      expect after.network.traffic == before.network.traffic
      if event is :deliver(_) { deaf.add(event.node()) }
    }
  })

  expect deaf.size == 9  // Each node missed a message.
}

test "a leader that's down misses its report, and has to ask for it again" {
  world = World { rows: 1, columns: 1, intervals: 1 }
  setup = calm(world, Trio { ocean: 1, air: 1, ice: 1 }, :lend, Prices { worker: 0, row: 0 })
  scripted: List<Crash> = [Crash { node: :leader(each(Component.all)), at: 1 }]

  // It restarts at 501, and its order and the report take a tick each.
  expect run(Setup { ..setup, outages: Outages { scripted, downtime: 500 } }).elapsed == 503
}

test "a lost message never arrives, and a repeated one arrives twice" {
  var arrived = 0, traffic = Traffic {}
  watch(stormy(), (_, step, after) => {
    if step is :event(:deliver(_)) { arrived += 1 }
    traffic = after.network.traffic
    expect arrived + after.pending(other => other is :event(:deliver(_)))
      == traffic.sent - traffic.lost + traffic.repeated
  })

  // A fifth are lost, and three in ten of the rest are repeated.
  expect 17 <= 100 * traffic.lost / traffic.sent <= 23
  expect 21 <= 100 * traffic.repeated / traffic.sent <= 27
}

test "a message takes anything from one tick to the longest delay" {
  var delays = Set<Int>()
  watch(
    stormy(),
    (before, _, after) => for item in after.agenda.unordered() {
      if item.order >= before.scheduled and item.step is :event(:deliver(_)) {
        delays.add(item.at - after.now)
      }
    },
  )

  expect delays == Set.of([1, 2, 3])
}

test "random crashes reach the end of a long calculation" {
  // The ice thickens until its calculation takes far longer than a node waits to retry.
  var latest = 0, patience = 0
  watch(Setup { ..stormy(), outages: Outages { rate: 50 } }, (_, _, after) => {
    patience = after.patience
    for item in after.agenda.unordered() {
      if item.step is :crash(_) { latest = max(latest, item.at - after.now) }
    }
  })

  expect latest > 6 * patience
}

test "the seed chooses the network's faults, and also the crashes" {
  setup =
    each(Setup { ..stormy(), outages: Outages {} }, Setup { ..stormy(), links: Links { delay: 1 } })
  expect run(Setup { ..setup, seed: 1 }).elapsed != run(Setup { ..setup, seed: 2 }).elapsed
}
