// Audits the deals of whole runs, by the plain models' costs and by what really moved.
import random
import ./climate { Ticks }
import ./components { Component, Trio, trio }
import ./crashes { Outages }
import ./deals { Negotiation }
import ./forecasts { Lines }
import ./foresight
import ./model
import ./networks { Links }
import ./offers { offer }
import ./plans { Allocation, Plan }
import ./ranges { OneTo4, OneTo9 }
import ./setups {
  calm, ice_age, outcome_of, plans_of, small_ice_age, usual_crews, usual_prices, with_cooldown,
  with_faults, with_forecast,
}
import ./simulation { Run, Setup, run }
import ./terms { Prices, Terms }

// Returns how long a component's slowest worker would take, if its rows cost this much.
fn slowest_worker(allocation: Allocation, component: Component, costs: [List<Int>]) -> Int {
  var loads = List.filled(allocation.roster.workers, 0)
  for row, ticks in costs[Int(component)] { loads[allocation.owner(component, row)] += ticks }
  loads.max() else panic("there are workers")
}

fn interval_ticks(allocation: Allocation, costs: [List<Int>]) -> Int {
  Component.all.map(component => slowest_worker(allocation, component, costs)).max() else 0
}

// Returns the price of the workers that join a component, and of its rows that change hands.
fn price_of_moves(plan: Plan, component: Component, terms: Terms) -> Int {
  var price = 0
  for worker in plan.now.roster.crews.at(component) {
    if plan.before.task(worker).component != component { price += terms.prices.worker }
  }

  for row in 0..terms.world.rows {
    if plan.before.owner(component, row) != plan.now.owner(component, row) {
      price += terms.prices.row
    }
  }

  price
}

fn plain_outlook(lines: Lines, measured: [List<Int>], plan: Plan, terms: Terms) -> Int {
  foresight.outlook(
    foresight.plain(lines),
    measured,
    plan.interval,
    terms.world.intervals,
    Component.all.map(component => Int(plan.before.roster.crews.at(component).size)),
    Component.all.map(component => Int(plan.now.roster.crews.at(component).size)),
    terms.cooldown,
  )
}

// Holds a run's predictions, prices and computing times to the model's costs and to what moved.
// `lines` are those of the forecast, if there's one.
pub fn audit(ran: Run, terms: Terms, lines: Lines? = none) {
  world = terms.world
  costs = model.costs(world.rows, world.columns, world.intervals, world.thaw)
  for done, entry in ran.entries {
    plan = entry.plan
    for component in Component.all {
      expect entry.shares.at(component).computing
        == slowest_worker(plan.now, component, costs[done])
      expect plan.pause(component) == price_of_moves(plan, component, terms)
    }

    if done > 0 { expect plan.before == ran.entries[done - 1].plan.now }
    expect (plan.deal is none) == (plan.now == plan.before)
    deal = plan.deal else continue
    measured = costs[done - 1]
    gain = interval_ticks(plan.before, measured) - interval_ticks(plan.now, measured)
    var saving = gain * (world.intervals - done)
    if lines is some(forecast) and plan.now.roster != plan.before.roster {
      saving = min(saving, plain_outlook(forecast, measured, plan, terms))
    }

    expect deal.saving == saving and deal.saving > deal.cost
    expect deal.cost == Component.all.sum(component => plan.pause(component))
  }
}

test "every saving is predicted from what the rows really took in the interval before" {
  prices = each(usual_prices, Prices { worker: 0, row: 0 }, Prices { worker: 3, row: 20 })
  setup = calm(ice_age, usual_crews, each(:lend, :reshape), prices)
  ran = run(Setup { ..setup, links: Links { delay: 9, loss: 10 }, outages: Outages { rate: 5 } })
  expect plans_of(ran).any(plan => plan.deal is not none)
  audit(ran, setup.terms)
}

test "a deal costs what really moves, and its workers pause for that long" {
  setup = calm(ice_age, usual_crews, :lend, usual_prices)
  ran = run(setup)
  for plan in plans_of(ran) {
    cost = Component.all.sum(component => price_of_moves(plan, component, setup.terms))
    expect (plan.deal?.cost else 0) == cost
  }

  // The order, shipment and report take a tick each, and the bid and verdict may add two more.
  busy = ran.entries.sum(entry => {
    Component.all
        .map(component => entry.plan.pause(component) + entry.shares.at(component).computing)
        .max()
      else 0
  })

  expect busy + 3 * 70 <= ran.elapsed <= busy + 5 * 70
}

test "no worker moves when it costs more than the whole run" {
  ran = run(calm(ice_age, usual_crews, :lend, Prices { worker: 1_000_000, row: 2 }))
  expect plans_of(ran).all(plan => plan.now.roster == plan.before.roster)
}

test "a wrong forecast under faults changes no cell or total, and allows no unpaid transfer" (
  rows: OneTo4,
  thaw: OneTo9,
  sizes: Trio<OneTo4>,
  price: OneTo9,
  seed: u32,
) {
  plain = small_ice_age(rows, thaw, sizes, price)
  world = plain.terms.world
  var lines: Lines = Map(), rng = random.new(seed)
  for _ in 0..rng.below(8) {
    component = rng.choice(Component.all) else panic("there are components")
    lines[(rng.between(1, 16), component)] = List.filled_by(world.rows, _ => Ticks(rng.below(20)))
  }

  setup = with_forecast(plain, lines)
  rough = run(with_faults(setup, seed))
  expect outcome_of(rough) == model.run(world.rows, 2, 14, world.thaw)
  expect plans_of(rough) == plans_of(run(setup))
  audit(rough, setup.terms, lines)
}

test "under any faults, a forecast only counts a saving where workers could be given back" (
  rows: OneTo4,
  thaw: OneTo9,
  sizes: Trio<OneTo4>,
  price: OneTo4,
  cooldown: u8,
  seed: u32,
) {
  plain = with_cooldown(small_ice_age(rows, thaw, sizes, price), cooldown)
  var lines: Lines = Map(), rng = random.new(seed)
  for interval in 1..=14 {
    if rng.below(2) == 0 { lines[(interval, :ice)] = [rng.below(20)] }
  }

  setup = with_forecast(plain, lines)
  rough = run(with_faults(setup, seed))
  expect plans_of(rough) == plans_of(run(setup))
  audit(rough, setup.terms, lines)
}

// Holds each deal to the one that `reshape` would make during a cooldown, or `lend` outside one,
// by the model's costs. Returns the ticks from each transfer to the next.
fn Run.audit_cooldown(self, terms: Terms) -> List<Int> {
  world = terms.world
  costs = model.costs(world.rows, world.columns, world.intervals, world.thaw)
  var now = 0, transferred_at: Int? = none, gaps = List<Int>()
  for done in 1..world.intervals {
    (last, plan, measured) = (@entries[done - 1].plan, @entries[done].plan, costs[done - 1])
    busy = Component.all.map(
      component => price_of_moves(last, component, terms)
        + slowest_worker(last.now, component, measured)
    )
    now += busy.max() else panic("there are components")

    is_cooling = transferred_at is some(then) and now - then < terms.cooldown
    offers = trio(
      component => offer(
        last.now.grids.at(component),
        measured[Int(component)].map(ticks => Ticks(ticks)),
        last.now.roster.workers,
        if is_cooling { :reshape } else { :lend },
        terms.prices,
      )
    )

    negotiation = Negotiation {
      offers,
      remaining: world.intervals - done,
      prospect: last.prospect(offers, terms),
      may_transfer: true,
    }

    expect plan.deal == negotiation.settle()
    if plan.now.roster == plan.before.roster { continue }
    if transferred_at is some(then) { gaps.push(now - then) }
    transferred_at = now
  }

  gaps
}

test "under any faults, a run only reshapes during a cooldown, and lends as usual outside one" (
  rows: OneTo4,
  thaw: OneTo9,
  sizes: Trio<OneTo4>,
  price: OneTo9,
  cooldown: u8,
  has_forecast: Bool,
  seed: u32,
) {
  plain = with_cooldown(small_ice_age(rows, thaw, sizes, price), cooldown)
  world = plain.terms.world
  lines: Lines? = if has_forecast { Map.of_pairs([((12, :ice), [4])]) } else { none }
  setup = if lines is some(given) { with_forecast(plain, given) } else { plain }
  rough = run(with_faults(setup, seed))
  expect outcome_of(rough) == model.run(world.rows, 2, 14, world.thaw)
  expect plans_of(rough) == plans_of(run(setup))
  expect rough.audit_cooldown(setup.terms).all(gap => gap >= cooldown)
  audit(rough, setup.terms, lines)
}

test "a cooldown ends on its tick, whatever rows have moved or time has been lost meanwhile" {
  // The first transfer is in interval 2, and only rows move in 7, 8 and 9. The next is in 10 or 11.
  (cooldown, first_gap) = each((2918, 2918), (2919, 3368))
  setup = with_cooldown(calm(ice_age, usual_crews, :lend, usual_prices), cooldown)
  gaps = run(each(setup, with_faults(setup, 1))).audit_cooldown(setup.terms)
  expect gaps[0] == first_gap and gaps.all(gap => gap >= cooldown)
}
