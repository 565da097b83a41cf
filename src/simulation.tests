// These tests watch a simulation step by step. The other tests are only as good as the faults that
// they meet, so most of these check the faults themselves.
import ./climate { World }
import ./setups { calm, ice_age, plans_of, stormy, usual_crews, usual_prices, with_cooldown }
import ./terms { Cooldown }

// Runs to the end, and shows each step with the states before and after it.
fn watch(setup: Setup, look: fn(Simulation, Step, Simulation)) {
  var simulation = Simulation(setup)
  while simulation.cluster.fields() is none {
    before = copy simulation
    next = before.agenda.peek() else panic("the agenda is empty")
    simulation.step()
    look(before, next.step, simulation)
  }
}

fn Simulation.pending(self, is_wanted: fn(Step) -> Bool) -> Size {
  @agenda.unordered().count(item => is_wanted(item.step))
}

// The network.

test "a lost message never arrives, and a repeated one arrives twice" {
  var arrived = 0, traffic = Traffic {}
  watch(stormy(), (_, step, after) => {
    if step is :event(:deliver(_)) { arrived += 1 }
    traffic = after.network.traffic
    expect arrived + after.pending(other => other is :event(:deliver(_)))
      == traffic.sent - traffic.lost + traffic.repeated
  })

  // A fifth are lost, and three in ten of the rest are repeated.
  expect 17 <= 100 * traffic.lost / traffic.sent <= 23
  expect 21 <= 100 * traffic.repeated / traffic.sent <= 27
}

test "a message takes anything from one tick to the longest delay" {
  var delays = Set<Int>()
  watch(
    stormy(),
    (before, _, after) => for item in after.agenda.unordered() {
      if item.order >= before.scheduled and item.step is :event(:deliver(_)) {
        delays.add(item.at - after.now)
      }
    },
  )

  expect delays == Set.of([1, 2, 3])
}

test "the seed chooses the network's faults, and also the crashes" {
  setup =
    each(Setup { ..stormy(), outages: Outages {} }, Setup { ..stormy(), links: Links { delay: 1 } })
  expect run(Setup { ..setup, seed: 1 }).elapsed != run(Setup { ..setup, seed: 2 }).elapsed
}

// Crashes.

test "at a rate of 100, every node is given a crash as each interval begins" {
  setup = Setup { ..stormy(), outages: Outages { rate: 100, downtime: 25 } }
  var intervals = 1
  expect Simulation(setup).pending(step => step is :crash(_)) == 9
  watch(setup, (before, _, after) => if after.ledger.interval() > before.ledger.interval() {
    intervals += 1
    for node in after.cluster.nodes() {
      expect after.pending(step => step == :crash(node))
        == before.pending(step => step == :crash(node)) + 1
    }
  })

  expect intervals == 20
}

test "a long run has about as many crashes as its rate asks for" {
  setup = calm(ice_age, usual_crews, :lend, usual_prices)
  crashes = run(Setup { ..setup, outages: Outages { rate: 20, downtime: 200 } }).crashes
  expect 170 <= crashes <= 250  // A fifth of 15 nodes in 70 intervals is 210.
}

test "random crashes hit workers as they compute, and leaders as they negotiate" {
  // Crashes are spread over the time that an interval takes with no faults. In a storm, the other
  // faults put off the negotiation until after that, so this run is milder, with thin ice.
  world = World { rows: 2, columns: 1, intervals: 300, thaw: 1 }
  setup = Setup {
    ..calm(world, Trio { ocean: 1, air: 1, ice: 1 }, :lend, usual_prices),
    links: Links { delay: 3 },
    outages: Outages { rate: 20 },
  }

  var computing = 0, negotiating = 0
  watch(setup, (before, step, after) => if after.crashes > before.crashes {
    if step is :crash(:worker(id)) and before.pending(other => other == :event(:finish(id))) > 0 {
      expect after.pending(other => other == :event(:finish(id))) == 0
      computing += 1
    }

    if step is :crash(:leader(_)) and before.ledger.entries.size == before.ledger.interval() {
      negotiating += 1
    }
  })

  expect computing >= 10 and negotiating >= 10
}

test "random crashes reach the end of a long calculation" {
  // The ice thickens until its calculation takes far longer than a node waits to retry.
  var latest = 0, patience = 0
  watch(Setup { ..stormy(), outages: Outages { rate: 50 } }, (_, _, after) => {
    patience = after.patience
    for item in after.agenda.unordered() {
      if item.step is :crash(_) { latest = max(latest, item.at - after.now) }
    }
  })

  expect latest > 6 * patience
}

test "a node that's down hears and says nothing, until its downtime is over" {
  var crashed_at = Map<Node, Ticks>(), deaf = Set<Node>()
  watch(stormy(), (before, step, after) => match step {
    :crash(node) => _ = crashed_at.get_or_insert(node, after.now)
    :event(:restart(node)) => if after.now > 0 {
      expect crashed_at.swap_remove(node) == after.now - 25
    }
    :event(event) => if crashed_at.has(event.node()) {
      expect after.cluster == before.cluster and after.agenda.size == before.agenda.size - 1
      expect after.network.traffic == before.network.traffic
      if event is :deliver(_) { deaf.add(event.node()) }
    }
  })

  expect deaf.size == 9  // Each node missed a message.
}

// The clock.

test "leaders that ignore the cooldown are caught by the run's clock, to the tick" {
  setup = calm(ice_age, usual_crews, :lend, usual_prices)
  var starts = List<Ticks>()
  watch(setup, (before, _, after) => if after.ledger.interval() > before.ledger.interval() {
    starts.push(after.now)
  })

  transfers = plans_of(run(setup))
    .filter(plan => plan.transfers_workers())
    .map(plan => starts[plan.interval - 2])
  shortest = List.filled_by(transfers.size - 1, at => transfers[at + 1] - transfers[at]).min()
    else panic("there are transfers")
  expect run_unheeded(setup, shortest) succeeds
  expect run_unheeded(setup, shortest + 1) fails :too_soon
}

// Runs a setup with a cooldown that the leaders aren't told of.
fn run_unheeded(setup: Setup, cooldown: Cooldown) {
  var simulation = Simulation(with_cooldown(setup, cooldown))
  simulation.cluster = Simulation(setup).cluster
  while simulation.cluster.fields() is none { simulation.step() }
}
