// Runs a cluster on a simulated clock and network.
import random
import ./climate { Row, Ticks, Timings }
import ./clusters { Cluster, Event, Node }
import ./components { Component, Trio }
import ./cooldowns { are_spaced, count_down, entries_cool }
import ./courses { Course, is_final }
import ./crashes { Outages }
import ./ledgers { Entry, Ledger, are_justified, are_timings_of, check_water, entries_pay }
import ./messages { Action }
import ./networks { Links, Network, Traffic }
import ./plans { Plan }
import ./rosters { CrewSize }
import ./terms { Terms }

pub data Setup {
  terms: Terms,
  sizes: Trio<CrewSize>,
  links: Links,
  outages: Outages = Outages {},
  seed: Int,
  keeps_timings: Bool = false,  // They can take far more memory than the rest of a run.
}

// The network, the crashes and the seed have no part in this.
pub spec fn Setup.course(self) -> Course { Course { terms: @terms, sizes: @sizes } }

pub data Run {
  entries: List<Entry>,
  timings: List<Timings>,  // for each interval, if the setup keeps them
  fields: Trio<List<Row>>,
  water: Int,
  elapsed: Ticks,
  traffic: Traffic,
  crashes: Size,
}

pub fn Run.waiting(self, component: Component) -> Int {
  @entries.sum(entry => entry.shares.at(component).waiting)
}

// Events at the same tick happen in the order that they were scheduled.
type Scheduled { at: Ticks, order: Size, step: Step }
type Step = event(Event) | crash(Node)

fn is_earlier(a: Scheduled, b: Scheduled) -> Bool { (a.at, a.order) < (b.at, b.order) }

type Simulation {
  cluster: Cluster,
  network: Network,
  ledger: Ledger,
  outages: Outages,
  crash_rng: random.Rng,
  patience: Ticks,  // how long a node waits before it retries
  now: Ticks = 0,
  agenda: Heap<Scheduled> = Heap(),
  scheduled: Size = 0,
  retrying: Set<Node> = Set(),  // the nodes that have a retry on the agenda
  down: Set<Node> = Set(),
  crashes: Size = 0,
}

spec fn Simulation.follows(self, course: Course) -> Bool {
  @cluster.follows(course)
    and @ledger.follows(course)
    and every item in @agenda.items() { item.step.follows(course) }
}

spec fn Step.follows(self, course: Course) -> Bool {
  if self is :event(event) { event.follows(course) } else { true }
}

pub fn run(setup: Setup) -> Run {
  // Whatever the policy, the crews and the faults, the fields are those of the undivided climate.
  claim if succeeds {
    every component: Component {
      is_final(setup.terms.world, component, result.fields.at(component))
    }
  }

  // So are the exchanged totals, and the plans are the ones that the terms and the crews decide.
  claim if succeeds { result.entries.size == setup.terms.world.intervals }
  claim if succeeds {
    every at, entry in result.entries {
      entry.plan.interval == at + 1 and entry.follows(setup.course())
    }
  }

  // So are the timings.
  claim if succeeds and setup.keeps_timings {
    result.timings.size == setup.terms.world.intervals
      and are_timings_of(setup.terms.world, result.timings)
  }

  // No worker or row moves unless that's predicted to pay, by what the rows had just taken.
  claim if succeeds { are_justified(result.entries, setup.terms) }

  // Transfers are never less than the cooldown apart, and no cooldown lasts longer than that.
  claim if succeeds {
    are_spaced(result.entries, setup.terms.world, setup.terms.cooldown)
      and count_down(result.entries, setup.terms.world, setup.terms.cooldown)
  }

  // No run is reported unless its water has been checked.
  claim if succeeds {
    any check_water(world, fields) returned water {
      world == setup.terms.world and fields == result.fields and water == result.water
    }
  }

  var simulation = Simulation(setup)
  loop {
    invariant simulation.follows(setup.course())

    simulation.step()
    fields = simulation.cluster.fields() else continue
    simulation.ledger.check_complete()
    proof entries_pay(setup.course(), simulation.ledger)
    proof entries_cool(setup.course(), simulation.ledger.entries)
    return Run {
      entries: simulation.ledger.entries,
      timings: simulation.ledger.timings,
      water: check_water(setup.terms.world, fields),
      fields,
      elapsed: simulation.now,
      traffic: simulation.network.traffic,
      crashes: simulation.crashes,
    }
  }
}

fn Simulation.new(setup: Setup) -> Simulation {
  claim result.follows(setup.course()) and result.ledger.keeps_timings == setup.keeps_timings

  world = setup.terms.world
  plan = Frozen.of(Plan.first(world, setup.sizes))
  var simulation = Simulation {
    cluster: Cluster(setup.terms, plan),
    network: Network(setup.links, setup.seed),
    ledger: Ledger(setup.terms, plan, keeps_timings: setup.keeps_timings),
    outages: setup.outages,
    crash_rng: random.stream(setup.seed, 1),
    // This allows for a round trip. It grows with the grids, so that a long calculation doesn't
    // cause a flood of retries.
    patience: 2 * setup.links.delay
      + (world.rows * world.columns).ceil_div(plan.now.roster.workers),
  }

  for component in Component.all { simulation.schedule(0, :event(:restart(:leader(component)))) }
  for crash in setup.outages.scripted { simulation.schedule(crash.at, :crash(crash.node)) }
  simulation.draw_crashes()
  simulation
}

fn Simulation.schedule(edit self, at: Ticks, take step: Step) {
  claim every course: Course {
    if (old self).follows(course) and (old step).follows(course) { @follows(course) }
  }

  @agenda.push(Scheduled { at, order: @scheduled, step }, is_earlier)
  @scheduled += 1
}

fn Simulation.step(edit self) {
  claim every course: Course {
    if (old self).follows(course) and succeeds { @follows(course) }
  }

  next = @agenda.pop(is_earlier) else panic("a leader retries until it has its field")
  @now = next.at
  interval = @ledger.interval()
  match next.step {
    :event(event) => @handle(event)
    :crash(node) => @crash(node)
  }

  if @ledger.interval() > interval { @draw_crashes() }
}

fn Simulation.handle(edit self, event: Event) {
  claim every course: Course {
    if (old self).follows(course) and event.follows(course) and succeeds { @follows(course) }
  }

  node = event.node()
  if event is :restart(_) { _ = @down.swap_remove(node) }
  if event is :retry(_) { _ = @retrying.swap_remove(node) }
  if @down.has(node) { return }
  for action in @cluster.handle(event) { @perform(node, action) }

  if @cluster.is_waiting(node) and not @retrying.has(node) {
    @retrying.add(node)
    @schedule(@now + @patience, :event(:retry(node)))
  }
}

// The node's calculation stops, and it hears nothing until it restarts. What it has already sent is
// still on its way.
fn Simulation.crash(edit self, node: Node) {
  claim every course: Course {
    if (old self).follows(course) { @follows(course) }
  }

  if @down.has(node) { return }
  @down.add(node)
  @crashes += 1
  if node is :worker(id) {
    @agenda.retain(item => item.step != :event(:finish(id)), is_earlier)
  }

  @schedule(@now + @outages.downtime, :event(:restart(node)))
}

// Spreads the new interval's crashes over roughly the time that it would take without them, with
// enough to spare that some land in the negotiation at its end.
fn Simulation.draw_crashes(edit self) {
  claim every course: Course {
    if (old self).follows(course) { @follows(course) }
  }

  var span = 3 * @patience
  if @ledger.entries.last() is some(entry) {
    span += max(
      entry.shares.ocean.computing,
      max(entry.shares.air.computing, entry.shares.ice.computing),
    )
  }

  for crash in @outages.draw(@cluster.nodes(), @now, span, edit @crash_rng) {
    @schedule(crash.at, :crash(crash.node))
  }
}

fn Simulation.perform(edit self, node: Node, action: Action) {
  claim every course: Course {
    if (old self).follows(course) and course.allows_all([action]) and succeeds { @follows(course) }
  }

  match action {
    :send(message) => {
      @ledger.observe(@now, message)
      for delay in @network.send() { @schedule(@now + delay, :event(:deliver(message))) }
    }
    :compute(ticks) => {
      :worker(id) = node else panic("only workers compute")
      @schedule(@now + ticks, :event(:finish(id)))
    }
  }
}
