// Runs a cluster on a simulated clock and network.
import ./climate { Row, Ticks }
import ./clusters { Cluster, Event, Node }
import ./components { Component, Trio }
import ./leaders { Terms }
import ./ledgers { Entry, Ledger, check_water }
import ./messages { Action }
import ./networks { Links, Network, Traffic }
import ./plans { Plan }
import ./rosters { CrewSize }

pub data Setup { terms: Terms, sizes: Trio<CrewSize>, links: Links, seed: Int }

pub data Run {
  entries: List<Entry>,
  fields: Trio<List<Row>>,
  water: Int,
  elapsed: Ticks,
  traffic: Traffic,
}

// Events at the same tick happen in the order that they were scheduled.
type Scheduled { at: Ticks, order: Size, event: Event }

fn is_earlier(a: Scheduled, b: Scheduled) -> Bool { (a.at, a.order) < (b.at, b.order) }

type Simulation {
  cluster: Cluster,
  network: Network,
  ledger: Ledger,
  patience: Ticks,  // how long a node waits before it retries
  now: Ticks = 0,
  agenda: Heap<Scheduled> = Heap(),
  scheduled: Size = 0,
  retrying: Set<Node> = Set(),  // the nodes that have a retry on the agenda
}

pub fn run(setup: Setup) -> Run {
  world = setup.terms.world
  plan = Frozen.of(Plan.first(world, setup.sizes))
  var simulation = Simulation {
    cluster: Cluster(setup.terms, plan),
    network: Network(setup.links, setup.seed),
    ledger: Ledger(world, plan),
    // This allows for a round trip. It grows with the grids, so that a long calculation doesn't
    // cause a flood of retries.
    patience: 2 * setup.links.delay
      + (world.rows * world.columns).ceil_div(plan.now.roster.workers),
  }

  for component in Component.all { simulation.schedule(0, :restart(:leader(component))) }
  loop {
    simulation.step()
    fields = simulation.cluster.fields() else continue
    return Run {
      entries: simulation.ledger.entries,
      water: check_water(world, fields),
      fields,
      elapsed: simulation.now,
      traffic: simulation.network.traffic,
    }
  }
}

fn Simulation.schedule(edit self, delay: Ticks, take event: Event) {
  @agenda.push(Scheduled { at: @now + delay, order: @scheduled, event }, is_earlier)
  @scheduled += 1
}

fn Simulation.step(edit self) {
  next = @agenda.pop(is_earlier) else panic("a leader retries until it has its field")
  @now = next.at
  node = next.event.node()
  if next.event is :retry(_) { _ = @retrying.swap_remove(node) }
  for action in @cluster.handle(next.event) { @perform(node, action) }

  if @cluster.is_waiting(node) and not @retrying.has(node) {
    @retrying.add(node)
    @schedule(@patience, :retry(node))
  }
}

fn Simulation.perform(edit self, node: Node, action: Action) {
  match action {
    :send(message) => {
      @ledger.observe(@now, message)
      for delay in @network.send() { @schedule(delay, :deliver(message)) }
    }
    :compute(ticks) => {
      :worker(id) = node else panic("only workers compute")
      @schedule(ticks, :finish(id))
    }
  }
}
