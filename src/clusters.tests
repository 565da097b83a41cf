// Here an adversary takes the place of the network. It has no clock, so it can hold a message back
// for any number of intervals, repeat any message that was ever sent, and crash any node at any
// step.
import random
import ./climate { World }
import ./model
import ./ranges { OneTo3, OneTo7 }
import ./rosters { CrewSize }
import ./samples { plain_terms }
import ./terms { Prices }

type Adversary {
  cluster: Cluster,
  pending: List<Event> = [],
  ever_sent: List<Message> = [],
  plans: Map<Size, Frozen<Plan>> = Map(),
}

fn Adversary.new(world: World, sizes: Trio<CrewSize>) -> Adversary {
  terms = plain_terms(world, :lend, Prices { worker: 1, row: 0 })
  Adversary { cluster: Cluster(terms, Frozen.of(Plan.first(world, sizes))) }
}

fn Adversary.apply(edit self, event: Event) {
  // A crash ends the calculation in progress.
  if event is :restart(:worker(id)) { @pending.retain(other => other != :finish(id)) }
  for action in @cluster.handle(event) {
    match action {
      :compute(_) => if event.node() is :worker(id) { @pending.push(:finish(id)) }
      :send(message) => {
        if message is :to_worker(_, :order(plan)) {
          expect @plans.get_or_insert(plan.interval, plan) == plan  // All leaders agree.
        }

        @pending.push(:deliver(message))
        @ever_sent.push(message)
      }
    }
  }
}

fn Adversary.meddle(edit self, edit rng: random.Rng) {
  node = rng.choice(@cluster.nodes()) else panic("there are nodes")
  roll = rng.below(100)
  if roll < 3 {
    @apply(:restart(node))
  } else if roll < 15 or @pending.is_empty() {
    @apply(:retry(node))
  } else if roll < 25 {
    if rng.choice(@ever_sent) is some(message) { @apply(:deliver(message)) }
  } else {
    event = @pending.swap_remove(rng.below(@pending.size))
    is_lost = roll < 35 and event is :deliver(_)
    if not is_lost { @apply(event) }
  }
}

// Loses every message that's in flight, and then behaves. The run has to end.
fn Adversary.relent(edit self) -> Trio<List<Row>> {
  @pending.retain(event => event is not :deliver(_))
  for _ in 0..20 {
    for node in @cluster.nodes() { @apply(:retry(node)) }
    while @pending.pop() is some(event) { @apply(event) }
    if @cluster.fields() is some(fields) { return fields }
  }

  panic("the nodes are stuck")
}

type Steps = Int where 0 <= it <= 1000

test "whatever the network does, the run ends with the same plans and the model's fields" (
  rows: OneTo7,
  columns: OneTo3,
  sizes: Trio<OneTo3>,
  steps: Steps,
  seed: u32,
) {
  world = World { rows, columns, intervals: 6, thaw: 5 }
  crews = trio(component => CrewSize(sizes.at(component)))
  var calm = Adversary(world, crews), rough = Adversary(world, crews), rng = random.new(seed)
  for _ in 0..steps { rough.meddle(edit rng) }

  fields = rough.relent()
  cells = Component.all.map(
    component => fields.at(component).map(row => row.cells.map(cell => Int(cell)))
  )
  expect cells == model.run(rows, columns, 6, 5).fields
  expect calm.relent() == fields and calm.plans == rough.plans
}

test "the adversary's runs do lend workers, and reach the last interval while it's still meddling" {
  world = World { rows: 7, columns: 2, intervals: 6, thaw: 5 }
  var adversary = Adversary(world, Trio { ocean: 1, air: 2, ice: 3 }), rng = random.new(1)
  for _ in 0..1000 { adversary.meddle(edit rng) }
  expect adversary.plans.size == 6
  expect adversary.plans.count((_, plan) => plan.now.roster != plan.before.roster) >= 2
}
