// All the nodes of a run, with no network between them. The caller decides what happens to each
// next.
import ./climate { Row }
import ./components { Component, Trio, trio }
import ./courses { Course, is_final }
import ./leaders { Leader }
import ./messages { Action, Message }
import ./plans { Plan }
import ./rosters { WorkerId }
import ./terms { Terms }
import ./workers { Worker }

pub type Node = leader(Component) | worker(WorkerId)

pub type Event =
  | deliver(Message)
  | finish(WorkerId)  // its calculation is done
  | retry(Node)
  | restart(Node)  // it starts, with only what it had saved

// Returns the node that the event happens to.
pub fn Event.node(self) -> Node {
  match self {
    :deliver(:to_leader(component, _)) => :leader(component)
    :deliver(:to_worker(worker, _)) | :finish(worker) => :worker(worker)
    :retry(node) | :restart(node) => node
  }
}

// A node may crash, retry or finish at any time, so only what's delivered is limited.
pub spec fn Event.follows(self, course: Course) -> Bool {
  if self is :deliver(message) { course.allows(message) } else { true }
}

pub type Cluster { leaders: Trio<Leader>, workers: List<Worker> }

pub spec fn Cluster.follows(self, course: Course) -> Bool {
  (every component: Component { @leaders.at(component).follows(course, component) })
    and every id, worker in @workers { worker.follows(course, id) }
}

pub fn Cluster.new(terms: Terms, first_plan: Frozen<Plan>) -> Cluster {
  claim every course: Course {
    if course.terms == terms and course.plan(1) == first_plan { result.follows(course) }
  }

  Cluster {
    leaders: trio(component => Leader(component, terms, first_plan)),
    workers: List.filled_by(
      first_plan.now.roster.workers,
      id => Worker(id, terms.world, first_plan),
    ),
  }
}

pub fn Cluster.nodes(self) -> List<Node> {
  Component.all.map(component => Node.leader(component))
    + List.filled_by(@workers.size, id => Node.worker(id))
}

pub fn Cluster.handle(edit self, event: Event) -> List<Action> {
  // This holds for any order of events, so no loss, delay, repeat or crash can take a run off
  // course.
  claim every course: Course {
    if (old self).follows(course) and event.follows(course) {
      @follows(course) and course.allows_all(result)
    }
  }

  match event {
    :deliver(:to_leader(component, message)) => @leaders.at(component).receive(message)
    :deliver(:to_worker(id, message)) => @workers[id].receive(message)
    :finish(id) => @workers[id].finish()
    :retry(:leader(component)) => @leaders.at(component).retry()
    :retry(:worker(id)) => @workers[id].retry()
    :restart(:leader(component)) => @leaders.at(component).restart()
    :restart(:worker(id)) => @workers[id].restart()
  }
}

pub fn Cluster.is_waiting(self, node: Node) -> Bool {
  match node {
    :leader(component) => @leaders.at(component).is_waiting()
    :worker(id) => @workers[id].is_waiting()
  }
}

// Returns the final fields, once all three leaders have them.
pub fn Cluster.fields(self) -> Trio<List<Row>>? {
  claim every course: Course {
    if @follows(course) and result is some(fields) {
      every component: Component {
        is_final(course.terms.world, component, fields.at(component))
      }
    }
  }

  if Component.all.any(component => @is_waiting(:leader(component))) { return none }
  trio(
    component => @leaders.at(component).field() else panic("a leader waits until it has a field")
  )
}
