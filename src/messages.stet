// What nodes say to each other. Any message may be lost, late or repeated. Each one names its
// interval and states a fact that never changes, so a second copy does no harm.
import ./climate { Parcel, Row, Ticks }
import ./components { Component }
import ./offers { Offer }
import ./plans { Plan, Task }
import ./rosters { WorkerId }

pub type Message = to_worker(WorkerId, ToWorker) | to_leader(Component, ToLeader)

pub type ToWorker =
  | order(Frozen<Plan>)                        // from the leader that the plan gives it
  | shipment(Frozen<Shipment>)                 // from a worker
  | request(interval: Size, sender: WorkerId)  // from a worker that lacks a shipment

pub type ToLeader =
  | report(Frozen<Report>)  // from one of its workers
  | bid(Frozen<Bid>)        // from another leader
  | verdict(Frozen<Plan>)   // from another leader

pub data Shipment { interval: Size, sender: WorkerId, parcels: List<Parcel> }

// Says that a worker has computed an interval and saved the result.
pub data Report {
  interval: Size,
  worker: WorkerId,
  task: Task,
  row_ticks: List<Ticks>,  // what each of its rows took
  imported: Int,           // the water that its rows got across the border
  final_rows: List<Row>,   // empty until the last interval
}

// A component's binding offer, made after it has computed the interval.
pub data Bid { interval: Size, component: Component, offer: Offer }

// All that a node can ask of the world. What it saved while it handled the event is already
// durable.
pub type Action =
  | send(Message)
  | compute(Ticks)  // Tell this worker when it has been busy for so long.
