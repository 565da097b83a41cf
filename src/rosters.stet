// Which workers serve which component.
import ./components { Component, Trio, trio }

// Workers are numbered from 0.
pub type WorkerId = Size

// Each component's crew is listed in the order of its seats.
pub type Roster { pub readonly workers: Size, pub readonly crews: Trio<List<WorkerId>> }
  // Each worker has exactly one seat, and there are no others.
  claim every worker: Int {
    seats_held(@crews, worker) == if 0 <= worker < @workers { 1 } else { 0 }
  }
  claim @crews.ocean.size + @crews.air.size + @crews.ice.size == @workers

  // No component is left without a worker.
  claim @crews.ocean.size >= 1 and @crews.air.size >= 1 and @crews.ice.size >= 1

spec fn seats_held(crews: Trio<List<WorkerId>>, worker: Int) -> Int {
  crews.ocean.count(held => held == worker)
    + crews.air.count(held => held == worker)
    + crews.ice.count(held => held == worker)
}

pub type CrewSize = Size where it >= 1

// Returns the most of these `workers` that one component can have.
pub fn largest_crew(workers: Size) -> Int {
  claim workers - result == 2  // The other two components keep a worker each.

  workers - (Component.all.size - 1)
}

pub data Post { component: Component, seat: Size }

pub fn Roster.new(sizes: Trio<CrewSize>) -> Roster {
  claim result.sizes() == sizes

  crews = Trio {
    ocean: numbered(0, sizes.ocean),
    air: numbered(sizes.ocean, sizes.air),
    ice: numbered(sizes.ocean + sizes.air, sizes.ice),
  }

  Roster { workers: sizes.ocean + sizes.air + sizes.ice, crews }
}

fn numbered(first: WorkerId, count: Size) -> List<WorkerId> {
  claim result.size == count
  claim every worker: Int {
    result.count(held => held == worker) == if first <= worker < first + count { 1 } else { 0 }
  }

  var crew = List<WorkerId>()
  for seat in 0..count { crew.push(first + seat) }

  crew
}

pub fn Roster.sizes(self) -> Trio<CrewSize> {
  trio(component => CrewSize(@crews.at(component).size))
}

pub fn Roster.post(self, worker: WorkerId) -> Post {
  require worker < @workers
  claim never panics
  claim @crews.at(result.component).get(result.seat) == worker

  prove seats_held(@crews, worker) == 1
  if @crews.ocean.find(worker) is some(seat) { return Post { component: :ocean, seat } }
  if @crews.air.find(worker) is some(seat) { return Post { component: :air, seat } }
  Post { component: :ice, seat: @crews.ice.find(worker) else panic("every worker has a seat") }
}

// A worker can only be found at its post.
pub proof fn one_post(roster: Roster, worker: WorkerId, component: Component, seat: Size) {
  require roster.crews.at(component).get(seat) == worker
  claim worker < roster.workers and roster.post(worker) == Post { component, seat }

  prove seats_held(roster.crews, worker) == 1
}

// A lender gives up its last seats, and a borrower adds seats at its end. Nobody else moves.
pub fn Roster.resized(self, sizes: Trio<CrewSize>) -> Roster {
  require sizes.ocean + sizes.air + sizes.ice == @workers
  claim result.workers == @workers and result.sizes() == sizes
  claim if sizes == @sizes() { result == self }

  // A seat that's kept has the same worker, and a new one goes to a worker from another component.
  claim every component: Component {
    keeps_seats(@crews.at(component), result.crews.at(component))
  }

  var crews = @crews, lent = List<WorkerId>()
  release(edit crews.ocean, sizes.ocean, edit lent)
  release(edit crews.air, sizes.air, edit lent)
  release(edit crews.ice, sizes.ice, edit lent)
  recruit(edit crews.ocean, sizes.ocean, edit lent)
  recruit(edit crews.air, sizes.air, edit lent)
  recruit(edit crews.ice, sizes.ice, edit lent)
  next = Roster { workers: @workers, crews }
  prove every component: Component {
    keeps_seats(@crews.at(component), next.crews.at(component))
  } by {
    spec was = @crews.at(component)
    spec now = next.crews.at(component)
    prove every seat in 0..min(was.size, now.size) { now[seat] == was[seat] }
    prove every seat in was.size..now.size { not was.has(now[seat]) } by {
      one_post(next, now[seat], component, seat)
      if was.find(now[seat]) is some(other) { one_post(next, now[seat], component, other) }
    }
  }

  next
}

pub spec fn keeps_seats(was: [WorkerId], now: [WorkerId]) -> Bool {
  every seat, worker in now {
    if seat < was.size { worker == was[seat] } else { not was.has(worker) }
  }
}

fn release(edit crew: List<WorkerId>, size: Size, edit lent: List<WorkerId>) {
  if crew.size > size { hand_over(edit crew, crew.size - size, edit lent) }
}

fn recruit(edit crew: List<WorkerId>, size: Size, edit lent: List<WorkerId>) {
  if crew.size < size { hand_over(edit lent, size - crew.size, edit crew) }
}

fn hand_over(edit from: List<WorkerId>, count: Size, edit to: List<WorkerId>) {
  require count <= from.size
  claim from == (old from)[..old from.size - count]
  claim to == old to + (old from)[old from.size - count..]
  claim every worker: Int {
    from.count(held => held == worker) + to.count(held => held == worker)
      == (old from).count(held => held == worker) + (old to).count(held => held == worker)
  }

  to.append(from.split_off(from.size - count))
}
