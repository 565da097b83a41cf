import ./climate { World }
import ./components { trio }
import ./samples { plain_terms }
import ./terms { Prices }

const lending =
  plain_terms(World { rows: 2, columns: 1, intervals: 9 }, :lend, Prices { worker: 5, row: 1 })

// Workers 0 and 1 have the ocean, 2 has the air and 3 has the ice.
fn new_leaders() -> Trio<Leader> {
  plan = Frozen.of(Plan.first(lending.world, Trio { ocean: 2, air: 1, ice: 1 }))
  trio(component => Leader(component, lending, plan))
}

fn Leader.hear(edit self, worker: WorkerId, row_ticks: List<Ticks>) -> List<Action> {
  task = @saved.plan.now.task(worker)
  @receive(:report(Frozen.of(Report {
    interval: 1,
    worker,
    task,
    row_ticks,
    imported: 0,
    final_rows: [],
  })))
}

fn first_message(actions: [Action]) -> ToLeader {
  [:send(:to_leader(_, message)), ..] = actions else panic("expected a message to a leader")
  message
}

test "a leader repeats its order to those who haven't reported, and to all after a crash" {
  var ocean = new_leaders().ocean
  expect ocean.hear(0, [1]) == [] and ocean.hear(0, [1]) == []
  expect ocean.retry() is [:send(:to_worker(1, :order(_)))]
  expect ocean.restart() is [:send(:to_worker(0, :order(_))), :send(:to_worker(1, :order(_)))]
}

test "the slowest settles the bids, and a lender that crashed meanwhile learns the verdict" {
  var leaders = new_leaders()
  _ = leaders.ocean.hear(0, [1])
  ocean_bid = first_message(leaders.ocean.hear(1, [1]))
  air_bid = first_message(leaders.air.hear(2, [1, 1]))
  ice_bid = first_message(leaders.ice.hear(3, [10, 10]))
  expect leaders.air.receive(ocean_bid) == [] and leaders.air.receive(ice_bid) == []
  expect leaders.ice.receive(ocean_bid) == []
  expect leaders.ice.receive(air_bid) is [
    :send(:to_leader(:ocean, :verdict(_))),
    :send(:to_leader(:air, :verdict(_))),
    :send(:to_worker(3, :order(_))),
    :send(:to_worker(1, :order(_))),
  ]

  expect first_message(leaders.ocean.restart()) == ocean_bid
  _ = leaders.ice.restart()
  verdict = first_message(leaders.ice.receive(ocean_bid))
  expect leaders.ocean.receive(verdict) is [:send(:to_worker(0, :order(_)))]
  expect leaders.ocean.receive(verdict) == []
}

test "a crash loses the other leaders' bids, so the slowest waits to hear them again" {
  var leaders = new_leaders()
  _ = leaders.ocean.hear(0, [1])
  ocean_bid = first_message(leaders.ocean.hear(1, [1]))
  air_bid = first_message(leaders.air.hear(2, [1, 1]))
  _ = leaders.ice.hear(3, [10, 10])
  _ = leaders.ice.receive(ocean_bid)
  _ = leaders.ice.restart()
  expect leaders.ice.receive(air_bid) == []
  expect first_message(leaders.ice.receive(ocean_bid)) is :verdict(_)
}
