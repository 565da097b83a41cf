import ./components { Trio, trio }
import ./grids { Block }
import ./ranges { OneTo4 }
import ./rosters { CrewSize }
import ./samples { free, negotiate, plain_terms }

test "a worker waits for just those who send to it" (
  sizes: Trio<OneTo4>,
  costs: Trio<[u8; 5]>,
  rows: OneTo4,
) {
  world = World { rows: rows + 1, columns: 1, intervals: 2 }
  first = Plan.first(world, trio(component => CrewSize(sizes.at(component))))
  workers = first.now.roster.workers
  plan = negotiate(first, plain_terms(world, :lend, free), component => {
    costs.at(component)[..world.rows].map(cost => Ticks(cost))
  })

  for sender in 0..workers {
    held = plan.before.task(sender)
    var parcels = List<Parcel>()
    for index in held.block.first..held.block.end {
      parcels.append(world.split(2, world.first_row(held.component, index)))
    }

    shipments = dispatch(parcels, plan.now)
    for receiver in 0..workers {
      expect senders(world, plan, plan.now.task(receiver)).has(sender) == shipments.has(receiver)
    }
  }
}

test "parcels add up to rows, and only those from another component count as exchanged" {
  world = World { rows: 4, columns: 2, intervals: 1 }
  parcels = [
    Parcel { source: :air, component: :air, row: 3, cells: [1, 2] },
    Parcel { source: :ocean, component: :air, row: 2, cells: [30, 40] },
    Parcel { source: :air, component: :air, row: 2, cells: [5, 6] },
  ]

  task = Task { component: :air, block: Block { first: 2, end: 4 } }
  expect assemble(world, task, parcels).map(row => row.cells) == [[35, 46], [1, 2]]
  expect border_total(parcels) == 70
}
