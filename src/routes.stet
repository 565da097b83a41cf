// Who sends which parcels to whom. A row that changes owner travels the same way as border values
// do, so redistribution is just an exchange whose routes come from two different allocations.
part supplies

import ./climate { Parcel, Row, Ticks, World, advances_rightly, is_advanced, north }
import ./components { Component, upstream }
import ./messages { Shipment }
import ./plans { Allocation, Plan, Task, one_owner }
import ./rosters { WorkerId }

// Splits the rows that a worker held when the plan's interval began, and sorts the parcels by the
// worker that they go to.
pub fn pack(
  world: World,
  plan: Plan,
  sender: WorkerId,
  rows: [Row],
) -> Map<WorkerId, List<Parcel>> {
  // Each worker that's sent anything gets just what its rows are due from the sender's.
  spec is_sound = plan.covers(world)
    and sender < plan.before.roster.workers
    and are_right(world, plan.interval - 1, plan.before.task(sender), rows)
  claim if is_sound {
    every receiver, parcels in result { is_shipment(world, plan, sender, receiver, parcels) }
  }

  var parcels = List<Parcel>()
  for done, row in rows {
    invariant if is_sound {
      is_packed(world, plan.interval, plan.before.task(sender), done, parcels)
    }

    more = world.split(plan.interval, row)
    proof if is_sound {
      one_more_row(world, plan.interval, plan.before.task(sender), done, parcels, more)
    }

    parcels.append(more)
  }

  shares = dispatch(parcels, plan.now)
  prove every receiver, share in shares {
    if is_sound { is_shipment(world, plan, sender, receiver, share) }
  } by {
    share_is_shipment(world, plan, sender, receiver, parcels, share)
  }

  shares
}

// Sorts parcels by the worker that they go to.
pub fn dispatch(parcels: [Parcel], allocation: Allocation) -> Map<WorkerId, List<Parcel>> {
  // Each worker gets exactly the parcels for the rows that it owns, unchanged.
  claim every worker: WorkerId {
    (result.get(worker) else [])
      == parcels.filter(parcel => allocation.owner(parcel.component, parcel.row) == worker)
  }

  claim every _, share in result { not share.is_empty() }

  parcels.group_by(parcel => allocation.owner(parcel.component, parcel.row))
}

// Returns the workers whose parcels a task needs. They held its rows, the rows on either side, or
// the same rows of the component upstream.
pub fn senders(world: World, plan: Plan, task: Task) -> Set<WorkerId> {
  spec is_inside = plan.covers(world) and task.block.end <= world.rows
  claim if is_inside { has_sources(world, plan, task, sender => result.has(sender)) }

  var found = Set<WorkerId>()
  for row in task.block.first..task.block.end {
    invariant if is_inside {
      every done in task.block.first..row {
        hears_all(world, plan.before, task.component, done, sender => found.has(sender))
      }
    }

    found.add(plan.before.owner(task.component, max(row - 1, 0)))
    found.add(plan.before.owner(task.component, row))
    found.add(plan.before.owner(task.component, min(row + 1, world.rows - 1)))
    found.add(plan.before.owner(upstream(task.component), row))
  }

  found
}

// A worker's part in an interval. `imported` is the water that its rows got across the border.
pub data Work { rows: List<Row>, row_ticks: List<Ticks>, imported: Int }

// Computes a worker's new rows from the shipments that it has, which are listed by sender.
pub fn work(
  world: World,
  plan: Plan,
  receiver: WorkerId,
  inbox: Map<WorkerId, Frozen<Shipment>>,
) -> Work {
  // Given what `pack` made for it at each of its `senders`, the worker gets the undivided climate's
  // cells and border values, whatever the plan's two allocations and whatever the order of arrival.
  spec is_sound = is_complete(world, plan, receiver, inbox)
  claim if is_sound {
    are_right(world, plan.interval, plan.now.task(receiver), result.rows)
      and are_measured(world, plan.interval, plan.now.task(receiver), result.row_ticks)
      and result.imported == imports(world, plan.interval, plan.now.task(receiver))
  }

  task = plan.now.task(receiver)
  var parcels = List<Parcel>()
  for _, shipment in inbox {
    invariant if is_sound {
      brings(world, plan, task, parcels, other => inbox.has(other) and not _rest.has(other))
    }

    parcels.extend(shipment.parcels)
  }

  var rows = assemble(world, task, parcels), row_ticks = List<Ticks>()
  spec mixed = rows
  proof if is_sound { all_is_delivered(world, plan, receiver, inbox, parcels) }
  prove every row in mixed {
    if is_sound { world.is_mixed(plan.interval, row) }
  } by {
    prove every column, water in row.cells {
      water == delivered(parcels, task.component, row.index, :cell(column))
    }
  }

  for at in 0..rows.size {
    invariant rows.size == mixed.size and row_ticks.size == at and rows[at..] == mixed[at..]
    invariant every done in 0..at { is_advanced(mixed[done], rows[done], row_ticks[done]) }

    row_ticks.push(rows[at].advance())
  }

  prove every at, row in rows {
    if is_sound {
      world.is_right(plan.interval, row)
        and row_ticks[at] == world.ticks(plan.interval, task.component, task.block.first + at)
    }
  } by {
    advances_rightly(world, plan.interval, mixed[at], row, row_ticks[at])
  }

  proof border_by_rows(task, parcels)
  Work { rows, row_ticks, imported: border_total(parcels) }
}

// Adds up the parcels that were sent to a task.
pub fn assemble(world: World, task: Task, parcels: [Parcel]) -> List<Row> {
  require task.block.first <= task.block.end

  // Each cell holds the water that was sent to it, whoever sent it and in whatever order.
  claim every parcel in parcels { task.has(parcel.component, parcel.row) }
  claim result.size == task.block.end - task.block.first
  claim every at, row in result {
    row.component == task.component
      and row.index == task.block.first + at
      and row.cells.size == world.columns
      and every column, water in row.cells { water == sent_to(parcels, row.index, column) }
  }

  var rows = List.filled_by(task.block.end - task.block.first, at => Row {
    component: task.component,
    index: task.block.first + at,
    cells: List.filled(world.columns, 0),
  })

  for done, parcel in parcels {
    invariant every at, row in rows {
      row.component == task.component
        and row.index == task.block.first + at
        and row.cells.size == world.columns
        and every column, water in row.cells {
          water == sent_to(parcels[..done], row.index, column)
        }
    }

    rows[parcel.row - task.block.first].absorb(parcel)
  }

  rows
}

spec fn sent_to(parcels: [Parcel], row: Int, column: Int) -> Int {
  parcels.sum(parcel => if parcel.row == row { parcel.cells.get(column) else 0 } else { 0 })
}

// Returns how much of this water came across a border.
pub fn border_total(parcels: [Parcel]) -> Int {
  parcels.sum(parcel => if parcel.source == parcel.component { 0 } else { parcel.cells.sum() })
}
