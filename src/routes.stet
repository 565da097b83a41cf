// Who sends which parcels to whom. A row that changes owner travels the same way as border values
// do, so redistribution is just an exchange whose routes come from two different allocations.
import ./climate { Parcel, Row, World }
import ./components { upstream }
import ./plans { Allocation, Plan, Task }
import ./rosters { WorkerId }

// Sorts parcels by the worker that they go to.
pub fn dispatch(parcels: [Parcel], allocation: Allocation) -> Map<WorkerId, List<Parcel>> {
  // Each worker gets exactly the parcels for the rows that it owns, unchanged.
  claim every worker: WorkerId {
    (result.get(worker) else [])
      == parcels.filter(parcel => allocation.owner(parcel.component, parcel.row) == worker)
  }

  parcels.group_by(parcel => allocation.owner(parcel.component, parcel.row))
}

// Returns the workers whose parcels a task needs. They held its rows, the rows on either side, or
// the same rows of the component upstream.
pub fn senders(world: World, plan: Plan, task: Task) -> Set<WorkerId> {
  var found = Set<WorkerId>()
  for row in task.block.first..task.block.end {
    for near in max(row - 1, 0)..min(row + 2, world.rows) {
      found.add(plan.before.owner(task.component, near))
    }

    found.add(plan.before.owner(upstream(task.component), row))
  }

  found
}

// Adds up the parcels that were sent to a task.
pub fn assemble(world: World, task: Task, parcels: [Parcel]) -> List<Row> {
  require task.block.first <= task.block.end

  // Each cell holds the water that was sent to it, whoever sent it and in whatever order.
  claim result.size == task.block.end - task.block.first
  claim every at, row in result {
    row.component == task.component
      and row.index == task.block.first + at
      and row.cells.size == world.columns
      and every column, water in row.cells { water == sent_to(parcels, row.index, column) }
  }

  var rows = List.filled_by(task.block.end - task.block.first, at => Row {
    component: task.component,
    index: task.block.first + at,
    cells: List.filled(world.columns, 0),
  })

  for done, parcel in parcels {
    invariant every at, row in rows {
      row.component == task.component
        and row.index == task.block.first + at
        and row.cells.size == world.columns
        and every column, water in row.cells {
          water == sent_to(parcels[..done], row.index, column)
        }
    }

    rows[parcel.row - task.block.first].absorb(parcel)
  }

  rows
}

spec fn sent_to(parcels: [Parcel], row: Int, column: Int) -> Int {
  parcels.sum(parcel => if parcel.row == row { parcel.cells.get(column) else 0 } else { 0 })
}

// Returns how much of this water came across a border.
pub fn border_total(parcels: [Parcel]) -> Int {
  parcels.sum(parcel => if parcel.source == parcel.component { 0 } else { parcel.cells.sum() })
}
