// What the parcels on a route have to hold, and why those of any senders add up to the same rows.
part of routes

// A way to measure what a row is sent: the water for one cell, or all that came across the border.
pub type Gauge = cell(Size) | imports

spec fn Gauge.fits(self, world: World) -> Bool {
  if self is :cell(column) { column < world.columns } else { true }
}

spec fn Gauge.read(self, parcel: Parcel, component: Component, row: Int) -> Int {
  if parcel.component != component or parcel.row != row { return 0 }
  match self {
    :cell(column) => parcel.cells.get(column) else 0
    :imports => if parcel.source == component { 0 } else { parcel.cells.sum() }
  }
}

spec fn delivered(parcels: [Parcel], component: Component, row: Int, gauge: Gauge) -> Int {
  parcels.sum(parcel => gauge.read(parcel, component, row))
}

spec fn only_if(is_counted: Bool, water: Int) -> Int {
  if is_counted { water } else { 0 }
}

// What a row should get in an interval from the rows that pass `is_source`.
spec fn due(
  world: World,
  interval: Size,
  component: Component,
  row: Size,
  gauge: Gauge,
  is_source: fn(Component, Size) -> Bool,
) -> Int {
  (above, below, across) = (north(row), world.south(row), upstream(component))
  match gauge {
    :cell(column) => only_if(
      is_source(component, row),
      world.kept(interval, component, row, column),
    )
      + only_if(is_source(component, above), world.spreading(interval, component, above, column))
      + only_if(is_source(component, below), world.spreading(interval, component, below, column))
      + only_if(is_source(across, row), world.crossing(interval, across, row, column))
    :imports => only_if(is_source(across, row), world.exported(interval, across, row))
  }
}

// Says that these are a task's rows, as they should be at the end of an interval.
pub spec fn are_right(world: World, interval: Size, task: Task, rows: [Row]) -> Bool {
  rows.size == task.block.end - task.block.first and every at, row in rows {
    row.component == task.component
      and row.index == task.block.first + at
      and world.is_right(interval, row)
  }
}

// Says that these parcels bring each of the receiver's new rows just what it's due from the
// sender's old ones.
pub spec fn is_shipment(
  world: World,
  plan: Plan,
  sender: WorkerId,
  receiver: WorkerId,
  parcels: [Parcel],
) -> Bool {
  opaque

  if not plan.covers(world) or max(sender, receiver) >= plan.now.roster.workers { return false }
  brings(world, plan, plan.now.task(receiver), parcels, other => other == sender)
}

// Says that these parcels are all that's due from the first `done` rows of `held`.
spec fn is_packed(world: World, interval: Size, held: Task, done: Int, parcels: [Parcel]) -> Bool {
  opaque

  every component: Component, row: Size, gauge: Gauge {
    if row < world.rows and gauge.fits(world) {
      delivered(parcels, component, row, gauge) == due(
        world,
        interval,
        component,
        row,
        gauge,
        (from, index) => from == held.component
          and held.block.first <= index < held.block.first + done,
      )
    }
  }
}

spec fn hears_all(
  world: World,
  before: Allocation,
  component: Component,
  row: Size,
  is_heard: fn(WorkerId) -> Bool,
) -> Bool {
  is_heard(before.owner(component, row))
    and is_heard(before.owner(component, north(row)))
    and is_heard(before.owner(component, world.south(row)))
    and is_heard(before.owner(upstream(component), row))
}

// Says that `is_heard` is true of each worker that held a row which the task's rows draw on.
pub spec fn has_sources(
  world: World,
  plan: Plan,
  task: Task,
  is_heard: fn(WorkerId) -> Bool,
) -> Bool {
  every row in task.block.first..task.block.end {
    hears_all(world, plan.before, task.component, row, is_heard)
  }
}

pub spec fn is_complete(
  world: World,
  plan: Plan,
  receiver: WorkerId,
  inbox: Map<WorkerId, Frozen<Shipment>>,
) -> Bool {
  plan.covers(world)
    and receiver < plan.now.roster.workers
    and has_sources(world, plan, plan.now.task(receiver), sender => inbox.has(sender))
    and every sender, shipment in inbox {
      is_shipment(world, plan, sender, receiver, shipment.parcels)
    }
}

pub spec fn are_measured(world: World, interval: Size, task: Task, row_ticks: [Ticks]) -> Bool {
  row_ticks.size == task.block.end - task.block.first and every at, ticks in row_ticks {
    ticks == world.ticks(interval, task.component, task.block.first + at)
  }
}

// The water that a task's rows should get across the border.
pub spec fn imports(world: World, interval: Size, task: Task) -> Int {
  range_list(task.block.first, task.block.end)
    .sum(row => world.exported(interval, upstream(task.component), row))
}

// Says that these parcels bring a task all that it's due from the workers that pass `is_heard`.
spec fn brings(
  world: World,
  plan: Plan,
  task: Task,
  parcels: [Parcel],
  is_heard: fn(WorkerId) -> Bool,
) -> Bool {
  every row: Size, gauge: Gauge {
    if task.has(task.component, row) and gauge.fits(world) {
      delivered(parcels, task.component, row, gauge) == due(
        world,
        plan.interval,
        task.component,
        row,
        gauge,
        (from, index) => is_heard(plan.before.owner(from, index)),
      )
    }
  }
}

proof fn all_is_delivered(
  world: World,
  plan: Plan,
  receiver: WorkerId,
  inbox: Map<WorkerId, Frozen<Shipment>>,
  parcels: [Parcel],
) {
  require is_complete(world, plan, receiver, inbox)

  spec task = plan.now.task(receiver)

  require brings(world, plan, task, parcels, sender => inbox.has(sender))

  claim every row in task.block.first..task.block.end {
    delivered(parcels, task.component, row, :imports)
      == world.exported(plan.interval, upstream(task.component), row)
  }

  claim every row in task.block.first..task.block.end {
    every column in 0..world.columns {
      delivered(parcels, task.component, row, :cell(column))
        == world.mixed(plan.interval, task.component, row, column)
    }
  }
}

proof fn border_by_rows(task: Task, parcels: [Parcel]) {
  require every parcel in parcels { task.has(parcel.component, parcel.row) }
  claim parcels.sum(parcel => if parcel.source == parcel.component {
    0
  } else {
    parcel.cells.sum()
  })
    == range_list(task.block.first, task.block.end)
      .sum(row => delivered(parcels, task.component, row, :imports))

  rows = range_list(task.block.first, task.block.end)
  prove every parcel in parcels {
    rows.sum(row => Gauge.imports.read(parcel, task.component, row))
      == Gauge.imports.read(parcel, task.component, parcel.row)
  } by {
    sum_differs_at(
      rows,
      parcel.row - task.block.first,
      row => Gauge.imports.read(parcel, task.component, row),
      _ => 0,
    )
  }

  sum_by_rows_or_columns(
    parcels,
    rows,
    (parcel, row) => Gauge.imports.read(parcel, task.component, row),
    parcel => if parcel.source == parcel.component { 0 } else { parcel.cells.sum() },
    row => delivered(parcels, task.component, row, :imports),
  )
}

proof fn one_more_row(
  world: World,
  interval: Size,
  held: Task,
  done: Size,
  parcels: [Parcel],
  more: [Parcel],
) {
  require held.block.first + done < world.rows, is_packed(world, interval, held, done, parcels)
  require world.is_split(interval, held.component, held.block.first + done, more)
  claim is_packed(world, interval, held, done + 1, parcels + more)

  prove every component: Component, row: Size, gauge: Gauge {
    if row < world.rows and gauge.fits(world) {
      delivered(parcels + more, component, row, gauge) == due(
        world,
        interval,
        component,
        row,
        gauge,
        (from, index) => from == held.component
          and held.block.first <= index < held.block.first + done + 1,
      )
    }
  } by {
    one_row_supplies(
      world,
      interval,
      held.component,
      held.block.first + done,
      more,
      component,
      row,
      gauge,
    )
    prove delivered(parcels + more, component, row, gauge)
      == delivered(parcels, component, row, gauge) + delivered(more, component, row, gauge)
  }
}

proof fn share_is_shipment(
  world: World,
  plan: Plan,
  sender: WorkerId,
  receiver: WorkerId,
  parcels: [Parcel],
  share: [Parcel],
) {
  require plan.covers(world), sender < plan.now.roster.workers

  spec held = plan.before.task(sender)

  require is_packed(world, plan.interval, held, held.block.end - held.block.first, parcels)
  require every parcel in parcels { parcel.row < world.rows }
  require share.size > 0,
    share == parcels.filter(parcel => plan.now.owner(parcel.component, parcel.row) == receiver)

  claim is_shipment(world, plan, sender, receiver, share)

  prove plan.now.owner(share[0].component, share[0].row) == receiver
  one_owner(plan.now, share[0].component, share[0].row, 0)
  task = plan.now.task(receiver)
  prove every row: Size, gauge: Gauge {
    if task.has(task.component, row) and gauge.fits(world) {
      delivered(share, task.component, row, gauge) == due(
        world,
        plan.interval,
        task.component,
        row,
        gauge,
        (from, index) => plan.before.owner(from, index) == sender,
      )
    }
  } by {
    prove row < world.rows
    one_owner(plan.now, task.component, row, receiver)
    one_owner(plan.before, task.component, row, sender)
    one_owner(plan.before, task.component, north(row), sender)
    one_owner(plan.before, task.component, world.south(row), sender)
    one_owner(plan.before, upstream(task.component), row, sender)
    filter_sum(
      parcels,
      parcel => plan.now.owner(parcel.component, parcel.row) == receiver,
      parcel => gauge.read(parcel, task.component, row),
    )
    prove delivered(share, task.component, row, gauge)
      == delivered(parcels, task.component, row, gauge)
  }
}

proof fn one_row_supplies(
  world: World,
  interval: Size,
  source: Component,
  at: Size,
  parcels: [Parcel],
  component: Component,
  row: Size,
  gauge: Gauge,
) {
  require world.is_split(interval, source, at, parcels)
  require at < world.rows, row < world.rows, gauge.fits(world)
  claim delivered(parcels, component, row, gauge)
    == due(world, interval, component, row, gauge, (from, index) => from == source and index == at)

  prove delivered(parcels, component, row, gauge)
    == gauge.read(parcels[0], component, row)
      + gauge.read(parcels[1], component, row)
      + gauge.read(parcels[2], component, row)
      + gauge.read(parcels[3], component, row)
}
