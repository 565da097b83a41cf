// Why the workers' imports add up to the same total, however the rows are divided among them.
part of ledgers

// The rows of a component that are in a task, and no others, count toward its imports.
proof fn imports_by_rows(world: World, interval: Size, task: Task, component: Component) {
  require task.block.first <= task.block.end <= world.rows
  claim range_list(0, world.rows)
      .sum(row => import_if(task.has(component, row), world, interval, component, row))
    == if task.component == component { imports(world, interval, task) } else { 0 }

  range_list_join(0, task.block.first, world.rows)
  range_list_join(task.block.first, task.block.end, world.rows)
}

spec fn import_if(
  is_counted: Bool,
  world: World,
  interval: Size,
  component: Component,
  row: Size,
) -> Int {
  if is_counted { world.exported(interval, upstream(component), row) } else { 0 }
}

// With a report from every worker, each row is counted once.
proof fn counted_once(
  world: World,
  plan: Plan,
  reports: Map<WorkerId, Timed>,
  component: Component,
  row: Size,
) {
  require plan.covers(world), row < world.rows, reports.size >= plan.now.roster.workers
  require every worker, timed in reports {
    worker < plan.now.roster.workers and timed.report.task == plan.now.task(worker)
  }

  claim reports.entry_list().sum(
    entry => import_if(
      entry.value.report.task.has(component, row),
      world,
      plan.interval,
      component,
      row,
    )
  ) == world.exported(plan.interval, upstream(component), row)

  entries = reports.entry_list()
  owner = plan.now.owner(component, row)
  one_owner(plan.now, component, row, 0)
  pigeonhole_in_range(entries, entry => entry.key, 0, plan.now.roster.workers)
  prove every entry in entries {
    entry.value.report.task.has(component, row) == (entry.key == owner)
  } by {
    one_owner(plan.now, component, row, entry.key)
  }

  prove any entry in entries { entry.key == owner }
  if entries.find_where(entry => entry.key == owner) is some(at) {
    sum_differs_at(
      entries,
      at,
      entry => import_if(
        entry.value.report.task.has(component, row),
        world,
        plan.interval,
        component,
        row,
      ),
      _ => 0,
    )
  }
}

proof fn imports_add_up(
  world: World,
  plan: Plan,
  reports: Map<WorkerId, Timed>,
  component: Component,
) {
  require plan.covers(world), reports.size >= plan.now.roster.workers
  require every worker, timed in reports {
    worker < plan.now.roster.workers
      and timed.report.task == plan.now.task(worker)
      and timed.report.imported == imports(world, plan.interval, timed.report.task)
  }

  claim reports.entry_list().sum(entry => entry.value.imported_by(component))
    == world.all_exported(plan.interval, upstream(component))

  entries = reports.entry_list()
  rows = range_list(0, world.rows)
  prove every entry in entries {
    entry.value.imported_by(component) == rows.sum(
      row => import_if(
        entry.value.report.task.has(component, row),
        world,
        plan.interval,
        component,
        row,
      )
    )
  } by {
    imports_by_rows(world, plan.interval, entry.value.report.task, component)
  }

  prove every row in rows {
    world.exported(plan.interval, upstream(component), row) == entries.sum(
      entry => import_if(
        entry.value.report.task.has(component, row),
        world,
        plan.interval,
        component,
        row,
      )
    )
  } by {
    counted_once(world, plan, reports, component, row)
  }

  tasks_or_rows(world, plan.interval, entries, component)
}

// Adding up by reports and then by rows gives the same as adding up the other way around.
proof fn tasks_or_rows(
  world: World,
  interval: Size,
  entries: [MapEntry<WorkerId, Timed>],
  component: Component,
) {
  spec rows = range_list(0, world.rows)
  claim entries.sum(
    entry => rows.sum(
      row => import_if(entry.value.report.task.has(component, row), world, interval, component, row)
    )
  )
    == rows.sum(
      row => entries.sum(
        entry => import_if(
          entry.value.report.task.has(component, row),
          world,
          interval,
          component,
          row,
        )
      )
    )

  if entries.size > 0 {
    tasks_or_rows(world, interval, entries[..entries.size - 1], component)
  }
}

spec fn Timed.imported_by(self, component: Component) -> Int {
  if @report.task.component == component { @report.imported } else { 0 }
}

proof fn one_report_each(reports: Map<WorkerId, Timed>, workers: Size) {
  claim if every worker, _ in reports { worker < workers } { reports.size <= workers }

  if every worker, _ in reports { worker < workers } {
    pigeonhole_in_range(reports.entry_list(), entry => entry.key, 0, workers)
  }
}

pub proof fn entries_pay(course: Course, ledger: Ledger) {
  require ledger.follows(course)
  claim are_justified(ledger.entries, course.terms)

  entries = ledger.entries
  prove every at in 1..entries.size { entries[at].is_justified(entries[at - 1], course.terms) } by {
    plans_pay(course, entries[at - 1].plan, entries[at].plan)
  }
}
