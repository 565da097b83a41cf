// Lemmas about the ledger. Most show that the workers' imports add up to the same total, however
// the rows are divided among them.
part of ledgers

spec fn Timed.imported_by(self, component: Component) -> Int {
  if @report.task.component == component { @report.imported } else { 0 }
}

// One row's part in what a report should have imported.
spec fn Timed.due(self, world: World, component: Component, row: Size) -> Int {
  if not @report.task.has(component, row) { return 0 }
  world.exported(@report.interval, upstream(component), row)
}

// Says that every worker has reported its task in the plan, with the right imports.
spec fn is_full(world: World, plan: Plan, reports: Map<WorkerId, Timed>) -> Bool {
  plan.covers(world)
    and reports.size >= plan.now.roster.workers
    and every worker, timed in reports {
      worker < plan.now.roster.workers
        and timed.report.interval == plan.interval
        and timed.report.task == plan.now.task(worker)
        and timed.report.imported == imports(world, plan.interval, timed.report.task)
    }
}

proof fn imports_add_up(
  world: World,
  plan: Plan,
  reports: Map<WorkerId, Timed>,
  component: Component,
) {
  require is_full(world, plan, reports)
  claim reports.entry_list().sum(entry => entry.value.imported_by(component))
    == world.all_exported(plan.interval, upstream(component))

  entries = reports.entry_list()
  rows = range_list(0, world.rows)
  prove every entry in entries {
    entry.value.imported_by(component) == rows.sum(row => entry.value.due(world, component, row))
  } by {
    imports_by_rows(world, entry.value, component)
  }

  prove every row in rows {
    world.exported(plan.interval, upstream(component), row)
      == entries.sum(entry => entry.value.due(world, component, row))
  } by {
    counted_once(world, plan, reports, component, row)
  }

  sums_swap(world, entries, component)
}

proof fn imports_by_rows(world: World, timed: Timed, component: Component) {
  spec task = timed.report.task

  require task.block.first <= task.block.end <= world.rows
  require timed.report.imported == imports(world, timed.report.interval, task)

  claim timed.imported_by(component)
    == range_list(0, world.rows).sum(row => timed.due(world, component, row))

  range_list_join(0, task.block.first, world.rows)
  range_list_join(task.block.first, task.block.end, world.rows)
}

proof fn counted_once(
  world: World,
  plan: Plan,
  reports: Map<WorkerId, Timed>,
  component: Component,
  row: Size,
) {
  require is_full(world, plan, reports), row < world.rows
  claim reports.entry_list().sum(entry => entry.value.due(world, component, row))
    == world.exported(plan.interval, upstream(component), row)

  entries = reports.entry_list()
  owner = plan.now.owner(component, row)
  one_owner(plan.now, component, row, 0)
  pigeonhole_in_range(entries, entry => entry.key, 0, plan.now.roster.workers)
  prove every entry in entries {
    entry.value.report.task.has(component, row) == (entry.key == owner)
  } by {
    one_owner(plan.now, component, row, entry.key)
  }
}

proof fn sums_swap(world: World, entries: [MapEntry<WorkerId, Timed>], component: Component) {
  spec rows = range_list(0, world.rows)
  claim entries.sum(entry => rows.sum(row => entry.value.due(world, component, row)))
    == rows.sum(row => entries.sum(entry => entry.value.due(world, component, row)))

  if entries.size > 0 { sums_swap(world, entries[..entries.size - 1], component) }
}

proof fn one_report_each(reports: Map<WorkerId, Timed>, workers: Size) {
  claim if every worker, _ in reports { worker < workers } { reports.size <= workers }

  if every worker, _ in reports { worker < workers } {
    pigeonhole_in_range(reports.entry_list(), entry => entry.key, 0, workers)
  }
}

pub proof fn entries_pay(course: Course, ledger: Ledger) {
  require ledger.follows(course)
  claim are_justified(ledger.entries, course.terms)

  entries = ledger.entries
  prove every at in 1..entries.size { entries[at].is_justified(entries[at - 1], course.terms) } by {
    plans_pay(course, entries[at - 1].plan, entries[at].plan)
  }
}
