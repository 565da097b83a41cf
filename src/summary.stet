// Writes up a run for its user.
import unicode { Align, format_table }
import ./climate { Row }
import ./comparison { Score }
import ./components { Component }
import ./ledgers { Entry, Share }
import ./plans { Allocation, Plan }
import ./simulation { Run }

pub fn describe(run: Run) -> Text {
  var sections: List<Text> = [allocations(run.entries), intervals(run.entries), time_spent(run)]
  for component in Component.all { sections.push(field(component, run.fields.at(component))) }
  sections.push("Total water: {run.water}, as at the start\n")
  sections.join("\n")
}

pub fn describe_scores(scores: [Score]) -> Text {
  var rows: List<List<Text>> = [["Policy", "ocean waits", "air waits", "ice waits", "elapsed"]]
  for score in scores {
    waits = Component.all.map(component => "{score.waiting.at(component)}")
    rows.push(["{score.policy}"] + waits + ["{score.elapsed}"])
  }

  format_table(rows, [Align.left] + right_aligned(4))
    + "Every policy gave the same fields and exchanged totals.\n"
}

// Lists the first allocation and each change to it.
fn allocations(entries: [Entry]) -> Text {
  var text = "Allocations (worker:rows)\n"
  for entry in entries {
    plan = entry.plan
    if plan.deal is some(deal) {
      text += "Interval {plan.interval}: {transfers(plan)}; predicted saving {deal.saving}, cost {deal.cost}\n"
    } else if plan.interval == 1 {
      text += "Interval 1: start\n"
    }

    for component in Component.all {
      if plan.interval == 1 or plan.now.grids.at(component) != plan.before.grids.at(component) {
        text += "  {component.name.pad_end(5)}  {blocks(plan.now, component)}\n"
      }
    }
  }

  text
}

fn transfers(plan: Plan) -> Text {
  var moves = List<Text>()
  for worker in 0..plan.now.roster.workers {
    from = plan.before.roster.post(worker).component
    to = plan.now.roster.post(worker).component
    if from != to { moves.push("w{worker} from {from} to {to}") }
  }

  if moves.is_empty() { "only rows move" } else { moves.join(", ") }
}

fn blocks(allocation: Allocation, component: Component) -> Text {
  var words = List<Text>()
  for seat, worker in allocation.roster.crews.at(component) {
    block = allocation.grids.at(component).block(seat)
    words.push(match block.end - block.first {
      0 => "w{worker}:idle"
      1 => "w{worker}:{block.first}"
      else => "w{worker}:{block.first}-{block.end - 1}"
    })
  }

  words.join(" ")
}

fn intervals(entries: [Entry]) -> Text {
  groups = [
    by_component(
      "Workers",
      entries,
      (entry, component) => entry.plan.now.grids.at(component).seats(),
    ),
    by_component("Computing", entries, (entry, component) => entry.shares.at(component).computing),
    by_component("Waiting", entries, (entry, component) => entry.shares.at(component).waiting),
    by_component(
      "Water exported",
      entries,
      (entry, component) => entry.shares.at(component).exported,
    ),
  ]

  labels: List<Text> = ["", "Interval"] + entries.map(entry => "{entry.plan.interval}")
  rows =
    List.filled_by(labels.size, line => [labels[line]] + groups.map(group => "| {group[line]}"))
  format_table(rows, [:right])
}

// Returns the lines of three columns that share a title.
fn by_component(title: Str, entries: [Entry], number: fn(Entry, Component) -> Int) -> List<Text> {
  var rows: List<List<Text>> = [Component.all.map(component => "{component}")]
  for entry in entries {
    rows.push(Component.all.map(component => "{number(entry, component)}"))
  }

  ["{title}"] + format_table(rows, right_aligned(3)).lines().map(line => "{line}")
}

fn time_spent(run: Run) -> Text {
  var rows: List<List<Text>> = [["Ticks", "computing", "regridding", "waiting", "delayed"]]
  for component in Component.all {
    computing = run.entries.sum(entry => entry.shares.at(component).computing)
    regridding = run.entries.sum(entry => entry.plan.pause(component))
    waiting = run.waiting(component)
    delayed = run.elapsed - computing - regridding - waiting
    rows.push(["{component}", "{computing}", "{regridding}", "{waiting}", "{delayed}"])
  }

  traffic = run.traffic
  format_table(rows, [Align.left] + right_aligned(4))
    + "Elapsed: {run.elapsed} ticks\n"
    + "Messages: {traffic.sent} sent, {traffic.lost} lost, {traffic.repeated} repeated\n"
    + "Crashes: {run.crashes}\n"
}

fn field(component: Component, rows: [Row]) -> Text {
  cells = rows.map(row => row.cells.map(water => "{water}"))
  "Final {component} field\n" + format_table(cells, right_aligned(rows[0].cells.size))
}

fn right_aligned(columns: Size) -> List<Align> { List.filled(columns, Align.right) }
