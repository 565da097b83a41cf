// A plain model of a deal's outlook, as README.md defines it. It calls nothing of the program's,
// and numbers the components as model.tests does.
import ./forecasts { Lines }

// `ticks` has a number for each row, or one for every row.
pub data Line { interval: Int, part: Int, ticks: List<Int> }

pub fn plain(lines: Lines) -> List<Line> {
  lines.map((key, ticks) => Line {
    interval: key.0,
    part: Int(key.1),
    ticks: ticks.map(each => Int(each)),
  })
}

// `measured` is what each component's rows took in the interval before `first`.
pub fn outlook(
  lines: [Line],
  measured: [List<Int>],
  first: Int,
  last: Int,
  present: [Int],
  proposed: [Int],
  cooldown: Int = 0,
) -> Int {
  var total = 0, elapsed = 0, highest = 0
  for interval in first..=last {
    costs = List.filled_by(3, part => expected(lines, interval, part, measured[part]))
    total += length(costs, present) - length(costs, proposed)
    elapsed += length(costs, proposed)
    if elapsed >= cooldown or interval == last { highest = max(highest, total) }
  }

  highest
}

fn expected(lines: [Line], interval: Int, part: Int, measured: [Int]) -> List<Int> {
  started = lines.filter(line => line.part == part and line.interval <= interval)
  line = started.max_by(each => each.interval) else return measured
  List.filled_by(measured.size, row => line.ticks[if line.ticks.size == 1 { 0 } else { row }])
}

fn length(costs: [List<Int>], sizes: [Int]) -> Int {
  List.filled_by(3, part => fastest(costs[part], sizes[part])).max() else panic("there are three")
}

// Tries every way to cut the rows.
pub fn fastest(costs: [Int], seats: Int) -> Int {
  var best = costs.sum()
  if seats == 1 { return best }
  for cut in 1..costs.size {
    best = min(best, max(costs[..cut].sum(), fastest(costs[cut..], seats - 1)))
  }

  best
}
