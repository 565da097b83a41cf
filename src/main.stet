// Reads the command line, runs the simulation and prints a report.
import cli
import io
import ./climate { Amount, Positive, World }
import ./comparison
import ./components { Trio }
import ./crashes { Crash, Outages }
import ./forecast_files
import ./forecasts { Forecast, Lines }
import ./networks { Links, LossPercent, Percent }
import ./reports
import ./simulation { Setup }
import ./summary
import ./terms { Cooldown, Policy, Prices, Terms }

type Report = summary | timings | transfers

// Simulates ocean, air and ice models that lend each other workers. Times are in simulated ticks.
data Options {
  rows: Positive = 32,        // rows in each component's grid
  columns: Positive = 12,     // cells in each row
  intervals: Positive = 40,   // how many exchanges the run has
  thaw: Positive?,            // end the ice age at this interval
  ocean: Positive = 6,        // the ocean's workers at the start
  air: Positive = 4,          // the air's workers at the start
  ice: Positive = 2,          // the ice's workers at the start
  policy: Policy = :lend,     // what may change between intervals
  worker_cost: Amount = 100,  // ticks to transfer a worker
  row_cost: Amount = 2,       // ticks to give a row a new owner
  cooldown: Cooldown = 0,     // the fewest ticks of work from one transfer to the next
  delay: Positive = 3,        // the most ticks that a message takes
  loss: LossPercent = 0,      // percent of messages that are lost
  repeats: Percent = 0,       // percent of messages that arrive twice
  crash: List<Crash>,         // crash a node at a tick, as in ice@500 or w3@500
  crash_rate: Percent = 0,    // percent chance that a node crashes in an interval
  downtime: Amount = 200,     // ticks until a crashed node restarts
  seed: Int = 1,              // chooses the delays and faults
  compare: Bool,              // also run the other policies, and compare their waiting
  forecast: cli.File?,        // check each transfer against lines like 40,ice,9,4,4,8
  report: Report = :summary,  // what to print
}
  where crash.all(each => each.node is not :worker(id) or id < ocean + air + ice),
    "--crash names a worker that doesn't exist",
    not compare or report is :summary, "--compare only goes with --report summary"

Options is cli.Cli {
  policy as "--policy",
  cooldown as "--cooldown TICKS",
  crash as "--crash NODE@TICK",
  forecast as "--forecast FILE",
  report as "--report"
}

// `lines` are those of the forecast, if there's one.
fn Options.setup(self, lines: Lines?) -> Setup {
  world = World { rows: @rows, columns: @columns, intervals: @intervals, thaw: @thaw }

  // Only lending uses a forecast, and with large crews its grids take a while to work out.
  wanted = if @policy is :lend or @compare { lines } else { none }
  Setup {
    terms: Terms {
      world,
      policy: @policy,
      prices: Prices { worker: @worker_cost, row: @row_cost },
      forecast: wanted.map(given => Frozen.of(Forecast(given, world, @ocean + @air + @ice))),
      cooldown: @cooldown,
    },
    sizes: Trio { ocean: @ocean, air: @air, ice: @ice },
    links: Links { delay: @delay, loss: @loss, repeats: @repeats },
    outages: Outages { scripted: @crash, rate: @crash_rate, downtime: @downtime },
    seed: @seed,
    keeps_timings: @report is not :summary,
  }
}

type BadLine { number: Int, problem: forecast_files.Problem }
type EmptyForecast {}

fn read_forecast(path: Path, rows: Size) -> Lines {
  claim if succeeds { not result.is_empty() }

  var lines: Lines = Map(), number = 0
  io.reader(path).each_line(line => {
    number += 1
    forecast_files.add_line(edit lines, line, rows) catch problem {
      fail BadLine { number, problem }
    }
  })

  // A run that fails leaves its timings file empty.
  if lines.is_empty() { fail EmptyForecast {} }
  lines
}

fn simulate_and_describe(options: Options, lines: Lines?) -> Text {
  setup = options.setup(lines)
  run = simulation.run(setup)
  var text = match options.report {
    :summary => summary.describe(run)
    :timings => reports.timings(run.timings)
    :transfers => reports.transfers(run, setup.terms)
  }

  if options.compare {
    text += "\n" + summary.describe_scores(comparison.compare(setup, run))
  }

  text
}

fn main() -> u8 {
  options = cli.read<Options>("climate") catch e { return cli.report(e) }
  var lines: Lines? = none
  if options.forecast is some(file) {
    lines = read_forecast(file.path(), options.rows) catch e {
      return match e {
        BadLine(bad) => io.report(2, "climate: {file}: line {bad.number}: {bad.problem.message}")
        EmptyForecast(_) => io.report(2, "climate: {file}: the forecast is empty")
        io.Error(reason) => io.report(2, "climate: {reason}")
      }
    }
  }

  text = simulate_and_describe(options, lines) catch breach {
    return io.report(1, "climate: a rule was broken: {breach.message}")
  }

  io.with_stdout(add => add(text)) catch e {
    return io.report(3, "climate: the output is incomplete: {e}")
  }

  0
}
