// These tests run the real main on a simulated machine, and check its options and its summary. The
// command_*.tests files check the rest of it, a subject each, and share the helpers here.
import server/scenarios { CommandResult, run_command, write_file }

pub fn with_tool(scene: fn()) { scenarios.run(main, autostart: false, scene) }

pub const small = "--rows 4 --columns 3 --intervals 5 --ocean 3 --air 2 --ice 1 --worker-cost 5 --row-cost 1 --delay 1"

pub const faults = "--loss 30 --repeats 20 --crash-rate 20 --crash ice@60 --seed 7"

pub const thawing = "--rows 6 --columns 2 --intervals 19 --thaw 11 --ocean 4 --air 2 --ice 1"
  + " --worker-cost 40 --row-cost 1"

pub fn run_with_forecast(arguments: Str, forecast: [u8]) -> CommandResult {
  write_file("forecast.csv", forecast)
  run_command("{arguments} --forecast forecast.csv")
}

pub fn own_timings(arguments: Str) -> Text { run_command("{arguments} --report timings").stdout }

// What `--report transfers` gives, if these are its lines.
pub fn transfers(lines: [Str]) -> CommandResult {
  header = "interval,ocean,air,ice,cost,predicted,hindsight\n"
  CommandResult { stdout: header + lines.map(line => "{line}\n").join("") }
}

// The options.

// No two options have the same value here, and none has its default.
const every_option = "--rows 9 --columns 5 --intervals 14 --thaw 11 --ocean 4 --air 3 --ice 1"
  + " --worker-cost 6 --row-cost 0 --delay 7 --loss 25 --repeats 15 --crash air@30 --crash w2@45"
  + " --crash-rate 10 --downtime 60 --seed 8 --cooldown 400"

test "every option reaches the run that's printed" with scenarios {
  policy = each(Policy.all)
  setup = Setup {
    terms: Terms {
      world: World { rows: 9, columns: 5, intervals: 14, thaw: 11 },
      policy,
      prices: Prices { worker: 6, row: 0 },
      forecast: none,
      cooldown: 400,
    },
    sizes: Trio { ocean: 4, air: 3, ice: 1 },
    links: Links { delay: 7, loss: 25, repeats: 15 },
    outages: Outages {
      scripted: [Crash { node: :leader(:air), at: 30 }, Crash { node: :worker(2), at: 45 }],
      rate: 10,
      downtime: 60,
    },
    seed: 8,
  }

  expected = summary.describe(simulation.run(setup))
  with_tool(() => {
    expect run_command("{every_option} --policy {policy}") == CommandResult { stdout: expected }
  })
}

// Otherwise the test above could pass with an option that's read and then ignored.
test "every option makes a difference to that run" with scenarios {
  words = every_option.words().list()
  at = 2 * each(0..words.size / 2)
  others = (words[..at] + words[at + 2..]).join(" ")
  with_tool(() => {
    without = run_command(others)
    expect without.exit_code == 0 and without.stdout != run_command(every_option).stdout
  })
}

test "lending moves workers, reshaping only rows, and the fixed policy nothing" with scenarios {
  with_tool(() => {
    expect run_command(every_option).stdout.contains("from ocean to ice")

    reshaped = run_command("--rows 9 --intervals 14 --policy reshape").stdout
    expect reshaped.contains("only rows move") and not reshaped.contains(" from ")
    expect not run_command("--rows 9 --intervals 14 --policy fixed").stdout.contains("saving")
  })
}

// The summary.

const small_output: [u8] = embed "../test/small.out"

test "a small run's whole summary" with scenarios {
  with_tool(() => {
    expect run_command(small) == CommandResult { stdout: small_output.utf8_lossy() }
  })
}

const idle_lender = "--rows 6 --columns 2 --intervals 14 --thaw 10 --ocean 4 --air 2 --ice 1"
  + " --worker-cost 10 --row-cost 1"

const idle_lender_output: [u8] = embed "../test/idle_lender.out"

test "an idle worker is lent, and the comparison shows what that saved" with scenarios {
  with_tool(() => {
    expect run_command("{idle_lender} --delay 1 --compare")
      == CommandResult { stdout: idle_lender_output.utf8_lossy() }
  })
}

const reshaped_output: [u8] = embed "../test/reshaped.out"

test "reshaping gives rows to an idle worker, and leaves another idle" with scenarios {
  arguments = "--rows 6 --columns 2 --intervals 18 --thaw 11 --ocean 7 --air 7 --ice 5"
  with_tool(() => {
    expect run_command("{arguments} --row-cost 20 --policy reshape --delay 1")
      == CommandResult { stdout: reshaped_output.utf8_lossy() }
  })
}

test "a change that only moves rows lists just that component's blocks" with scenarios {
  arguments = "--rows 4 --columns 2 --intervals 8 --ocean 2 --air 2 --ice 3 --row-cost 0"
  with_tool(() => {
    expect run_command("{arguments} --policy reshape").stdout.starts_with("""
      Allocations (worker:rows)
      Interval 1: start
        ocean  w0:0-1 w1:2-3
        air    w2:0-1 w3:2-3
        ice    w4:0-1 w5:2-3 w6:idle
      Interval 8: only rows move; predicted saving 2, cost 0
        ice    w4:0 w5:1-2 w6:3

      """)
  })
}

test "a deal lists every worker that it transfers" with scenarios {
  with_tool(() => {
    expect run_command("--intervals 70 --thaw 45").stdout.contains(
      "Interval 47: w2 from ice to ocean, w8 from ice to air; predicted saving 5712, cost 298\n"
    )
  })
}

test "a worker that nobody needs stays with its component" with scenarios {
  // In interval 7 the ice is best cut into three blocks. Its fourth worker is no use to the air.
  arguments = "--rows 5 --columns 2 --intervals 18 --ocean 2 --air 7 --ice 5"
  with_tool(() => {
    expect run_command("{arguments} --worker-cost 5 --row-cost 20").stdout.contains("""
      Interval 7: only rows move; predicted saving 36, cost 20
        ice    w9:0 w10:1-3 w11:4 w12:idle
      """)
  })
}

// Comparisons.

test "a comparison follows the summary" with scenarios {
  with_tool(() => {
    expect run_command("{small} --compare").stdout == small_output.utf8_lossy() + """

      Policy   ocean waits  air waits  ice waits  elapsed
      lend              10         40          4      151
      reshape           37         67          0      177
      fixed             37         67          0      177
      Every policy gave the same fields and exchanged totals.

      """
  })
}

test "the default run is the one that README.md shows" with scenarios {
  with_tool(() => {
    printed = run_command("--compare").stdout
    expect printed.contains("Interval 2: w5 from ocean to ice; predicted saving 1872, cost 154\n")
    expect printed.contains("Interval 7: only rows move; predicted saving 408, cost 4\n")
    expect printed.contains("""
      lend            4356       7148        129    25371
      reshape        56954      56936          0    68842
      fixed          56954      56936          0    68842
      """)
    expect run_command("--crash ice@9") == run_command("--crash ice@9 --downtime 200")
  })
}

test "only moving rows can slow a run, which a comparison shows and nothing else checks"
    with scenarios {
  set_time_limit(120s)
  arguments = "--rows 360 --ocean 200 --air 200 --ice 200 --row-cost 10"
  with_tool(() => {
    expect run_with_forecast(
      "{arguments} --cooldown 1000000000 --compare",
      own_timings("{arguments} --policy fixed"),
    ).stdout
      .contains("""
        lend           35379      36320        100    39616
        reshape        35379      36320        100    39616
        fixed          17964      18911        100    22211
        """)
    expect run_command("{arguments} --report transfers") == transfers([])
  })
}

// Faults.

// Returns the part of a run's output from the final fields on.
fn final_fields(arguments: Str) -> Text {
  result = run_command(arguments)
  expect result.exit_code == 0
  (_, some(fields)) = result.stdout.cut_text("Final ocean field") else panic("there are no fields")
  fields
}

test "faults change the timing but not the fields, and a seed repeats a run" with scenarios {
  rough = "{small} --loss 30 --repeats 20 --crash-rate 20"
  with_tool(() => {
    expect final_fields(rough) == final_fields(small)
    expect run_command("{rough} --seed 5") == run_command("{rough} --seed 5")
    expect run_command("{rough} --seed 5") != run_command("{rough} --seed 6")
  })
}

const idle_lender_with_faults_output: [u8] = embed "../test/idle_lender_with_faults.out"

test "a seed always gives the same faults and message counts" with scenarios {
  rough = "--loss 25 --repeats 15 --crash-rate 10 --crash ice@90 --crash w3@40 --downtime 60"
  with_tool(() => {
    expect run_command("{idle_lender} {rough} --seed 8")
      == CommandResult { stdout: idle_lender_with_faults_output.utf8_lossy() }
  })
}

test "lost and repeated messages are counted apart" with scenarios {
  with_tool(() => {
    lossy = run_command("{small} --loss 30").stdout
    expect lossy.contains(" 0 repeated") and not lossy.contains(" 0 lost")
    echoing = run_command("{small} --repeats 30").stdout
    expect echoing.contains(" 0 lost") and not echoing.contains(" 0 repeated")
  })
}

const idle_crash_output: [u8] = embed "../test/idle_crash.out"

test "a crashed worker holds up the run even if it has no rows" with scenarios {
  arguments = "--rows 2 --columns 2 --intervals 3 --ocean 3 --air 1 --ice 1 --policy fixed"
  with_tool(() => {
    expect run_command("{arguments} --delay 1 --crash w2@5 --downtime 1000")
      == CommandResult { stdout: idle_crash_output.utf8_lossy() }
  })
}
