// These tests run the real main on a simulated machine.
import server/scenarios { CommandResult, run_command, write_file }
import ./foresight
import ./model
import ./ranges { OneTo5 }

fn with_tool(scene: fn()) { scenarios.run(main, autostart: false, scene) }

const small = "--rows 4 --columns 3 --intervals 5 --ocean 3 --air 2 --ice 1 --worker-cost 5 --row-cost 1 --delay 1"
const small_output: [u8] = embed "../test/small.out"

// Returns the part of a run's output from the final fields on.
fn final_fields(arguments: Str) -> Text {
  result = run_command(arguments)
  expect result.exit_code == 0
  (_, some(fields)) = result.stdout.cut_text("Final ocean field") else panic("there are no fields")
  fields
}

fn refusal(message: Str) -> CommandResult {
  CommandResult { exit_code: 2, stderr: "climate: {message} (see --help)\n" }
}

test "a small run's whole summary" with scenarios {
  with_tool(() => {
    expect run_command(small) == CommandResult { stdout: small_output.utf8_lossy() }
  })
}

const idle_lender = "--rows 6 --columns 2 --intervals 14 --thaw 10 --ocean 4 --air 2 --ice 1"
  + " --worker-cost 10 --row-cost 1"

const idle_lender_output: [u8] = embed "../test/idle_lender.out"

test "an idle worker is lent, and the comparison shows what that saved" with scenarios {
  with_tool(() => {
    expect run_command("{idle_lender} --delay 1 --compare")
      == CommandResult { stdout: idle_lender_output.utf8_lossy() }
  })
}

const idle_lender_with_faults_output: [u8] = embed "../test/idle_lender_with_faults.out"

test "a seed always gives the same faults and message counts" with scenarios {
  rough = "--loss 25 --repeats 15 --crash-rate 10 --crash ice@90 --crash w3@40 --downtime 60"
  with_tool(() => {
    expect run_command("{idle_lender} {rough} --seed 8")
      == CommandResult { stdout: idle_lender_with_faults_output.utf8_lossy() }
  })
}

const reshaped_output: [u8] = embed "../test/reshaped.out"

test "reshaping gives rows to an idle worker, and leaves another idle" with scenarios {
  arguments = "--rows 6 --columns 2 --intervals 18 --thaw 11 --ocean 7 --air 7 --ice 5"
  with_tool(() => {
    expect run_command("{arguments} --row-cost 20 --policy reshape --delay 1")
      == CommandResult { stdout: reshaped_output.utf8_lossy() }
  })
}

const idle_crash_output: [u8] = embed "../test/idle_crash.out"

test "a crashed worker holds up the run even if it has no rows" with scenarios {
  arguments = "--rows 2 --columns 2 --intervals 3 --ocean 3 --air 1 --ice 1 --policy fixed"
  with_tool(() => {
    expect run_command("{arguments} --delay 1 --crash w2@5 --downtime 1000")
      == CommandResult { stdout: idle_crash_output.utf8_lossy() }
  })
}

test "faults change the timing but not the fields, and a seed repeats a run" with scenarios {
  rough = "{small} --loss 30 --repeats 20 --crash-rate 20"
  with_tool(() => {
    expect final_fields(rough) == final_fields(small)
    expect run_command("{rough} --seed 5") == run_command("{rough} --seed 5")
    expect run_command("{rough} --seed 5") != run_command("{rough} --seed 6")
  })
}

// No two options have the same value here, and none has its default.
const every_option = "--rows 9 --columns 5 --intervals 14 --thaw 11 --ocean 4 --air 3 --ice 1"
  + " --worker-cost 6 --row-cost 0 --delay 7 --loss 25 --repeats 15 --crash air@30 --crash w2@45"
  + " --crash-rate 10 --downtime 60 --seed 8 --cooldown 400"

test "every option reaches the run that's printed" with scenarios {
  policy = each(Policy.all)
  setup = Setup {
    terms: Terms {
      world: World { rows: 9, columns: 5, intervals: 14, thaw: 11 },
      policy,
      prices: Prices { worker: 6, row: 0 },
      forecast: none,
      cooldown: 400,
    },
    sizes: Trio { ocean: 4, air: 3, ice: 1 },
    links: Links { delay: 7, loss: 25, repeats: 15 },
    outages: Outages {
      scripted: [Crash { node: :leader(:air), at: 30 }, Crash { node: :worker(2), at: 45 }],
      rate: 10,
      downtime: 60,
    },
    seed: 8,
  }

  expected = summary.describe(simulation.run(setup))
  with_tool(() => {
    expect run_command("{every_option} --policy {policy}") == CommandResult { stdout: expected }
  })
}

// Otherwise the test above could pass with an option that's read and then ignored.
test "every option makes a difference to that run" with scenarios {
  words = every_option.words().list()
  at = 2 * each(0..words.size / 2)
  others = (words[..at] + words[at + 2..]).join(" ")
  with_tool(() => {
    without = run_command(others)
    expect without.exit_code == 0 and without.stdout != run_command(every_option).stdout
  })
}

test "lending moves workers, reshaping only rows, and the fixed policy nothing" with scenarios {
  with_tool(() => {
    expect run_command(every_option).stdout.contains("from ocean to ice")

    reshaped = run_command("--rows 9 --intervals 14 --policy reshape").stdout
    expect reshaped.contains("only rows move") and not reshaped.contains(" from ")
    expect not run_command("--rows 9 --intervals 14 --policy fixed").stdout.contains("saving")
  })
}

test "a change that only moves rows lists just that component's blocks" with scenarios {
  arguments = "--rows 4 --columns 2 --intervals 8 --ocean 2 --air 2 --ice 3 --row-cost 0"
  with_tool(() => {
    expect run_command("{arguments} --policy reshape").stdout.starts_with("""
      Allocations (worker:rows)
      Interval 1: start
        ocean  w0:0-1 w1:2-3
        air    w2:0-1 w3:2-3
        ice    w4:0-1 w5:2-3 w6:idle
      Interval 8: only rows move; predicted saving 2, cost 0
        ice    w4:0 w5:1-2 w6:3

      """)
  })
}

test "the default run is the one that README.md shows" with scenarios {
  with_tool(() => {
    printed = run_command("--compare").stdout
    expect printed.contains("Interval 2: w5 from ocean to ice; predicted saving 1872, cost 154\n")
    expect printed.contains("Interval 7: only rows move; predicted saving 408, cost 4\n")
    expect printed.contains("""
      lend            4356       7148        129    25371
      reshape        56954      56936          0    68842
      fixed          56954      56936          0    68842
      """)
    expect run_command("--crash ice@9") == run_command("--crash ice@9 --downtime 200")
  })
}

test "a deal lists every worker that it transfers" with scenarios {
  with_tool(() => {
    expect run_command("--intervals 70 --thaw 45").stdout.contains(
      "Interval 47: w2 from ice to ocean, w8 from ice to air; predicted saving 5712, cost 298\n"
    )
  })
}

test "a worker that nobody needs stays with its component" with scenarios {
  // In interval 7 the ice is best cut into three blocks. Its fourth worker is no use to the air.
  arguments = "--rows 5 --columns 2 --intervals 18 --ocean 2 --air 7 --ice 5"
  with_tool(() => {
    expect run_command("{arguments} --worker-cost 5 --row-cost 20").stdout.contains("""
      Interval 7: only rows move; predicted saving 36, cost 20
        ice    w9:0 w10:1-3 w11:4 w12:idle
      """)
  })
}

test "lost and repeated messages are counted apart" with scenarios {
  with_tool(() => {
    lossy = run_command("{small} --loss 30").stdout
    expect lossy.contains(" 0 repeated") and not lossy.contains(" 0 lost")
    echoing = run_command("{small} --repeats 30").stdout
    expect echoing.contains(" 0 lost") and not echoing.contains(" 0 repeated")
  })
}

test "a comparison follows the summary" with scenarios {
  with_tool(() => {
    expect run_command("{small} --compare").stdout == small_output.utf8_lossy() + """

      Policy   ocean waits  air waits  ice waits  elapsed
      lend              10         40          4      151
      reshape           37         67          0      177
      fixed             37         67          0      177
      Every policy gave the same fields and exchanged totals.

      """
  })
}

test "a crash has to name a node that exists" with scenarios {
  with_tool(() => {
    expect run_command("{small} --crash w5@10 --crash ice@90").stdout.contains("Crashes: 2\n")
    expect run_command("{small} --crash w6@10")
      == refusal("--crash names a worker that doesn't exist")
    expect run_command("--crash w12@10") == refusal("--crash names a worker that doesn't exist")
    expect run_command("--crash ice")
      == refusal("--crash must be a node and a tick, such as ice@500 or w3@500")
  })
}

test "a run that couldn't end is refused" with scenarios {
  with_tool(() => {
    expect run_command("--loss 100") == refusal("--loss must be 0 to 99")
    expect run_command("--ice 0") == refusal("--ice must be 1 to 1000000")
    expect run_command("--rows 0") == refusal("--rows must be 1 to 1000000")
  })
}

const faults = "--loss 30 --repeats 20 --crash-rate 20 --crash ice@60 --seed 7"

test "the timings are what each row took, whatever the faults" with scenarios {
  arguments =
    "--rows 4 --columns 3 --intervals 4 --ocean 3 --air 2 --ice 1 --worker-cost 5 --row-cost 1"
  rough = each("", faults)
  with_tool(() => {
    expect run_command("{arguments} --report timings {rough}") == CommandResult {
      stdout: """
        1,ocean,12,12,12,12
        1,air,9,9,9,9
        1,ice,6,6,6,6
        2,ocean,12,12,12,12
        2,air,9,9,9,9
        2,ice,7,6,6,7
        3,ocean,12,12,12,12
        3,air,9,9,9,9
        3,ice,9,6,6,10
        4,ocean,12,12,12,12
        4,air,9,9,9,9
        4,ice,12,6,6,12

        """,
    }
  })
}

test "the summary is the default report, and the only one that a comparison can follow"
    with scenarios {
  report = each("timings", "transfers")
  with_tool(() => {
    expect run_command("{small} --report summary --compare") == run_command("{small} --compare")
    expect run_command("--report {report} --compare")
      == refusal("--compare only goes with --report summary")
  })
}

const thawing = "--rows 6 --columns 2 --intervals 19 --thaw 11 --ocean 4 --air 2 --ice 1"
  + " --worker-cost 40 --row-cost 1"

// What `--report transfers` gives, if these are its lines.
fn transfers(lines: [Str]) -> CommandResult {
  header = "interval,ocean,air,ice,cost,predicted,hindsight\n"
  CommandResult { stdout: header + lines.map(line => "{line}\n").join("") }
}

test "hindsight shows a transfer that was a mistake, whatever the faults" with scenarios {
  rough = each("", faults)
  with_tool(() => {
    expect run_command("{thawing} --report transfers {rough}")
      == transfers(["2,3,2,2,43,108,229", "11,2,2,3,46,54,0", "12,3,2,2,46,48,48"])
  })
}

test "deals that only move rows aren't transfers" with scenarios {
  with_tool(() => {
    expect run_command("--rows 9 --intervals 14 --policy reshape --report transfers")
      == transfers([])
  })
}

fn run_with_forecast(arguments: Str, forecast: [u8]) -> CommandResult {
  write_file("forecast.csv", forecast)
  run_command("{arguments} --forecast forecast.csv")
}

fn own_timings(arguments: Str) -> Text { run_command("{arguments} --report timings").stdout }

test "a run's own timings keep it from that mistake, whatever the faults" with scenarios {
  rough = each("", faults)
  with_tool(() => {
    expect run_with_forecast("{thawing} --report transfers {rough}", own_timings(thawing))
      == transfers(["2,3,2,2,43,108,229"])
  })
}

const four_rows = "--rows 4 --columns 2 --ocean 4 --air 2 --ice 1 --row-cost 1 --report transfers"

test "a forecast may be out of order, with CRLF, blank lines and lines beyond the end"
    with scenarios {
  arguments = "{four_rows} --intervals 14 --thaw 12 --worker-cost 20"
  with_tool(() => {
    expect run_with_forecast(arguments, "99,air,500\r\n\r\n13,ice,2\r\n")
      == transfers(["4,3,2,2,25,45,155"])
  })
}

test "a forecast of heavy ice brings no worker that today's rows can't pay for or use"
    with scenarios {
  arguments = "{four_rows} --intervals 15 --thaw 13 --worker-cost 5"
  with_tool(() => {
    expect run_with_forecast(arguments, each("9,ice,60\n", "9,ice,60"))
      == transfers(["3,3,2,2,10,26,193"])
  })
}

test "a forecast that was cut short within a line passes for a shorter one" with scenarios {
  with_tool(() => {
    expect run_with_forecast("--intervals 30 --report transfers", "\u{feff}20,ice,28")
      == transfers(["2,5,4,3,154,1392,10670", "12,4,4,4,150,744,4612", "14,4,3,5,168,354,2864"])
  })
}

test "a bad forecast is refused, by its first bad line" with scenarios {
  (forecast, message) = each(
    (
      "1,ocean,48\n\n900,ice,9,4,4\nx\n",
      "line 3: expected ticks for each row, or one number for every row",
    ),
    (
      "5,ice,9,4,4,8\n5,air,36\n6,ice,7\n5,ice,7\n",
      "line 4: an earlier line has the same interval and component",
    ),
    ("1,ice,1000000000\n2,ice,1000000001\n", "line 2: ticks must be 0 to 1000000000"),
  )

  policy = each(Policy.all)
  with_tool(() => {
    expect run_with_forecast("--rows 4 --policy {policy}", forecast)
      == CommandResult { exit_code: 2, stderr: "climate: forecast.csv: {message}\n" }
  })
}

test "a forecast that's missing or isn't text is refused" with scenarios {
  with_tool(() => {
    expect run_command("--forecast gone.csv")
      == CommandResult { exit_code: 2, stderr: "climate: \"gone.csv\": no such file or folder\n" }
    expect run_with_forecast("", ['\n', '1', ',', 0xff]) == CommandResult {
      exit_code: 2,
      stderr: "climate: forecast.csv: line 2: the component must be ocean, air or ice\n",
    }
  })
}

test "a comparison lends by the forecast, whichever policy was asked for" with scenarios {
  arguments = "--intervals 114 --thaw 40 --ocean 6 --air 6 --ice 6 --worker-cost 5000"
  policy = each(:lend, Policy.fixed)
  with_tool(() => {
    expect run_command(arguments).stdout.contains("Elapsed: 95367 ticks")
    expect run_with_forecast(
      "{arguments} --policy {policy} --compare",
      own_timings(arguments),
    ).stdout
      .contains("""
        lend           15890      24108       2486    49847
        reshape        15890      24108       2486    49847
        """)
  })
}

test "a forecast with no line in the run still holds a transfer to the present crews' fastest grids"
    with scenarios {
  arguments =
    "--intervals 114 --thaw 40 --ocean 6 --air 6 --ice 6 --worker-cost 5000 --report transfers"
  with_tool(() => {
    expect run_command(arguments).stdout.contains("\n31,3,3,12,")
    expect run_with_forecast(arguments, "115,ice,1").stdout
      .contains("\n26,4,3,11,10106,10591,1628\n34,")
  })
}

type Cheap = Int where 0 <= it <= 40

test "a cooldown spaces the transfers out, whatever the faults or delays" with scenarios {
  rough = each("", faults, "--delay 500", "--crash w5@1000 --downtime 9000")
  with_tool(() => {
    expect run_command("--cooldown 2500 --report transfers {rough}") == transfers([
      "2,5,4,3,154,1872,20907", "10,4,4,4,154,1085,10525", "16,4,3,5,168,3575,4922",
      "21,3,3,6,146,1240,3857", "25,3,2,7,144,1264,2024", "30,2,2,8,140,418,1880",
    ])
  })
}

test "giving workers back waits for the cooldown too, and then moves several at once"
    with scenarios {
  with_tool(() => {
    expect run_command("--intervals 50 --thaw 25 --cooldown 2500 --report transfers") == transfers([
      "2,5,4,3,154,2352,8138", "10,4,4,4,154,1435,2862", "16,4,3,5,168,5005,1395",
      "21,3,3,6,146,1860,428", "25,3,2,7,144,2054,0", "30,5,4,3,552,5040,5040",
    ])
  })
}

test "a transfer's regridding counts toward its cooldown" with scenarios {
  with_tool(() => {
    expect run_command("--worker-cost 1500 --cooldown 4000 --report transfers") == transfers([
      "2,5,4,3,1554,1872,20907", "12,4,4,4,1550,2755,10384", "17,4,3,5,1570,3696,4768",
      "22,3,3,6,1546,1824,3761",
    ])
  })
}

test "a transfer has to satisfy both a cooldown and a forecast" with scenarios {
  with_tool(() => {
    expect run_with_forecast("--cooldown 1500 --report transfers", "30,ice,12\n") == transfers([
      "2,5,4,3,154,1344,20907", "11,4,4,4,152,912,10477", "15,4,3,5,166,1545,5065",
      "21,3,3,6,146,558,3857", "24,3,2,7,160,204,2079",
    ])
  })
}

test "the longest cooldown still allows the first transfer" with scenarios {
  with_tool(() => {
    expect run_command("--cooldown 1000000000 --report transfers")
      == transfers(["2,5,4,3,154,1872,20907"])
  })
}

test "a cooldown of 0 is the default, and holds nothing back" with scenarios {
  arguments = "--intervals 50 --thaw 25"
  with_tool(() => {
    expect run_command("{arguments} --cooldown 0") == run_command(arguments)
    expect run_command("{arguments} --cooldown 0 --report transfers") == transfers([
      "2,5,4,3,154,2352,8138", "10,4,4,4,154,1435,2862", "13,4,3,5,166,456,1700",
      "20,3,3,6,146,372,570", "23,3,2,7,180,1260,89", "26,4,3,5,318,3200,4500",
      "27,4,4,4,152,576,288", "28,5,4,3,152,1104,1104",
    ])
  })
}

test "a cooldown changes nothing for the policies that don't lend" with scenarios {
  arguments = "--rows 9 --intervals 14 --policy {each(:reshape, Policy.fixed)}"
  with_tool(() => {
    expect run_command("{arguments} --cooldown 1000000000") == run_command(arguments)
  })
}

test "a comparison lends with the cooldown, whichever policy was asked for" with scenarios {
  policy = each(Policy.all)
  with_tool(() => {
    expect run_command("--cooldown 2500").stdout.contains("Elapsed: 25825 ticks")
    expect run_command("--cooldown 2500 --policy {policy} --compare").stdout.contains("""
      lend            4931       8266        105    25825
      reshape        56954      56936          0    68842
      fixed          56954      56936          0    68842
      """)
  })
}

test "a cooldown that's out of range is refused" with scenarios {
  ticks = each("1000000001", "-1")
  with_tool(() => {
    expect run_command("--cooldown {ticks}") == refusal("--cooldown must be 0 to 1000000000")
  })
}

test "a cooldown has to be a whole number" with scenarios {
  ticks = each("", "soon", "1.5", "99999999999999999999")
  with_tool(() => {
    result = run_command("--cooldown {ticks}")
    expect result.exit_code == 2 and result.stdout == "" and result.stderr.contains("--cooldown")
  })
}

test "the help lists the cooldown" with scenarios {
  with_tool(() => {
    expect run_command("--help").stdout.contains("--cooldown TICKS")
  })
}

// The ice borrows a worker shortly before it melts, and the rest of this run is long.
const short_ice_age = "--intervals 300 --thaw 30 --ocean 2 --air 2 --ice 2"

test "a perfect forecast doesn't buy a worker that could never be given back" with scenarios {
  with_tool(() => {
    expect run_with_forecast(
      "{short_ice_age} --cooldown 1000000000 --report transfers",
      own_timings(short_ice_age),
    ) == transfers([])
  })
}

test "hindsight doesn't call a stranded worker good, even with no forecast" with scenarios {
  with_tool(() => {
    expect run_command("{short_ice_age} --cooldown 200000 --report transfers")
      == transfers(["19,2,1,3,164,19176,0", "191,2,2,2,164,42240,42240"])
  })
}

test "a running total counts from the very tick that the cooldown would end, whatever the faults"
    with scenarios {
  (cooldown, outlook) = each((19447, 4792), (19448, 4408))
  rough = each("", "--loss 30 --repeats 20 --crash-rate 10 --seed 7")
  with_tool(() => {
    // These are the ice's timings from the interval that it borrows in until it has melted.
    timings = own_timings(short_ice_age)
    forecast = List.filled_by(15, at => timings.lines()[3 * (18 + at) + 2]).join("\n")
    expect run_with_forecast(
      "{short_ice_age} --cooldown {cooldown} --report transfers {rough}",
      forecast,
    ) == transfers(["19,2,1,3,164,{outlook},{outlook}", "34,2,2,2,164,102528,102528"])
  })
}

test "transfers are still made when a cooldown outlasts a forecast's seasons" with scenarios {
  seasons = List.filled_by(60, at => "{at + 1},ice,{if (at + 1) / 3 % 2 == 0 { 20 } else { 90 }}\n")
  with_tool(() => {
    expect run_with_forecast(
      "--rows 36 --intervals 60 --thaw 40 --cooldown 2500 --report transfers",
      seasons.join(""),
    )
      == transfers([
        "2,5,4,3,184,2832,23702", "11,4,4,4,156,2500,11574", "16,4,3,5,172,2070,5930",
        "22,3,3,6,164,288,4041", "42,4,3,5,176,432,2736",
      ])
  })
}

test "larger crews follow a forecast for all three components through a cooldown" with scenarios {
  arguments = "--rows 60 --intervals 50 --thaw 35 --ocean 12 --air 9 --ice 3 --cooldown 1500"
  seasons = List.filled_by(50, at => "{at + 1},ice,{[30, 140, 60][(at + 1) / 4 % 3]}\n")
  with_tool(() => {
    expect run_with_forecast(
      "{arguments} --report transfers",
      seasons.join("") + "25,air,80\n40,ocean,20\n",
    )
      == transfers([
        "2,10,9,5,378,9408,25772", "6,10,8,6,228,2385,5590", "10,9,8,7,216,1763,3769",
        "14,8,7,9,404,2368,5056", "17,7,6,11,396,544,2517", "23,5,7,12,432,1624,1044",
        "42,6,10,8,672,864,864",
      ])
  })
}

test "whatever the cooldown, hindsight is the plain model's, and with foresight exceeds the cost" (
  rows: OneTo5,
  thaw: OneTo5,
  sizes: Trio<OneTo5>,
  price: Cheap,
  wait: u8,
) with scenarios {
  cooldown = each(0, 2 * Int(wait))
  has_foresight = each(false, true)
  arguments = "--rows {rows + 2} --columns 2 --intervals 18 --thaw {3 * thaw} --worker-cost {price}"
    + " --row-cost {price % 3} --ocean {sizes.ocean} --air {sizes.air} --ice {sizes.ice}"
    + " --cooldown {cooldown}"
  costs = model.costs(rows + 2, 2, 18, 3 * thaw)
  var taken = List<foresight.Line>()
  for done, parts in costs {
    for part, ticks in parts {
      taken.push(foresight.Line { interval: done + 1, part, ticks })
    }
  }

  with_tool(() => {
    result = if has_foresight {
      run_with_forecast("{arguments} --report transfers", own_timings(arguments))
    } else {
      run_command("{arguments} --report transfers")
    }

    expect result.exit_code == 0
    var crews: List<Int> = [sizes.ocean, sizes.air, sizes.ice]
    for line in result.stdout.lines()[1..] {
      [first, ocean, air, ice, cost, predicted, hindsight] =
        line.split(',').filter_map(field => field.to_int()) else panic("a line has seven numbers")
      expect hindsight
        == foresight.outlook(taken, costs[0], first, 18, crews, [ocean, air, ice], cooldown)
      if has_foresight { expect cost < predicted <= hindsight }
      crews = [ocean, air, ice]
    }
  })
}

const empty_forecast = CommandResult {
  exit_code: 2,
  stderr: "climate: forecast.csv: the forecast is empty\n",
}

test "the empty file that a failed run leaves is refused" with scenarios {
  with_tool(() => {
    expect run_with_forecast("", "") == empty_forecast
    expect run_with_forecast("--policy fixed", "\r\n \n\n") == empty_forecast
  })
}

test "a forecast whose lines are all beyond the run's end is accepted" with scenarios {
  with_tool(() => {
    expect run_with_forecast("--intervals 20 --report transfers", "900,ice,12")
      == transfers(["2,5,4,3,154,912,4492", "11,4,4,4,152,480,1284", "14,4,3,5,168,413,1075"])
  })
}

table Piece | bytes: Str {
  line_feed | "\n"
  crlf      | "\r\n"
  space     | " "
  tab       | "\t"
}

test "whatever the options, a forecast is refused as empty just when it has only blank lines" (
  before: List<Piece>,
  interval: Cheap?,
  after: List<Piece>,
  has_mark: Bool,
  policy: Policy,
  output: OneTo5,
) with scenarios {
  mark = if has_mark { "\u{feff}" } else { "" }
  var forecast = mark + before.map(piece => piece.bytes).join("")
  if interval is some(number) { forecast += "\n{number + 1},ice,3\n" }
  forecast += after.map(piece => piece.bytes).join("")
  asked =
    ["", "--compare", "--report summary", "--report timings", "--report transfers"][output - 1]
  with_tool(() => {
    result = run_with_forecast("{small} --policy {policy} {asked}", forecast)
    if interval is none {
      expect result == empty_forecast
    } else {
      expect result.exit_code == 0 and result.stdout != "" and result.stderr == ""
    }
  })
}

test "only moving rows can slow a run, which a comparison shows and nothing else checks"
    with scenarios {
  set_time_limit(120s)
  arguments = "--rows 360 --ocean 200 --air 200 --ice 200 --row-cost 10"
  with_tool(() => {
    expect run_with_forecast(
      "{arguments} --cooldown 1000000000 --compare",
      own_timings("{arguments} --policy fixed"),
    ).stdout
      .contains("""
        lend           35379      36320        100    39616
        reshape        35379      36320        100    39616
        fixed          17964      18911        100    22211
        """)
    expect run_command("{arguments} --report transfers") == transfers([])
  })
}
