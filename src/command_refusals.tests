// Tests which options and forecasts the command refuses, and what it says.
import server/scenarios { CommandResult, run_command }
import ./main { run_with_forecast, small, with_tool }
import ./ranges { OneTo5, ZeroTo40 }
import ./terms { Policy }

fn refusal(message: Str) -> CommandResult {
  CommandResult { exit_code: 2, stderr: "climate: {message} (see --help)\n" }
}

test "a crash has to name a node that exists" with scenarios {
  with_tool(() => {
    expect run_command("{small} --crash w5@10 --crash ice@90").stdout.contains("Crashes: 2\n")
    expect run_command("{small} --crash w6@10")
      == refusal("--crash names a worker that doesn't exist")
    expect run_command("--crash w12@10") == refusal("--crash names a worker that doesn't exist")
    expect run_command("--crash ice")
      == refusal("--crash must be a node and a tick, such as ice@500 or w3@500")
  })
}

test "a run that couldn't end is refused" with scenarios {
  with_tool(() => {
    expect run_command("--loss 100") == refusal("--loss must be 0 to 99")
    expect run_command("--ice 0") == refusal("--ice must be 1 to 1000000")
    expect run_command("--rows 0") == refusal("--rows must be 1 to 1000000")
  })
}

test "the summary is the default report, and the only one that a comparison can follow"
    with scenarios {
  report = each("timings", "transfers")
  with_tool(() => {
    expect run_command("{small} --report summary --compare") == run_command("{small} --compare")
    expect run_command("--report {report} --compare")
      == refusal("--compare only goes with --report summary")
  })
}

test "a cooldown that's out of range is refused" with scenarios {
  ticks = each("1000000001", "-1")
  with_tool(() => {
    expect run_command("--cooldown {ticks}") == refusal("--cooldown must be 0 to 1000000000")
  })
}

test "a cooldown has to be a whole number" with scenarios {
  ticks = each("", "soon", "1.5", "99999999999999999999")
  with_tool(() => {
    result = run_command("--cooldown {ticks}")
    expect result.exit_code == 2 and result.stdout == "" and result.stderr.contains("--cooldown")
  })
}

test "a bad forecast is refused, by its first bad line" with scenarios {
  (forecast, message) = each(
    (
      "1,ocean,48\n\n900,ice,9,4,4\nx\n",
      "line 3: expected ticks for each row, or one number for every row",
    ),
    (
      "5,ice,9,4,4,8\n5,air,36\n6,ice,7\n5,ice,7\n",
      "line 4: an earlier line has the same interval and component",
    ),
    ("1,ice,1000000000\n2,ice,1000000001\n", "line 2: ticks must be 0 to 1000000000"),
  )

  policy = each(Policy.all)
  with_tool(() => {
    expect run_with_forecast("--rows 4 --policy {policy}", forecast)
      == CommandResult { exit_code: 2, stderr: "climate: forecast.csv: {message}\n" }
  })
}

test "a forecast that's missing or isn't text is refused" with scenarios {
  with_tool(() => {
    expect run_command("--forecast gone.csv")
      == CommandResult { exit_code: 2, stderr: "climate: \"gone.csv\": no such file or folder\n" }
    expect run_with_forecast("", ['\n', '1', ',', 0xff]) == CommandResult {
      exit_code: 2,
      stderr: "climate: forecast.csv: line 2: the component must be ocean, air or ice\n",
    }
  })
}

const empty_forecast = CommandResult {
  exit_code: 2,
  stderr: "climate: forecast.csv: the forecast is empty\n",
}

test "the empty file that a failed run leaves is refused" with scenarios {
  with_tool(() => {
    expect run_with_forecast("", "") == empty_forecast
    expect run_with_forecast("--policy fixed", "\r\n \n\n") == empty_forecast
  })
}

table Piece | bytes: Str {
  line_feed | "\n"
  crlf      | "\r\n"
  space     | " "
  tab       | "\t"
}

test "whatever the options, a forecast is refused as empty just when it has only blank lines" (
  before: List<Piece>,
  interval: ZeroTo40?,
  after: List<Piece>,
  has_mark: Bool,
  policy: Policy,
  output: OneTo5,
) with scenarios {
  mark = if has_mark { "\u{feff}" } else { "" }
  var forecast = mark + before.map(piece => piece.bytes).join("")
  if interval is some(number) { forecast += "\n{number + 1},ice,3\n" }
  forecast += after.map(piece => piece.bytes).join("")
  asked =
    ["", "--compare", "--report summary", "--report timings", "--report transfers"][output - 1]
  with_tool(() => {
    result = run_with_forecast("{small} --policy {policy} {asked}", forecast)
    if interval is none {
      expect result == empty_forecast
    } else {
      expect result.exit_code == 0 and result.stdout != "" and result.stderr == ""
    }
  })
}
