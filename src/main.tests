// These tests run the real main on a simulated machine.
import server/scenarios { CommandResult, run_command }

fn with_tool(scene: fn()) { scenarios.run(main, autostart: false, scene) }

const small = "--rows 4 --columns 3 --intervals 5 --ocean 3 --air 2 --ice 1 --worker-cost 5 --row-cost 1 --delay 1"
const small_output: [u8] = embed "../test/small.out"

// Returns the part of a run's output from the final fields on.
fn final_fields(arguments: Str) -> Text {
  result = run_command(arguments)
  expect result.exit_code == 0
  (_, some(fields)) = result.stdout.cut_text("Final ocean field") else panic("there are no fields")
  fields
}

fn refusal(message: Str) -> CommandResult {
  CommandResult { exit_code: 2, stderr: "climate: {message} (see --help)\n" }
}

test "a small run's whole summary" with scenarios {
  with_tool(() => {
    expect run_command(small) == CommandResult { stdout: small_output.utf8_lossy() }
  })
}

test "faults change the timing but not the fields, and a seed repeats a run" with scenarios {
  rough = "{small} --loss 30 --repeats 20 --crash-rate 20"
  with_tool(() => {
    expect final_fields(rough) == final_fields(small)
    expect run_command("{rough} --seed 5") == run_command("{rough} --seed 5")
    expect run_command("{rough} --seed 5") != run_command("{rough} --seed 6")
  })
}

test "a comparison follows the summary" with scenarios {
  with_tool(() => {
    expect run_command("{small} --compare").stdout == small_output.utf8_lossy() + """

      Policy   ocean waits  air waits  ice waits  elapsed
      lend              10         40          4      151
      reshape           37         67          0      177
      fixed             37         67          0      177
      Every policy gave the same fields and exchanged totals.

      """
  })
}

test "a crash has to name a node that exists" with scenarios {
  with_tool(() => {
    expect run_command("{small} --crash w5@10 --crash ice@90").stdout.contains("Crashes: 2\n")
    expect run_command("{small} --crash w6@10")
      == refusal("--crash names a worker that doesn't exist")
    expect run_command("--crash ice")
      == refusal("--crash must be a node and a tick, such as ice@500 or w3@500")
  })
}

test "a run that couldn't end is refused" with scenarios {
  with_tool(() => {
    expect run_command("--loss 100") == refusal("--loss must be 0 to 99")
    expect run_command("--ice 0") == refusal("--ice must be 1 to 1000000")
    expect run_command("--rows 0") == refusal("--rows must be 1 to 1000000")
  })
}
