// Tests what the command prints with `--report`.
import server/scenarios { CommandResult, run_command }
import ./components { Trio }
import ./foresight
import ./main { faults, own_timings, run_with_forecast, thawing, transfers, with_tool }
import ./model
import ./ranges { OneTo5, ZeroTo40 }

test "the timings are what each row took, whatever the faults" with scenarios {
  arguments =
    "--rows 4 --columns 3 --intervals 4 --ocean 3 --air 2 --ice 1 --worker-cost 5 --row-cost 1"
  rough = each("", faults)
  with_tool(() => {
    expect run_command("{arguments} --report timings {rough}") == CommandResult {
      stdout: """
        1,ocean,12,12,12,12
        1,air,9,9,9,9
        1,ice,6,6,6,6
        2,ocean,12,12,12,12
        2,air,9,9,9,9
        2,ice,7,6,6,7
        3,ocean,12,12,12,12
        3,air,9,9,9,9
        3,ice,9,6,6,10
        4,ocean,12,12,12,12
        4,air,9,9,9,9
        4,ice,12,6,6,12

        """,
    }
  })
}

test "deals that only move rows aren't transfers" with scenarios {
  with_tool(() => {
    expect run_command("--rows 9 --intervals 14 --policy reshape --report transfers")
      == transfers([])
  })
}

test "hindsight shows a transfer that was a mistake, whatever the faults" with scenarios {
  rough = each("", faults)
  with_tool(() => {
    expect run_command("{thawing} --report transfers {rough}")
      == transfers(["2,3,2,2,43,108,229", "11,2,2,3,46,54,0", "12,3,2,2,46,48,48"])
  })
}

test "whatever the cooldown, hindsight is the plain model's, and with foresight exceeds the cost" (
  rows: OneTo5,
  thaw: OneTo5,
  sizes: Trio<OneTo5>,
  price: ZeroTo40,
  wait: u8,
) with scenarios {
  cooldown = each(0, 2 * Int(wait))
  has_foresight = each(false, true)
  arguments = "--rows {rows + 2} --columns 2 --intervals 18 --thaw {3 * thaw} --worker-cost {price}"
    + " --row-cost {price % 3} --ocean {sizes.ocean} --air {sizes.air} --ice {sizes.ice}"
    + " --cooldown {cooldown}"
  costs = model.costs(rows + 2, 2, 18, 3 * thaw)
  var taken = List<foresight.Line>()
  for done, parts in costs {
    for part, ticks in parts {
      taken.push(foresight.Line { interval: done + 1, part, ticks })
    }
  }

  with_tool(() => {
    result = if has_foresight {
      run_with_forecast("{arguments} --report transfers", own_timings(arguments))
    } else {
      run_command("{arguments} --report transfers")
    }

    expect result.exit_code == 0
    var crews: List<Int> = [sizes.ocean, sizes.air, sizes.ice]
    for line in result.stdout.lines()[1..] {
      [first, ocean, air, ice, cost, predicted, hindsight] =
        line.split(',').filter_map(field => field.to_int()) else panic("a line has seven numbers")
      expect hindsight
        == foresight.outlook(taken, costs[0], first, 18, crews, [ocean, air, ice], cooldown)
      if has_foresight { expect cost < predicted <= hindsight }
      crews = [ocean, air, ice]
    }
  })
}
