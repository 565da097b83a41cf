// Tests the command with forecasts that it accepts.
import server/scenarios { run_command }
import ./main { faults, own_timings, run_with_forecast, thawing, transfers, with_tool }
import ./terms { Policy }

test "a run's own timings keep it from a mistaken transfer, whatever the faults" with scenarios {
  rough = each("", faults)
  with_tool(() => {
    expect run_with_forecast("{thawing} --report transfers {rough}", own_timings(thawing))
      == transfers(["2,3,2,2,43,108,229"])
  })
}

test "a comparison lends by the forecast, whichever policy was asked for" with scenarios {
  arguments = "--intervals 114 --thaw 40 --ocean 6 --air 6 --ice 6 --worker-cost 5000"
  policy = each(:lend, Policy.fixed)
  with_tool(() => {
    expect run_command(arguments).stdout.contains("Elapsed: 95367 ticks")
    expect run_with_forecast(
      "{arguments} --policy {policy} --compare",
      own_timings(arguments),
    ).stdout
      .contains("""
        lend           15890      24108       2486    49847
        reshape        15890      24108       2486    49847
        """)
  })
}

const four_rows = "--rows 4 --columns 2 --ocean 4 --air 2 --ice 1 --row-cost 1 --report transfers"

test "a forecast of heavy ice brings no worker that today's rows can't pay for or use"
    with scenarios {
  arguments = "{four_rows} --intervals 15 --thaw 13 --worker-cost 5"
  with_tool(() => {
    expect run_with_forecast(arguments, each("9,ice,60\n", "9,ice,60"))
      == transfers(["3,3,2,2,10,26,193"])
  })
}

test "a forecast may be out of order, with CRLF, blank lines and lines beyond the end"
    with scenarios {
  arguments = "{four_rows} --intervals 14 --thaw 12 --worker-cost 20"
  with_tool(() => {
    expect run_with_forecast(arguments, "99,air,500\r\n\r\n13,ice,2\r\n")
      == transfers(["4,3,2,2,25,45,155"])
  })
}

test "a forecast that was cut short within a line passes for a shorter one" with scenarios {
  with_tool(() => {
    expect run_with_forecast("--intervals 30 --report transfers", "\u{feff}20,ice,28")
      == transfers(["2,5,4,3,154,1392,10670", "12,4,4,4,150,744,4612", "14,4,3,5,168,354,2864"])
  })
}

test "a forecast whose lines are all beyond the run's end is accepted" with scenarios {
  with_tool(() => {
    expect run_with_forecast("--intervals 20 --report transfers", "900,ice,12")
      == transfers(["2,5,4,3,154,912,4492", "11,4,4,4,152,480,1284", "14,4,3,5,168,413,1075"])
  })
}

test "a forecast with no line in the run still holds a transfer to the present crews' fastest grids"
    with scenarios {
  arguments =
    "--intervals 114 --thaw 40 --ocean 6 --air 6 --ice 6 --worker-cost 5000 --report transfers"
  with_tool(() => {
    expect run_command(arguments).stdout.contains("\n31,3,3,12,")
    expect run_with_forecast(arguments, "115,ice,1").stdout
      .contains("\n26,4,3,11,10106,10591,1628\n34,")
  })
}
