// Tests the command with a cooldown, first alone and then with forecasts and hindsight.
import server/scenarios { run_command }
import ./main { faults, own_timings, run_with_forecast, transfers, with_tool }
import ./terms { Policy }

test "a cooldown spaces the transfers out, whatever the faults or delays" with scenarios {
  rough = each("", faults, "--delay 500", "--crash w5@1000 --downtime 9000")
  with_tool(() => {
    expect run_command("--cooldown 2500 --report transfers {rough}") == transfers([
      "2,5,4,3,154,1872,20907", "10,4,4,4,154,1085,10525", "16,4,3,5,168,3575,4922",
      "21,3,3,6,146,1240,3857", "25,3,2,7,144,1264,2024", "30,2,2,8,140,418,1880",
    ])
  })
}

test "giving workers back waits for the cooldown too, and then moves several at once"
    with scenarios {
  with_tool(() => {
    expect run_command("--intervals 50 --thaw 25 --cooldown 2500 --report transfers") == transfers([
      "2,5,4,3,154,2352,8138", "10,4,4,4,154,1435,2862", "16,4,3,5,168,5005,1395",
      "21,3,3,6,146,1860,428", "25,3,2,7,144,2054,0", "30,5,4,3,552,5040,5040",
    ])
  })
}

test "a transfer's regridding counts toward its cooldown" with scenarios {
  with_tool(() => {
    expect run_command("--worker-cost 1500 --cooldown 4000 --report transfers") == transfers([
      "2,5,4,3,1554,1872,20907", "12,4,4,4,1550,2755,10384", "17,4,3,5,1570,3696,4768",
      "22,3,3,6,1546,1824,3761",
    ])
  })
}

test "the longest cooldown still allows the first transfer" with scenarios {
  with_tool(() => {
    expect run_command("--cooldown 1000000000 --report transfers")
      == transfers(["2,5,4,3,154,1872,20907"])
  })
}

test "a cooldown of 0 is the default, and holds nothing back" with scenarios {
  arguments = "--intervals 50 --thaw 25"
  with_tool(() => {
    expect run_command("{arguments} --cooldown 0") == run_command(arguments)
    expect run_command("{arguments} --cooldown 0 --report transfers") == transfers([
      "2,5,4,3,154,2352,8138", "10,4,4,4,154,1435,2862", "13,4,3,5,166,456,1700",
      "20,3,3,6,146,372,570", "23,3,2,7,180,1260,89", "26,4,3,5,318,3200,4500",
      "27,4,4,4,152,576,288", "28,5,4,3,152,1104,1104",
    ])
  })
}

test "a cooldown changes nothing for the policies that don't lend" with scenarios {
  arguments = "--rows 9 --intervals 14 --policy {each(:reshape, Policy.fixed)}"
  with_tool(() => {
    expect run_command("{arguments} --cooldown 1000000000") == run_command(arguments)
  })
}

test "a comparison lends with the cooldown, whichever policy was asked for" with scenarios {
  policy = each(Policy.all)
  with_tool(() => {
    expect run_command("--cooldown 2500").stdout.contains("Elapsed: 25825 ticks")
    expect run_command("--cooldown 2500 --policy {policy} --compare").stdout.contains("""
      lend            4931       8266        105    25825
      reshape        56954      56936          0    68842
      fixed          56954      56936          0    68842
      """)
  })
}

test "the help lists the cooldown" with scenarios {
  with_tool(() => {
    expect run_command("--help").stdout.contains("--cooldown TICKS")
  })
}

test "a transfer has to satisfy both a cooldown and a forecast" with scenarios {
  with_tool(() => {
    expect run_with_forecast("--cooldown 1500 --report transfers", "30,ice,12\n") == transfers([
      "2,5,4,3,154,1344,20907", "11,4,4,4,152,912,10477", "15,4,3,5,166,1545,5065",
      "21,3,3,6,146,558,3857", "24,3,2,7,160,204,2079",
    ])
  })
}

// The ice borrows a worker shortly before it melts, and the rest of this run is long.
const short_ice_age = "--intervals 300 --thaw 30 --ocean 2 --air 2 --ice 2"

test "a perfect forecast doesn't buy a worker that could never be given back" with scenarios {
  with_tool(() => {
    expect run_with_forecast(
      "{short_ice_age} --cooldown 1000000000 --report transfers",
      own_timings(short_ice_age),
    ) == transfers([])
  })
}

test "hindsight doesn't call a stranded worker good, even with no forecast" with scenarios {
  with_tool(() => {
    expect run_command("{short_ice_age} --cooldown 200000 --report transfers")
      == transfers(["19,2,1,3,164,19176,0", "191,2,2,2,164,42240,42240"])
  })
}

test "a running total counts from the very tick that the cooldown would end, whatever the faults"
    with scenarios {
  (cooldown, outlook) = each((19447, 4792), (19448, 4408))
  rough = each("", "--loss 30 --repeats 20 --crash-rate 10 --seed 7")
  with_tool(() => {
    // These are the ice's timings from the interval that it borrows in until it has melted.
    timings = own_timings(short_ice_age)
    forecast = List.filled_by(15, at => timings.lines()[3 * (18 + at) + 2]).join("\n")
    expect run_with_forecast(
      "{short_ice_age} --cooldown {cooldown} --report transfers {rough}",
      forecast,
    ) == transfers(["19,2,1,3,164,{outlook},{outlook}", "34,2,2,2,164,102528,102528"])
  })
}

test "transfers are still made when a cooldown outlasts a forecast's seasons" with scenarios {
  seasons = List.filled_by(60, at => "{at + 1},ice,{if (at + 1) / 3 % 2 == 0 { 20 } else { 90 }}\n")
  with_tool(() => {
    expect run_with_forecast(
      "--rows 36 --intervals 60 --thaw 40 --cooldown 2500 --report transfers",
      seasons.join(""),
    )
      == transfers([
        "2,5,4,3,184,2832,23702", "11,4,4,4,156,2500,11574", "16,4,3,5,172,2070,5930",
        "22,3,3,6,164,288,4041", "42,4,3,5,176,432,2736",
      ])
  })
}

test "larger crews follow a forecast for all three components through a cooldown" with scenarios {
  arguments = "--rows 60 --intervals 50 --thaw 35 --ocean 12 --air 9 --ice 3 --cooldown 1500"
  seasons = List.filled_by(50, at => "{at + 1},ice,{[30, 140, 60][(at + 1) / 4 % 3]}\n")
  with_tool(() => {
    expect run_with_forecast(
      "{arguments} --report transfers",
      seasons.join("") + "25,air,80\n40,ocean,20\n",
    )
      == transfers([
        "2,10,9,5,378,9408,25772", "6,10,8,6,228,2385,5590", "10,9,8,7,216,1763,3769",
        "14,8,7,9,404,2368,5056", "17,7,6,11,396,544,2517", "23,5,7,12,432,1624,1044",
        "42,6,10,8,672,864,864",
      ])
  })
}
