import ./climate { World }
import ./forecasts { Lines }
import ./foresight
import ./ranges { OneTo5, OneTo9 }

// The ocean lends the ice a worker. Each component has two rows, which were measured at 2 ticks.
fn outlook_of_loan(lines: Lines, first: Size, cooldown: Cooldown = 0) -> i128 {
  forecast = Frozen.of(Forecast(lines, World { rows: 2, columns: 1, intervals: 10 }, 4))
  sizes: Trio<Size> = Trio { ocean: 2, air: 1, ice: 1 }
  Prospect { forecast, first, sizes, measured: trio(_ => [4, 2]), cooldown }.work_out_outlook(Trio {
    ocean: 1,
    air: 1,
    ice: 2,
  })
}

test "a line holds until its component's next, and the measurements hold before it" {
  expect outlook_of_loan(Map(), 2) == 0

  // The ice would take 10 ticks and not 20, and then 4 and not 6.
  lines: Lines = Map.of_pairs([((8, :ice), [3]), ((5, :ice), [10]), ((11, :ice), [99])])
  expect outlook_of_loan(lines, 2) == 3 * 10 + 3 * 2
  expect outlook_of_loan(lines, 7) == 10 + 3 * 2
}

test "the outlook is the highest that the running total reaches, and at least 0" {
  // The loan saves 10 an interval until the 4th, then loses 30, and from the 7th it saves 20.
  lines: Lines =
    Map.of_pairs([((1, :ice), [10]), ((4, :ocean), [30]), ((7, :ocean), [0]), ((7, :ice), [20])])

  expect outlook_of_loan(lines, 2) == 20
  expect outlook_of_loan(lines, 4) == 0
  expect outlook_of_loan(lines, 5) == 80 - 60
}

test "a total counts once the deal's own intervals have lasted the cooldown, and at the end" {
  // With the loan, an interval takes 10 ticks and saves 10. From the 6th, it takes 6 and loses 3.
  lines: Lines =
    Map.of_pairs([((1, :ice), [10]), ((6, :ocean), [3]), ((6, :air), [0]), ((6, :ice), [0])])
  (cooldown, outlook) = each((40, 40), (41, 37), (46, 37), (47, 34), (70, 25), (1_000_000_000, 25))
  expect outlook_of_loan(lines, 2, cooldown) == outlook
  expect outlook_of_loan(lines, 5, 1_000_000_000) == 0
}

test "intervals that take no time bring the end of a cooldown no nearer" {
  var lines: Lines = Map.of_pairs([((1, :ice), [10]), ((9, :ocean), [3])])
  for component in Component.all { lines[(3, component)] = [0] }
  expect outlook_of_loan(lines, 2, 10) == 10
  expect outlook_of_loan(lines, 2, 11) == 10 - 3
}

test "the largest forecast doesn't overflow" {
  most = 1_000_000
  lines: Lines = Map.of_pairs([((1, :ice), [1_000_000_000])])
  forecast = Frozen.of(Forecast(lines, World { rows: most, columns: 1, intervals: most }, 4))
  sizes: Trio<Size> = Trio { ocean: 2, air: 1, ice: 1 }
  cooldown: Cooldown = each(0, 1_000_000_000)
  prospect = Prospect { forecast, first: 1, sizes, measured: trio(_ => [4, 2]), cooldown }
  expect prospect.work_out_outlook(Trio { ocean: 1, air: 1, ice: 2 })
    == i128(500_000_000) * most * most
}

data Drawn { interval: OneTo9, component: Component, ticks: [u8; 4], is_even: Bool }

test "an outlook is the plain model's" (
  drawn: List<Drawn>,
  costs: Trio<[u8; 4]>,
  first: OneTo5,
  present: Trio<OneTo5>,
  proposed: Trio<OneTo5>,
  wait: u8,
) {
  cooldown = each(0, 8 * Int(wait))
  var lines: Lines = Map()
  for line in drawn {
    ticks = line.ticks[..if line.is_even { 1 } else { 4 }]
    lines[(line.interval, line.component)] = ticks.map(each => Ticks(each))
  }

  measured = trio(component => costs.at(component).map(each => Int(each)))
  prospect = Prospect {
    forecast: Frozen.of(Forecast(lines, World { rows: 4, columns: 1, intervals: 8 }, 7)),
    first,
    sizes: trio(component => Size(present.at(component))),
    measured: trio(component => {
      List.filled_by(5, fewer => Ticks(foresight.fastest(measured.at(component), fewer + 1)))
    }),
    cooldown,
  }

  expect prospect.work_out_outlook(trio(component => Size(proposed.at(component))))
    == foresight.outlook(
      foresight.plain(lines),
      Component.all.map(component => measured.at(component)),
      first,
      8,
      Component.all.map(component => Int(present.at(component))),
      Component.all.map(component => Int(proposed.at(component))),
      cooldown,
    )
}

test "a survey refuses a crowd of transfers without working out their outlooks" {
  // The ice is never the slowest, so no transfer to it saves anything.
  lines: Lines =
    Map.of_pairs(List.filled_by(50, at => ((Size(at + 1), Component.ice), [Ticks(1 + at % 2)])))
  world = World { rows: 60, columns: 1, intervals: 50 }
  var survey = Survey(Prospect {
    forecast: Frozen.of(Forecast(lines, world, 30)),
    first: 2,
    sizes: Trio { ocean: 12, air: 12, ice: 6 },
    measured: trio(_ => List.filled_by(28, fewer => Ticks(9 * 60.ceil_div(fewer + 1)))),
    cooldown: each(0, 1000, 1_000_000_000),
  })

  var outlooks = List<i128?>()
  for ocean in 1..=12 {
    for air in 1..=12 {
      outlooks.push(survey.judge(Trio { ocean, air, ice: 30 - ocean - air }, least: 1))
    }
  }

  expect outlooks.count(outlook => outlook is not none) == deals_before_ceilings
}
