// Writes the reports that other programs and later runs can read. They only use a run's plans and
// timings, which faults don't change.
import ./climate { Timings }
import ./components { Component, Trio, trio }
import ./forecasts { Forecast, Lines }
import ./outlooks { Prospect, measurements_are_unused }
import ./plans { Plan }
import ./simulation { Run }
import ./terms { Cooldown, Terms }
import ./transfers { is_justified }

// Returns a forecast file that says what each row took.
pub fn timings(taken: [Timings]) -> Text {
  var text = ""
  for at, row_ticks in taken {
    for component in Component.all {
      text.add("{at + 1},{component}")
      for ticks in row_ticks.at(component) { text.add(",{ticks}") }
      text.add("\n")
    }
  }

  text
}

// Lists the deals that transferred workers. The run has to have kept its timings.
pub fn transfers(run: Run, terms: Terms) -> Text {
  var text = "interval,ocean,air,ice,cost,predicted,hindsight\n"
  plans = run.entries.map(entry => entry.plan).filter(plan => plan.transfers_workers())
  earliest = plans.first() else return text
  taken = Frozen.of(Forecast(as_lines(run.timings), terms.world, earliest.now.roster.workers))
  for plan in plans {
    deal = plan.deal else panic("only a deal moves a worker")
    sizes = plan.now.sizes()
    text.add("{plan.interval},{sizes.ocean},{sizes.air},{sizes.ice}")
    text.add(",{deal.cost},{deal.saving},{hindsight(plan, taken, terms.cooldown)}\n")
  }

  text
}

fn as_lines(taken: [Timings]) -> Lines {
  var lines: Lines = Map()
  for at, row_ticks in taken {
    for component in Component.all { lines[(at + 1, component)] = row_ticks.at(component) }
  }

  lines
}

// A line of `taken` holds in every interval, so no measurement has to stand in for one.
fn hindsight(plan: Plan, taken: Frozen<Forecast>, cooldown: Cooldown) -> i128 {
  prospect = Prospect {
    forecast: taken,
    first: plan.interval,
    sizes: plan.before.sizes(),
    measured: trio(_ => []),
    cooldown,
  }

  prospect.work_out_outlook(plan.now.sizes())
}

// If a run's forecast is the one that hindsight uses, none of its transfers was a mistake.
pub proof fn foresight_pays(
  next: Plan,
  plan: Plan,
  measured: Timings,
  terms: Terms,
  taken: Frozen<Forecast>,
) {
  require is_justified(next, plan, measured, terms), next.transfers_workers()
  require terms.forecast == taken, taken.is_complete()
  claim if hindsight(next, taken, terms.cooldown) returns outlook {
    next.deal is some(deal) and deal.cost < deal.saving <= outlook
  }

  looking_back = Prospect {
    forecast: taken,
    first: next.interval,
    sizes: next.before.sizes(),
    measured: Trio { ocean: [], air: [], ice: [] },
    cooldown: terms.cooldown,
  }

  prove every prospect: Prospect {
    if looking_back == Prospect { ..prospect, measured: looking_back.measured } {
      prospect.outlook(next.now.sizes()) == looking_back.outlook(next.now.sizes())
    }
  } by {
    measurements_are_unused(prospect, looking_back, next.now.sizes())
  }
}
