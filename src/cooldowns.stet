// Proves that transfers are a cooldown apart, by what the rows really took. Only proofs use this
// module.
import ./climate { World }
import ./components { Component }
import ./courses { Course, measured }
import ./ledgers { Entry }
import ./plans { Plan }
import ./terms { Cooldown }
import ./transfers { slowest_block }

// Returns how long a plan's interval would last if messages took no time and nothing crashed.
spec fn least_ticks(plan: Plan, world: World) -> Int {
  max(busy_for(plan, :ocean, world), max(busy_for(plan, :air, world), busy_for(plan, :ice, world)))
}

spec fn busy_for(plan: Plan, component: Component, world: World) -> Int {
  row_ticks = measured(world, plan.interval, component)
  plan.pause(component) + slowest_block(plan.now.grids.at(component), row_ticks)
}

// Says that from the start of any transfer's first interval to that of any later one's, the
// regridding and computing alone take as long as the cooldown.
pub spec fn are_spaced(entries: [Entry], world: World, cooldown: Cooldown) -> Bool {
  every later in 0..entries.size {
    every earlier in 0..later {
      if entries[earlier].plan.transfers_workers() and entries[later].plan.transfers_workers() {
        entries[earlier..later].sum(entry => least_ticks(entry.plan, world)) >= cooldown
      }
    }
  }
}

// Says that a run begins with no cooldown, that only a transfer starts one, and that it lasts no
// longer than it has to.
pub spec fn count_down(entries: [Entry], world: World, cooldown: Cooldown) -> Bool {
  (if entries.size > 0 {
    entries[0].plan.cooldown_left == 0 and not entries[0].plan.transfers_workers()
  })
    and every at in 1..entries.size {
      entries[at].plan.cools_after(
        entries[at - 1].plan,
        least_ticks(entries[at - 1].plan, world),
        cooldown,
      )
    }
}

pub proof fn entries_cool(course: Course, entries: [Entry]) {
  spec world = course.terms.world
  spec cooldown = course.terms.cooldown

  require every at, entry in entries {
    entry.plan.interval == at + 1 and course.has_plan(entry.plan)
  }

  claim count_down(entries, world, cooldown) and are_spaced(entries, world, cooldown)

  prove every at in 1..entries.size {
    entries[at].plan.cools_after(
      entries[at - 1].plan,
      least_ticks(entries[at - 1].plan, world),
      cooldown,
    )
  } by {
    plans_cool(course, entries[at - 1].plan, entries[at].plan)
  }

  prove count_down(entries, world, cooldown)
  prove every later in 0..entries.size {
    every earlier in 0..later {
      if entries[earlier].plan.transfers_workers() and entries[later].plan.transfers_workers() {
        entries[earlier..later].sum(entry => least_ticks(entry.plan, world)) >= cooldown
      }
    }
  } by {
    ticks_add_up(entries, world, cooldown, earlier, later)
  }
}

proof fn plans_cool(course: Course, plan: Plan, next: Plan) {
  require course.has_plan(plan), course.has_plan(next), next.interval == plan.interval + 1
  claim next.cools_after(plan, least_ticks(plan, course.terms.world), course.terms.cooldown)
}

// What's left of a cooldown only falls by the ticks that have passed.
proof fn ticks_add_up(
  entries: [Entry],
  world: World,
  cooldown: Cooldown,
  earlier: Size,
  later: Size,
) {
  spec passed = entries[earlier..later].sum(entry => least_ticks(entry.plan, world))

  require count_down(entries, world, cooldown), earlier < later < entries.size

  claim if entries[earlier].plan.transfers_workers() {
    if entries[later].plan.transfers_workers() {
      passed >= cooldown
    } else {
      passed + entries[later].plan.cooldown_left >= cooldown
    }
  }

  if later > earlier + 1 { ticks_add_up(entries, world, cooldown, earlier, later - 1) }
}
