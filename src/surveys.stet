// Judges all of one negotiation's transfers. They can number half the square of the workers, and an
// outlook takes a step for each stretch, so most have to be ruled out by what they share. That's a
// ceiling for each size of each crew, which no deal with that crew can exceed.
part of outlooks

pub type Survey {
  pub readonly prospect: Prospect,
  stretches: List<Stretch> = [],  // worked out for the first outlook, since there may be none
  ceilings: Trio<List<i128?>>,    // for one worker, two workers and so on, once they're needed
  judged: Size = 0,               // how many outlooks have been worked out
}
  claim if @judged > 0 { @prospect.is_divided(@prospect.first, @stretches) }
  claim every component: Component {
    every fewer, ceiling in @ceilings.at(component) {
      ceiling is none or ceiling == @prospect.ceiling(component, fewer + 1)
    }
  }

// A deal's ceilings take longer than its outlook, so they only pay among many deals.
const deals_before_ceilings = 4

pub fn Survey.new(prospect: Prospect) -> Survey {
  claim result.prospect == prospect

  workers = prospect.sizes.ocean + prospect.sizes.air + prospect.sizes.ice
  Survey { prospect, ceilings: trio(_ => List.filled<i128?>(largest_crew(workers), none)) }
}

// Returns the outlook with crews of these sizes, or none if it's known to be less than `least`.
pub fn Survey.judge(edit self, sizes: Trio<Size>, least: Int) -> i128? {
  claim @prospect == old @prospect
  claim match result {
    some(outlook) => outlook == @prospect.outlook(sizes)
    none => @prospect.outlook(sizes) < least
  }

  if @judged == 0 { @stretches = @prospect.stretches() }
  if @judged >= deals_before_ceilings {
    for component in Component.all {
      // A crew that grows is seldom the one that's too slow, so its ceiling isn't worth a walk.
      if sizes.at(component) > @prospect.sizes.at(component) { continue }
      proof ceiling_holds(@prospect, sizes, component)
      if @cached_ceiling(component, sizes.at(component)) < least { return none }
    }
  }

  @judged += 1
  @prospect.outlook_by_stretches(@stretches, sizes)
}

fn Survey.cached_ceiling(edit self, component: Component, seats: Size) -> i128 {
  proved require @judged > 0
  claim @prospect == old @prospect and result == @prospect.ceiling(component, seats)

  if @ceilings.at(component)[seats - 1] is some(known) { return known }
  ceiling = @prospect.ceiling_by_stretches(@stretches, component, seats)
  @ceilings.at(component)[seats - 1] = ceiling
  ceiling
}

// A crew's ceiling is worked out like an outlook, with two differences. Each interval only waits
// for that one crew, so it saves at least as much as with any deal that has the crew. And the
// cooldown goes by the present crews' intervals, since the one crew's would put off its end. That's
// safe, because a deal that has saved anything has taken less time than the present crews.
spec fn Prospect.ceiling(self, component: Component, seats: Size) -> Int {
  max(best_ahead(@ceiling_steps(component, seats), 0, @cooldown), 0)
}

spec fn Prospect.ceiling_steps(self, component: Component, seats: Size) -> [Step] {
  range_list(@first, @end()).map(interval => {
    present = @interval_ticks(interval, @sizes)
    Step { saved: present - @crew_ticks(interval, component, seats), cooling: present }
  })
}

fn Prospect.ceiling_by_stretches(
  self,
  stretches: [Stretch],
  component: Component,
  seats: Size,
) -> i128 {
  spec steps = @ceiling_steps(component, seats)

  proved require @is_divided(@first, stretches)
  claim result == @ceiling(component, seats)

  var total = RunningTotal(@cooldown)
  for at, stretch in reverse stretches {
    invariant total.will_reach(steps, @intervals_in(stretches, at)) == @ceiling(component, seats)

    saved = stretch.present - @look_up_crew(stretch.first, component, seats)
    spec step = Step { saved, cooling: stretch.present }
    proof equal_steps_add_up(
      steps,
      stretch.first - @first,
      stretch.end - @first,
      total.cooldown_left,
      step,
    )
    total.add(stretch.end - stretch.first, saved, cooling: stretch.present)
  }

  total.finish()
}

proof fn ceiling_holds(prospect: Prospect, sizes: Trio<Size>, component: Component) {
  claim prospect.outlook(sizes) <= prospect.ceiling(component, sizes.at(component))

  outlook_is_best_ahead(prospect, sizes)
  stays_under_ceiling(
    prospect.outlook_steps(sizes),
    prospect.ceiling_steps(component, sizes.at(component)),
    0,
    0,
    prospect.cooldown,
    prospect.cooldown,
  )
}

// Before the step `at`, the deal has saved `total`, and has `left` ticks of its cooldown to go. By
// the present crews' intervals it would have `present_left`.
proof fn stays_under_ceiling(
  deal: [Step],
  ceiling: [Step],
  at: Int,
  total: Int,
  left: Int,
  present_left: Int,
) {
  spec best = best_ahead(deal, at, left)

  require deal.size == ceiling.size,
    every each, step in deal {
      step.cooling >= 0
        and step.saved <= ceiling[each].saved
        and 0 <= ceiling[each].cooling
        and ceiling[each].cooling == step.saved + step.cooling
    }

  require at >= 0, left >= 0, 0 <= present_left <= max(left - total, 0)
  decreases deal.size - at

  claim total + best <= 0 or best <= best_ahead(ceiling, at, present_left)

  if at < deal.size {
    stays_under_ceiling(
      deal,
      ceiling,
      at + 1,
      total + deal[at].saved,
      max(left - deal[at].cooling, 0),
      max(present_left - ceiling[at].cooling, 0),
    )
  }
}
