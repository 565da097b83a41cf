// Judges all of one negotiation's transfers. They can number half the square of the workers, and an
// outlook takes a step for each stretch, so most have to be ruled out by what they share. That's a
// ceiling for each size of each crew, which no deal with that crew can exceed.
part of outlooks

pub type Survey {
  pub readonly prospect: Prospect,
  stretches: List<Stretch> = [],  // worked out for the first outlook, since there may be none
  ceilings: Trio<List<i128?>>,    // for one worker, two workers and so on, once they're needed
  judged: Size = 0,               // how many outlooks have been worked out
}
  claim if @judged > 0 { @prospect.is_divided(@prospect.first, @stretches) }
  claim every component: Component {
    every fewer, ceiling in @ceilings.at(component) {
      ceiling is none or ceiling == @prospect.highest_with(:one(component, fewer + 1))
    }
  }

// A deal's ceilings take longer than its outlook, so they only pay among many deals.
const deals_before_ceilings = 4

pub fn Survey.new(prospect: Prospect) -> Survey {
  claim result.prospect == prospect

  workers = prospect.sizes.ocean + prospect.sizes.air + prospect.sizes.ice
  Survey { prospect, ceilings: trio(_ => List.filled<i128?>(largest_crew(workers), none)) }
}

// Returns the outlook with crews of these sizes, or none if it's known to be less than `least`.
pub fn Survey.outlook(edit self, sizes: Trio<Size>, least: Int) -> i128? {
  claim @prospect == old @prospect
  claim match result {
    some(outlook) => outlook == @prospect.highest(sizes)
    none => @prospect.highest(sizes) < least
  }

  if @judged == 0 { @stretches = @prospect.stretches() }
  if @judged >= deals_before_ceilings {
    for component in Component.all {
      // A crew that grows is seldom the one that's too slow, so its ceiling isn't worth a walk.
      if sizes.at(component) > @prospect.sizes.at(component) { continue }
      proof ceiling_holds(@prospect, sizes, component)
      if @ceiling(component, sizes.at(component)) < least { return none }
    }
  }

  @judged += 1
  @prospect.highest_total(@stretches, :all(sizes))
}

fn Survey.ceiling(edit self, component: Component, seats: Size) -> i128 {
  proved require @judged > 0
  claim @prospect == old @prospect and result == @prospect.highest_with(:one(component, seats))

  if @ceilings.at(component)[seats - 1] is some(known) { return known }
  ceiling = @prospect.highest_total(@stretches, :one(component, seats))
  @ceilings.at(component)[seats - 1] = ceiling
  ceiling
}

proof fn ceiling_holds(prospect: Prospect, sizes: Trio<Size>, component: Component) {
  claim prospect.highest(sizes) <= prospect.highest_with(:one(component, sizes.at(component)))

  peak_is_under_ceiling(
    prospect,
    prospect.first,
    sizes,
    component,
    0,
    prospect.cooldown,
    prospect.cooldown,
  )
}

// The deal has saved `total` so far, and has `left` ticks of its cooldown to go. By the present
// crews' lengths it would have `present_left`.
proof fn peak_is_under_ceiling(
  prospect: Prospect,
  from: Int,
  sizes: Trio<Size>,
  component: Component,
  total: Int,
  left: Int,
  present_left: Int,
) {
  spec peak = prospect.peak(from, left, :all(sizes))
  spec ceiling = prospect.peak(from, present_left, :one(component, sizes.at(component)))

  require left >= 0, 0 <= present_left <= max(left - total, 0)
  decreases prospect.forecast.intervals.size + 1 - from

  claim total + peak <= 0 or peak <= ceiling

  if from <= prospect.forecast.intervals.size {
    length = prospect.lasts(from, :all(sizes))
    present = prospect.lasts(from, :all(prospect.sizes))
    peak_is_under_ceiling(
      prospect,
      from + 1,
      sizes,
      component,
      total + present - length,
      max(left - length, 0),
      max(present_left - present, 0),
    )
  }
}
