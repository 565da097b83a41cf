// Keeps a running total of ticks saved, and the highest that it has reached where it counts: once a
// cooldown is over, and at the end. This knows nothing of crews, so outlooks and ceilings share it.
import ./climate { Ticks }

// A forecast's largest numbers can add up to more than an Int holds.
pub type RunningTotal { total: i128 = 0, highest: i128 = 0, pub readonly cooldown_left: Ticks }

pub fn RunningTotal.new(cooldown: Ticks) -> RunningTotal {
  RunningTotal { cooldown_left: cooldown }
}

// Adds `count` intervals. Each saves `saved` ticks, and takes `cooling` off the cooldown.
pub fn RunningTotal.add(edit self, count: Size, saved: Int, cooling: Ticks) {
  // The total moves one way through them, so only the first and last that count matter. The last is
  // where the next intervals start from.
  if @cooldown_left == 0 {
    @highest = max(@highest, @total)
  } else if i128(cooling) * count >= @cooldown_left {
    @highest = max(@highest, @total + i128(saved) * @cooldown_left.ceil_div(cooling))
    @cooldown_left = 0
  } else {
    @cooldown_left -= cooling * count
  }

  @total += i128(saved) * count
}

// Returns the highest total that counts, or 0, if the run ends here.
pub fn RunningTotal.finish(self) -> i128 { max(@highest, @total) }

// The rest of this module is only for proofs, which take one interval at a time.

pub spec data Step { saved: Int, cooling: Int }

// The highest total that counts, of the steps from `at` on, with `left` ticks of the cooldown to
// go.
pub spec fn best_ahead(steps: [Step], at: Int, left: Int) -> Int {
  decreases steps.size - at
  claim if left <= 0 { result >= 0 }

  step = steps.get(at) else return 0
  kept = step.saved + best_ahead(steps, at + 1, max(left - step.cooling, 0))
  if left <= 0 { max(kept, 0) } else { kept }
}

// What `finish` will return, once the steps from `at` on have been added.
pub spec fn RunningTotal.will_reach(self, steps: [Step], at: Int) -> Int {
  max(@highest, @total + best_ahead(steps, at, @cooldown_left))
}

// Why `add` can take the steps from `at` up to `end` together, if they're all the same.
pub proof fn equal_steps_add_up(steps: [Step], at: Int, end: Int, left: Int, step: Step) {
  spec count = end - at
  spec kept = step.saved * count + best_ahead(steps, end, max(left - step.cooling * count, 0))

  require 0 <= at < end <= steps.size, left >= 0, step.cooling >= 0
  require every each in at..end { steps[each] == step }
  decreases end - at

  claim best_ahead(steps, at, left)
    == if left == 0 {
      max(kept, 0)
    } else if step.cooling * count >= left {
      max(kept, step.saved * left.ceil_div(step.cooling))
    } else {
      kept
    }

  if at + 1 < end {
    equal_steps_add_up(steps, at + 1, end, max(left - step.cooling, 0), step)
  }
}
