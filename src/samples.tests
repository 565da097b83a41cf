// Terms and offers that the tests of several modules start from.
import ./climate { Ticks, World }
import ./components { Component, trio }
import ./offers { offer }
import ./plans { Plan }
import ./terms { Policy, Prices, Terms }

pub const free = Prices { worker: 0, row: 0 }

// Terms with no forecast and no cooldown.
pub fn plain_terms(world: World, policy: Policy, prices: Prices) -> Terms {
  Terms { world, policy, prices, forecast: none, cooldown: 0 }
}

// Returns the plan that the leaders would agree on, if each component's rows took `row_ticks`.
pub fn negotiate(plan: Plan, terms: Terms, row_ticks: fn(Component) -> List<Ticks>) -> Plan {
  workers = plan.now.roster.workers
  offers = trio(component => {
    offer(plan.now.grids.at(component), row_ticks(component), workers, terms.policy, terms.prices)
  })

  plan.next(offers, terms)
}

// The same, if each row of the `slow` component took 10 ticks, and every other row 1.
pub fn negotiate_with_slow(plan: Plan, terms: Terms, slow: Component) -> Plan {
  negotiate(plan, terms, component => {
    List.filled(terms.world.rows, Ticks(if component == slow { 10 } else { 1 }))
  })
}
