// Runs the same world under each policy, to show what lending is worth.
import ./components { Trio, trio }
import ./ledgers { Breach }
import ./simulation { Run, Setup }
import ./terms { Policy, Terms }

pub data Score { policy: Policy, waiting: Trio<Int>, elapsed: Int }

// `done` is the run of `setup` itself.
pub fn compare(setup: Setup, done: Run) -> List<Score> {
  Policy.all.map(policy => {
    if policy == setup.terms.policy { return score(policy, done) }
    other = simulation.run(Setup { ..setup, terms: Terms { ..setup.terms, policy } })
    if not has_same_climate(other, done) { fail Breach.climate_changed }
    score(policy, other)
  })
}

fn score(policy: Policy, run: Run) -> Score {
  Score { policy, waiting: trio(component => run.waiting(component)), elapsed: run.elapsed }
}

fn has_same_climate(a: Run, b: Run) -> Bool { a.fields == b.fields and exports(a) == exports(b) }

fn exports(run: Run) -> List<Trio<Int>> {
  run.entries.map(entry => trio(component => entry.shares.at(component).exported))
}
