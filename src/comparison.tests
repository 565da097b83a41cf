import ./climate { World }
import ./components { Component }
import ./networks { Links }
import ./samples { plain_terms }
import ./terms { Prices }

const setup = Setup {
  terms: plain_terms(World { rows: 4, columns: 3, intervals: 5 }, :lend, Prices {
    worker: 5,
    row: 1,
  }),
  sizes: Trio { ocean: 3, air: 2, ice: 1 },
  links: Links { delay: 1 },
  seed: 1,
}

test "the scores don't depend on which policy was asked for" {
  other = Setup { ..setup, terms: Terms { ..setup.terms, policy: each(:reshape, :fixed) } }
  scores = compare(setup, simulation.run(setup))
  expect scores[0]
    == Score { policy: :lend, waiting: Trio { ocean: 10, air: 40, ice: 4 }, elapsed: 151 }
  expect compare(other, simulation.run(other)) == scores
}

test "a cell or an exchanged total that differs is caught" {
  var run = simulation.run(setup)
  component = each(Component.all)
  if each(true, false) {
    run.fields.at(component)[3].cells[2] += 1
  } else {
    run.entries[4].shares.at(component).exported += 1
  }

  expect compare(setup, run) fails :climate_changed
}
