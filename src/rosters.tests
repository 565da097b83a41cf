import ./ranges { OneTo5 }

test "a lender's last workers take new seats at the borrower's end" {
  roster = Roster(Trio { ocean: 3, air: 2, ice: 1 })
  expect roster.crews == Trio { ocean: [0, 1, 2], air: [3, 4], ice: [5] }

  lent = roster.resized(Trio { ocean: 1, air: 2, ice: 3 })
  expect lent.crews == Trio { ocean: [0], air: [3, 4], ice: [5, 1, 2] }
  expect lent.post(2) == Post { component: :ice, seat: 2 }
}

test "a seat that's kept has the same worker" (before: Trio<OneTo5>, ocean: OneTo5, air: OneTo5) {
  roster = Roster(trio(component => CrewSize(before.at(component))))
  ice = CrewSize.of(roster.workers - ocean - air) else return
  next = roster.resized(Trio { ocean, air, ice })
  for worker in 0..roster.workers {
    post = roster.post(worker)
    if post.seat < next.sizes().at(post.component) { expect next.post(worker) == post }
  }
}
