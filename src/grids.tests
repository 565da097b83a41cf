import ./ranges { OneTo5 }

expect balance([1, 1, 1, 1, 1, 1], 3).cuts == [0, 2, 4, 6]
expect balance([9, 8, 1, 1, 1, 1, 8, 9], 4).cuts == [0, 1, 4, 7, 8]

test "workers beyond the number of rows get empty blocks, and own nothing" {
  grid = balance([5, 5], 4)
  expect grid.cuts == [0, 1, 2, 2, 2]
  expect grid.owner(0) == 0 and grid.owner(1) == 1
}

test "a row moves when its seat changes" {
  two = balance([1, 1, 1, 1, 1, 1], 2)
  three = balance([1, 1, 1, 1, 1, 1], 3)
  expect two.rows_moved(two) == 0
  expect two.rows_moved(three) == 3 and three.rows_moved(two) == 3
}

// Tries every way to cut the rows.
fn fastest(row_ticks: [Ticks], seats: Int) -> Int {
  var best = row_ticks.sum()
  if seats == 1 { return best }
  for cut in 0..=row_ticks.size {
    best = min(best, max(row_ticks[..cut].sum(), fastest(row_ticks[cut..], seats - 1)))
  }

  best
}

type FewRows = List<u8> where it.size <= 10

test "no other cuts are faster" (costs: FewRows, seats: OneTo5) {
  row_ticks = costs.map(cost => Ticks(cost))
  expect balance(row_ticks, seats).ticks(row_ticks) == fastest(row_ticks, seats)
}
