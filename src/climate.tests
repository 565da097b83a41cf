const world = World { rows: 4, columns: 2, intervals: 50, thaw: 40 }

test "an ocean row evaporates into the air, and spreads both ways" {
  expect world.split(1, Row { component: :ocean, index: 1, cells: [800, 39] }) == [
    Parcel { source: :ocean, component: :ocean, row: 1, cells: [586, 31] },
    Parcel { source: :ocean, component: :air, row: 1, cells: [20, 0] },
    Parcel { source: :ocean, component: :ocean, row: 0, cells: [97, 4] },
    Parcel { source: :ocean, component: :ocean, row: 2, cells: [97, 4] },
  ]
}

test "nothing spreads past a pole" {
  expect world.split(1, world.first_row(:air, 0)).map(parcel => parcel.row) == [0, 0, 0, 1]
  expect world.split(1, world.first_row(:air, 3)).map(parcel => parcel.row) == [3, 3, 2, 3]
}

test "polar ice melts before the ice age and after it, but not during it" {
  pole = Row { component: :ice, index: 0, cells: [500, 10] }
  expect world.split(1, pole)[1].cells == [56, 10]
  expect world.split(39, pole)[1].cells == [0, 0]
  expect world.split(40, pole)[1].cells == [160, 10]
}

test "a row drifts east, around the globe" {
  var row = Row { component: :air, index: 0, cells: [0, 40, 80] }
  expect row.advance() == 9
  expect row.cells == [20, 30, 70]
}

test "thick ice takes longer than bare land" {
  var bare = Row { component: :ice, index: 0, cells: [0, 0] }
  var thick = Row { component: :ice, index: 0, cells: [160, 320] }
  expect bare.advance() == 2
  expect thick.advance() == 32
}
