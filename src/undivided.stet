// What the climate would do if no grid were divided, as a formula for each cell. It knows nothing
// of workers, parcels or messages, so whatever is proved equal to it can't depend on them.
part of climate

// The water in a cell at the end of an interval, or at the start of the run for interval 0.
pub spec fn World.water(
  self,
  interval: Size,
  component: Component,
  row: Size,
  column: Size,
) -> Int {
  opaque

  decreases (interval, 4)

  if interval == 0 { return first_cell(component, row, column) }
  here = @mixed(interval, component, row, column)
  upwind = @mixed(interval, component, row, west(column, @columns))
  here - here / drift(component) + upwind / drift(component)
}

// The water in a cell after the interval's exchange, and before its drift.
pub spec fn World.mixed(
  self,
  interval: Size,
  component: Component,
  row: Size,
  column: Size,
) -> Int {
  opaque

  decreases (interval, 3)

  @kept(interval, component, row, column)
    + @spreading(interval, component, north(row), column)
    + @spreading(interval, component, @south(row), column)
    + @crossing(interval, upstream(component), row, column)
}

spec fn west(column: Size, columns: Size) -> Size {
  if column == 0 { max(columns - 1, 0) } else { column - 1 }
}

// A pole is its own neighbor.
pub spec fn north(row: Size) -> Size { max(row - 1, 0) }
pub spec fn World.south(self, row: Size) -> Size { min(row + 1, @rows - 1) }

pub spec fn World.kept(self, interval: Size, component: Component, row: Size, column: Size) -> Int {
  opaque

  decreases (interval, 2)

  if interval == 0 { return 0 }
  @water(interval - 1, component, row, column)
    - @crossing(interval, component, row, column)
    - 2 * @spreading(interval, component, row, column)
}

pub spec fn World.spreading(
  self,
  interval: Size,
  component: Component,
  row: Size,
  column: Size,
) -> Int {
  opaque

  decreases (interval, 1)

  if interval == 0 { return 0 }
  water = @water(interval - 1, component, row, column)
  (water - @crossing(interval, component, row, column)) / spread(component)
}

pub spec fn World.crossing(
  self,
  interval: Size,
  component: Component,
  row: Size,
  column: Size,
) -> Int {
  opaque

  decreases (interval, 0)

  if interval == 0 { return 0 }
  water = @water(interval - 1, component, row, column)
  match component {
    :ocean => water / 40
    :air => water / 2
    :ice => min(water, 8 * max(@temperature(interval, row, column), 0))
  }
}

// The water that a row sends across the border in an interval.
pub spec fn World.exported(self, interval: Size, component: Component, row: Size) -> Int {
  opaque

  range_list(0, @columns).sum(column => @crossing(interval, component, row, column))
}

pub spec fn World.all_exported(self, interval: Size, component: Component) -> Int {
  range_list(0, @rows).sum(row => @exported(interval, component, row))
}

// What a row's calculation takes in an interval.
pub spec fn World.ticks(self, interval: Size, component: Component, row: Size) -> Int {
  opaque

  range_list(0, @columns).sum(column => match component {
    :ocean => 4
    :air => 3
    :ice => 1 + @mixed(interval, component, row, column) / 16
  })
}

// Says that a row is as it should be at the end of an interval.
pub spec fn World.is_right(self, interval: Size, row: Row) -> Bool {
  row.cells.size == @columns and every column, water in row.cells {
    water == @water(interval, row.component, row.index, column)
  }
}

// The same, between the interval's exchange and its drift.
pub spec fn World.is_mixed(self, interval: Size, row: Row) -> Bool {
  row.cells.size == @columns and every column, water in row.cells {
    water == @mixed(interval, row.component, row.index, column)
  }
}

// Says that these are the parcels of a row in an interval.
pub spec fn World.is_split(
  self,
  interval: Size,
  component: Component,
  row: Size,
  parcels: [Parcel],
) -> Bool {
  [kept, border, northward, southward] = parcels else return false
  (every parcel in parcels { parcel.source == component and parcel.cells.size == @columns })
    and kept.component == component
    and kept.row == row
    and border.component == downstream(component)
    and border.row == row
    and northward.component == component
    and northward.row == north(row)
    and southward.component == component
    and southward.row == @south(row)
    and border.cells.sum() == @exported(interval, component, row)
    and every column in 0..@columns {
      kept.cells[column] == @kept(interval, component, row, column)
        and border.cells[column] == @crossing(interval, component, row, column)
        and northward.cells[column] == @spreading(interval, component, row, column)
        and southward.cells[column] == @spreading(interval, component, row, column)
    }
}

spec fn drifted(row: Row, column: Size) -> Int {
  here = row.cells.get(column) else 0
  upwind = row.cells.get(west(column, row.cells.size)) else 0
  here - here / drift(row.component) + upwind / drift(row.component)
}

// Says that a row's calculation turned `before` into `after`, and took this long.
pub spec fn is_advanced(before: Row, after: Row, ticks: Int) -> Bool {
  after.component == before.component
    and after.index == before.index
    and after.cells.size == before.cells.size
    and ticks == before.cells.sum(water => cell_ticks(before.component, water))
    and every column, water in after.cells { water == drifted(before, column) }
}

pub proof fn advances_rightly(world: World, interval: Size, before: Row, after: Row, ticks: Int) {
  require interval >= 1, world.is_mixed(interval, before), is_advanced(before, after, ticks)
  claim world.is_right(interval, after)
  claim ticks == world.ticks(interval, before.component, before.index)
}
