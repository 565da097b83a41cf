// The toy physics. Each component has a grid of cells that hold whole units of water, with a row
// for each latitude from pole to pole. In an interval, every row is split into parcels, the parcels
// for each row are added up, and the row drifts east. None of this knows about workers.
part undivided

import ./components { Component, Trio, downstream, upstream }

// A count or a number of ticks from the command line. The bound keeps the arithmetic on any run
// that fits in memory within 64 bits.
pub type Amount = Int where 0 <= it <= 1_000_000
pub type Positive = Int where 1 <= it <= 1_000_000
pub type Water = Int where 0 <= it
pub type Ticks = Int where 0 <= it

// What each row took in an interval.
pub type Timings = Trio<List<Ticks>>

// `thaw` is the first interval after the ice age, if that ever ends. Intervals count from 1.
pub data World { rows: Positive, columns: Positive, intervals: Positive, thaw: Positive? = none }

pub data Row { component: Component, index: Size, cells: List<Water> }

// Water that's on its way to a row. It's a border value if it comes from another component.
pub data Parcel { source: Component, component: Component, row: Size, cells: List<Water> }

type Divisor = Int where 4 <= it

// In an interval, one part in this many of a cell's water moves to each neighboring row.
table spread(component: Component) -> Divisor {
  :ocean => 8
  :air   => 4
  :ice   => 64
}

// In an interval, one part in this many of a cell's water moves one column east.
table drift(component: Component) -> Divisor {
  :ocean => 8
  :air   => 4
  :ice   => 32
}

pub fn World.first_row(self, component: Component, index: Size) -> Row {
  claim result.component == component and result.index == index and @is_right(0, result)

  cells = List.filled_by(@columns, column => first_cell(component, index, column))
  Row { component, index, cells }
}

fn first_cell(component: Component, row: Size, column: Size) -> Water {
  match component {
    :ocean => 900 + (row * 37 + column * 91) % 200
    :air => 40 + (row * 5 + column * 3) % 20
    :ice => 0
  }
}

// The land is warmest at the equator, and has ridges that run from north to south. The ice age
// takes 30 intervals to reach its coldest.
fn World.temperature(self, interval: Int, row: Size, column: Size) -> Int {
  latitude = 90 * min(row, @rows - 1 - row) / @rows
  ridge = column * 5 % 7
  has_thawed = @thaw is some(thaw) and interval >= thaw
  latitude - ridge + if has_thawed { 20 } else { 8 - min(interval, 30) }
}

// Returns how much of a cell's water crosses the border to the next component.
fn outflow(component: Component, water: Water, temperature: Int) -> Water {
  claim result <= water

  match component {
    :ocean => water / 40
    :air => water / 2
    :ice => if temperature <= 0 { 0 } else { min(water, temperature * 8) }
  }
}

// Splits a row into what stays, what crosses the border, and what spreads north and south. What
// would spread past a pole stays in its row.
pub fn World.split(self, interval: Size, row: Row) -> List<Parcel> {
  require row.index < @rows
  claim every parcel in result { parcel.row < @rows and parcel.cells.size == row.cells.size }
  claim every column, water in row.cells { result.sum(parcel => parcel.cells[column]) == water }
  claim if interval >= 1 and @is_right(interval - 1, row) {
    @is_split(interval, row.component, row.index, result)
  }

  var kept = List<Water>(), border = List<Water>(), spreading = List<Water>()
  for column, water in row.cells {
    invariant kept.size == column and border.size == column and spreading.size == column
    invariant if interval >= 1 and @is_right(interval - 1, row) {
      every done in 0..column {
        kept[done] == @kept(interval, row.component, row.index, done)
          and border[done] == @crossing(interval, row.component, row.index, done)
          and spreading[done] == @spreading(interval, row.component, row.index, done)
      }
    }

    leaving = outflow(row.component, water, @temperature(interval, row.index, column))
    share = (water - leaving) / spread(row.component)
    border.push(leaving)
    spreading.push(share)
    kept.push(water - leaving - 2 * share)
  }

  source = row.component
  [
    Parcel { source, component: source, row: row.index, cells: kept },
    Parcel { source, component: downstream(source), row: row.index, cells: border },
    Parcel { source, component: source, row: max(row.index - 1, 0), cells: spreading },
    Parcel { source, component: source, row: min(row.index + 1, @rows - 1), cells: spreading },
  ]
}

pub fn Row.absorb(edit self, parcel: Parcel) {
  require parcel.component == @component, parcel.row == @index, parcel.cells.size == @cells.size
  claim @component == old @component and @index == old @index and @cells.size == old @cells.size
  claim every column, water in @cells { water == (old @cells)[column] + parcel.cells[column] }

  for column, water in parcel.cells { @cells[column] += water }
}

// Does the row's calculation for an interval, and returns the simulated time that it took.
pub fn Row.advance(edit self) -> Ticks {
  claim @cells.sum() == (old @cells).sum()
  claim is_advanced(old self, self, result)

  divisor = drift(@component)
  last = @cells.last() else return 0
  var arriving = last / divisor, ticks = 0
  for column in 0..@cells.size {
    invariant @cells.size == old @cells.size and @cells[column..] == (old @cells)[column..]
    invariant arriving == (old @cells)[west(column, @cells.size)] / divisor
    invariant @cells.sum() + arriving == (old @cells).sum() + last / divisor

    water = @cells[column]
    ticks += cell_ticks(@component, water)
    @cells[column] = water - water / divisor + arriving
    arriving = water / divisor
  }

  ticks
}

// Only the ice gets slower, as it gets thicker.
fn cell_ticks(component: Component, water: Water) -> Ticks {
  match component {
    :ocean => 4
    :air => 3
    :ice => 1 + water / 16
  }
}
