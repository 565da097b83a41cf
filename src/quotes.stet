// A quote is what a component says that one grid would take, and what changing to it would cost.
// It promises that those figures are accurate for its layout, and so for the grid that it expands
// to if it's taken.
import ./climate { Ticks }
import ./forecasts { fastest_ticks }
import ./grids { Grid, balance }
import ./terms { Prices }

// With a crew of `crew_size` workers, an interval is predicted to take `ticks`, after one `pause`
// to change over. A quote only names its grid, since an offer has one or more for every size of
// crew, and with thousands of workers their grids would take gigabytes.
pub data Quote {
  crew_size: Size,  // counts the layout's working seats, and any idle ones after them
  layout: Layout,
  ticks: Ticks,
  pause: Ticks,
  employs_newcomers: Bool,  // whether each worker that would join is given rows
}

pub type Layout =
  | current                       // the grid that the component has
  | fastest(working_seats: Size)  // the fastest grid with this many seats

pub fn quote(layout: Layout, current: Grid, row_ticks: [Ticks], prices: Prices) -> Quote {
  claim result.layout == layout and result.is_accurate_for_layout(current, row_ticks, prices)
  claim match layout {
    :current => result.crew_size == current.seats()
    :fastest(working_seats) =>
      result.crew_size == working_seats and fastest_ticks(row_ticks, working_seats) == result.ticks
  }

  grid = layout.working_grid(current, row_ticks)
  joining = max(grid.seats() - current.seats(), 0)
  Quote {
    crew_size: grid.seats(),
    layout,
    ticks: grid.ticks(row_ticks),
    pause: prices.worker * joining + prices.row * current.rows_moved(grid),
    employs_newcomers: employs_from(grid, current.seats()),
  }
}

// Works out the grid for a quote's whole crew.
pub fn Quote.grid(self, current: Grid, row_ticks: [Ticks]) -> Grid {
  claim result.seats() == @crew_size and @expands_to(result, current, row_ticks)

  @layout.working_grid(current, row_ticks).with_idle_seats(@crew_size)
}

fn Layout.working_grid(self, current: Grid, row_ticks: [Ticks]) -> Grid {
  match self {
    :current => current
    :fastest(working_seats) => balance(row_ticks, working_seats)
  }
}

fn employs_from(grid: Grid, first_seat: Size) -> Bool {
  claim result == has_rows_from(grid, first_seat)

  for seat in first_seat..grid.seats() {
    block = grid.block(seat)
    if block.first == block.end { return false }
  }

  true
}

// The rest of this module says what a quote promises, and only claims and proofs use it.

// Says that a quote's time is that of the grid's slowest block, and that its pause is the price of
// the seats gained and the rows that change seat.
pub spec fn Quote.is_accurate_for(
  self,
  grid: Grid,
  current: Grid,
  row_ticks: [Ticks],
  prices: Prices,
) -> Bool {
  current.rows() == row_ticks.size
    and grid.rows() == row_ticks.size
    and @crew_size == grid.seats()
    and @ticks == grid.slowest_of(row_ticks, grid.seats())
    and @pause
      == prices.worker * max(grid.seats() - current.seats(), 0)
        + prices.row * range_list(0, row_ticks.size)
          .count(row => current.owner(row) != grid.owner(row))
    and @employs_newcomers == has_rows_from(grid, current.seats())
}

spec fn has_rows_from(grid: Grid, first_seat: Size) -> Bool {
  every seat in first_seat..grid.seats() { grid.cuts[seat] < grid.cuts[seat + 1] }
}

// Says that a quote would be accurate with just its layout's working seats, and that any seats
// beyond those are ones that its component already has. This is what holds when it's offered.
pub spec fn Quote.is_accurate_for_layout(
  self,
  current: Grid,
  row_ticks: [Ticks],
  prices: Prices,
) -> Bool {
  @layout.known_working_grid(current, row_ticks) is some(working)
    and working.seats() <= @crew_size <= max(working.seats(), current.seats())
    and Quote { ..self, crew_size: working.seats() }.is_accurate_for(
      working, current, row_ticks, prices,
    )
}

// Says that a grid is the quote's layout, with idle seats for the rest of its crew. This is what
// holds when it's taken.
pub spec fn Quote.expands_to(self, grid: Grid, current: Grid, row_ticks: [Ticks]) -> Bool {
  grid.seats() == @crew_size
    and @layout.known_working_grid(current, row_ticks) is some(working)
    and grid.only_adds_idle_seats(working)
}

// To a proof, this is none if `balance` doesn't return.
fn Layout.known_working_grid(self, current: Grid, row_ticks: [Ticks]) -> Grid? {
  @working_grid(current, row_ticks)
}

// So a quote is accurate for the grid that's adopted, since workers that stay with no rows change
// neither the time nor the pause.
pub proof fn idling_is_free(
  quoted: Quote,
  grid: Grid,
  current: Grid,
  row_ticks: [Ticks],
  prices: Prices,
) {
  require quoted.is_accurate_for_layout(current, row_ticks, prices),
    quoted.expands_to(grid, current, row_ticks)
  claim quoted.is_accurate_for(grid, current, row_ticks, prices)

  if quoted.layout.known_working_grid(current, row_ticks) is some(working) {
    prove every row in 0..row_ticks.size { grid.owner(row) == working.owner(row) }
    prove if grid.seats() == working.seats() { grid.cuts == working.cuts }
    idle_seats_take_no_time(grid, working, row_ticks, grid.seats())
  }
}

proof fn idle_seats_take_no_time(grid: Grid, working: Grid, row_ticks: [Ticks], seats: Int) {
  require grid.only_adds_idle_seats(working), working.rows() == row_ticks.size
  require 1 <= seats <= grid.seats()
  decreases seats
  claim grid.slowest_of(row_ticks, seats)
    == working.slowest_of(row_ticks, min(seats, working.seats()))

  if seats > 1 { idle_seats_take_no_time(grid, working, row_ticks, seats - 1) }
}
