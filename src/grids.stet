// How one component's rows are divided among its workers. Each worker has a seat, and each seat has
// a block of neighboring rows, which may be empty.
import ./climate { Ticks }

// The block of seat n runs from row `cuts[n]` up to row `cuts[n + 1]`.
pub type Grid { pub readonly cuts: List<Size> }
  claim @cuts.size >= 2 and @cuts[0] == 0
  claim every later in 0..@cuts.size {
    every earlier in 0..later { @cuts[earlier] <= @cuts[later] }
  }

// The rows from `first` up to, but not including, `end`.
pub data Block { first: Size, end: Size }

pub fn Block.has(self, row: Int) -> Bool { @first <= row < @end }

pub fn Grid.seats(self) -> Size { @cuts.size - 1 }
pub fn Grid.rows(self) -> Size { @cuts[@cuts.size - 1] }

pub fn Grid.block(self, seat: Size) -> Block {
  require seat < @seats()

  Block { first: @cuts[seat], end: @cuts[seat + 1] }
}

pub fn Grid.owner(self, row: Size) -> Size {
  require row < @rows()

  // Every row is in the block of its owner, and in no other.
  claim result < @seats()
  claim every seat in 0..@seats() { @block(seat).has(row) == (seat == result) }

  @cuts.partition_point(cut => cut <= row) - 1
}

// Returns how long an interval takes, which is the time of the slowest block.
pub fn Grid.ticks(self, row_ticks: [Ticks]) -> Ticks {
  require row_ticks.size == @rows()
  claim every seat in 0..@seats() { row_ticks[@cuts[seat]..@cuts[seat + 1]].sum() <= result }
  claim any seat in 0..@seats() { row_ticks[@cuts[seat]..@cuts[seat + 1]].sum() == result }
  claim result == @slowest_of(row_ticks, @seats())

  totals = List.filled_by(@seats(), seat => row_ticks[@cuts[seat]..@cuts[seat + 1]].sum())
  totals.max() else panic("a grid has a seat")
}

// The same for the first `seats` blocks, in a form that always has a value.
pub spec fn Grid.slowest_of(self, row_ticks: [Ticks], seats: Int) -> Int {
  claim if row_ticks.size == @rows() and 1 <= seats <= @seats() {
    (every seat in 0..seats { row_ticks[@cuts[seat]..@cuts[seat + 1]].sum() <= result })
      and any seat in 0..seats { row_ticks[@cuts[seat]..@cuts[seat + 1]].sum() == result }
  }

  if row_ticks.size != @rows() or seats < 1 or seats > @seats() { return 0 }
  last = row_ticks[@cuts[seats - 1]..@cuts[seats]].sum()
  if seats == 1 { last } else { max(@slowest_of(row_ticks, seats - 1), last) }
}

// Counts the rows that have another seat in `next`.
pub fn Grid.rows_moved(self, next: Grid) -> Size {
  require next.rows() == @rows()
  claim result == range_list(0, @rows()).count(row => @owner(row) != next.owner(row))

  // Every quote needs this, so it steps through the blocks and doesn't search for each row's owner.
  var moved = 0, seat = 0
  for row in 0..@rows() {
    invariant 0 <= seat < @seats() and @cuts[seat] <= row
    invariant moved == range_list(0, row).count(done => @owner(done) != next.owner(done))

    while @cuts[seat + 1] <= row { seat += 1 }
    if seat >= next.seats() or not next.block(seat).has(row) { moved += 1 }
  }

  moved
}

// Returns the same blocks, and enough empty ones after them to make this many `seats`.
pub fn Grid.with_idle_seats(self, seats: Size) -> Grid {
  require seats >= @seats()
  claim result.seats() == seats and result.only_adds_idle_seats(self)

  Grid { cuts: @cuts + List.filled(seats - @seats(), @rows()) }
}

pub spec fn Grid.only_adds_idle_seats(self, working: Grid) -> Bool {
  @seats() >= working.seats()
    and every at, cut in @cuts { cut == working.cuts[min(at, working.seats())] }
}

// Returns a grid whose slowest block is as fast as can be.
pub fn balance(row_ticks: [Ticks], seats: Size) -> Grid {
  require seats >= 1
  claim result.seats() == seats and result.rows() == row_ticks.size

  // No block can be faster than an even share or than its slowest row, and their sum is enough.
  share = row_ticks.sum().ceil_div(seats)
  slowest_row = row_ticks.max() else 0
  var low = max(share, slowest_row), high = share + slowest_row
  while low < high {
    limit = low + (high - low) / 2
    if fits(row_ticks, seats, limit) { high = limit } else { low = limit + 1 }
  }

  var cuts: List<Size> = [0], row = 0
  for _ in 1..seats {
    row = block_end(row_ticks, row, low)
    cuts.push(row)
  }

  cuts.push(row_ticks.size)
  Grid { cuts }
}

fn fits(row_ticks: [Ticks], seats: Size, limit: Int) -> Bool {
  var row = 0
  for _ in 0..seats {
    row = block_end(row_ticks, row, limit)
    if row == row_ticks.size { return true }
  }

  false
}

// Returns the end of the longest block that starts at `first` and takes no more than `limit`.
fn block_end(row_ticks: [Ticks], first: Size, limit: Int) -> Size {
  require first <= row_ticks.size
  claim first <= result <= row_ticks.size

  var total = 0
  for row in first..row_ticks.size {
    total += row_ticks[row]
    if total > limit { return row }
  }

  row_ticks.size
}
