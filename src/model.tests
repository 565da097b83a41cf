// A plain model of the climate, on whole grids, with no workers, parcels or messages. It calls
// nothing of the program's. The components are numbered: 0 is the ocean, 1 the air and 2 the ice.

pub data Outcome {
  fields: List<List<List<Int>>>,  // by component, row and column
  exports: List<List<Int>>,       // by interval and component
}

// What each row's calculation takes, by interval, component and row.
pub type Costs = List<List<List<Int>>>

pub fn run(rows: Size, columns: Size, intervals: Size, thaw: Int?) -> Outcome {
  evolve(rows, columns, intervals, thaw).0
}

pub fn costs(rows: Size, columns: Size, intervals: Size, thaw: Int?) -> Costs {
  evolve(rows, columns, intervals, thaw).1
}

fn evolve(rows: Size, columns: Size, intervals: Size, thaw: Int?) -> (Outcome, Costs) {
  var fields = List.filled_by(
    3,
    part => List.filled_by(rows, row => List.filled_by(columns, column => {
      [900 + (37 * row + 91 * column) % 200, 40 + (5 * row + 3 * column) % 20, 0][part]
    })),
  )

  var exports = List<List<Int>>(), ticks: Costs = []
  for interval in 1..=intervals {
    warmth = if interval >= (thaw else intervals + 1) { 20 } else { max(8 - interval, -22) }
    var next = copy fields, exported: List<Int> = [0, 0, 0]
    for part in 0..3 {
      for row in 0..rows {
        for column in 0..columns {
          water = fields[part][row][column]
          degrees = 90 * min(row, rows - 1 - row) / rows - 5 * column % 7 + warmth
          crossing = [water / 40, water / 2, min(water, 8 * max(degrees, 0))][part]
          next[part][row][column] -= crossing
          next[(part + 1) % 3][row][column] += crossing
          exported[part] += crossing

          for neighbor in [row - 1, row + 1] {
            if neighbor < 0 or neighbor >= rows { continue }
            share = (water - crossing) / [8, 4, 64][part]
            next[part][row][column] -= share
            next[part][neighbor][column] += share
          }
        }
      }
    }

    for part in 0..3 {
      for row in 0..rows {
        for column in 0..columns {
          here = next[part][row][column]
          west = next[part][row][(column + columns - 1) % columns]
          divisor = [8, 4, 32][part]
          fields[part][row][column] = here - here / divisor + west / divisor
        }
      }
    }

    exports.push(exported)
    ticks.push(List.filled_by(3, part => {
      next[part].map(cells => cells.sum(water => [4, 3, 1 + water / 16][part]))
    }))
  }

  (Outcome { fields, exports }, ticks)
}
