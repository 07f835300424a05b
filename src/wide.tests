// Generated puzzles that are too wide for the plain sweep, unless they have nearly every clue.
// Their loops are grown a cell at a time, without any of the program's own code.
import random
import ./grid { Grid }
import ./puzzle { Clue, Puzzle }

pub type Width = Int where 7 <= it <= 20

// Returns a puzzle that has a solution. It's square, tall or wide, and has clues in about this
// share of its cells.
pub fn draft(width: Width, percent_shown: Int, seed: Int) -> Puzzle {
  var rng = random.new(seed)
  length = width + rng.below(3)
  (rows, columns) = if rng.below(2) == 0 { (width, length) } else { (length, width) }
  region = Region.grow(rows, columns, edit rng)
  clues = List<Clue?>.filled_by(rows * columns, cell => {
    if rng.below(100) < percent_shown { region.sides(cell / columns, cell % columns) } else { none }
  })

  Puzzle { grid: Grid { rows, columns }, clues }
}

// The cells inside a loop.
type Region { rows: Int, columns: Int, cells: List<Bool> }

const beside: List<(Int, Int)> = [(-1, 0), (0, 1), (1, 0), (0, -1)]

const around: List<(Int, Int)> = [
  (-1, -1),
  (-1, 0),
  (-1, 1),
  (0, 1),
  (1, 1),
  (1, 0),
  (1, -1),
  (0, -1),
]

// Starts from the whole grid, or from one cell, which leaves many zeros.
fn Region.grow(rows: Int, columns: Int, edit rng: random.Rng) -> Region {
  var region = Region { rows, columns, cells: List.filled(rows * columns, rng.below(4) > 0) }
  region.cells[rng.below(rows * columns)] = true
  for _ in 0..40 * rows * columns {
    cell = rng.below(rows * columns)
    if region.may_flip(cell / columns, cell % columns) {
      region.cells[cell] = not region.cells[cell]
    }
  }

  region
}

fn Region.has(self, row: Int, column: Int) -> Bool {
  0 <= row < @rows and 0 <= column < @columns and @cells[row * @columns + column]
}

fn Region.sides(self, row: Int, column: Int) -> Clue {
  beside.count(((down, across)) => @has(row + down, column + across) != @has(row, column))
}

// The outline stays one loop if it runs along the cell, and comes to it just once.
fn Region.may_flip(self, row: Int, column: Int) -> Bool {
  var changes = 0, last = @has(row, column - 1)
  for (down, across) in around {
    is_inside = @has(row + down, column + across)
    changes += Int(replace(edit last, is_inside) != is_inside)
  }

  changes == 2 and @sides(row, column) is 1..=3
}
