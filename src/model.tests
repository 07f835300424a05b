// The plain version, for tests. It lists loops by walking every path, and knows nothing of
// frontiers or diagrams.
import ./grid { Edge, Grid }
import ./puzzle { Clue, Puzzle }

// A row and a column.
type Dot = (Int, Int)

// The dots in the order that they're visited, with the first repeated at the end.
pub type Loop { dots: List<Dot> }

pub fn all_loops(grid: Grid) -> List<Loop> {
  var loops = List<Loop>()
  for row in 0..grid.rows {
    for column in 0..grid.columns {
      // Every loop has a first dot in reading order, and one direction that leaves it to the right.
      var path: List<Dot> = [(row, column), (row, column + 1)]
      walk(grid, edit path, edit loops)
    }
  }

  loops
}

fn walk(grid: Grid, edit path: List<Dot>, edit loops: List<Loop>) {
  (row, column) = path[path.size - 1]
  for next in [(row - 1, column), (row + 1, column), (row, column - 1), (row, column + 1)] {
    if next == path[0] and path.size > 2 { loops.push(Loop { dots: path + [next] }) }
    is_on_grid = next.0 <= grid.rows and 0 <= next.1 <= grid.columns
    if is_on_grid and next > path[0] and not path.has(next) {
      path.push(next)
      walk(grid, edit path, edit loops)
      path.pop()
    }
  }
}

// Counts the steps that run between two of a cell's corners.
pub fn Loop.sides_used(self, grid: Grid, cell: Int) -> Int {
  (row, column) = (cell / grid.columns, cell % grid.columns)
  var sides = 0, was_at_corner = false
  for dot in @dots {
    is_at_corner = row <= dot.0 <= row + 1 and column <= dot.1 <= column + 1
    if was_at_corner and is_at_corner { sides += 1 }
    was_at_corner = is_at_corner
  }

  sides
}

// Returns the loop's edges in order, to compare with the program's.
pub fn Loop.edges(self, grid: Grid) -> List<Edge> {
  List
    .filled_by(@dots.size - 1, i => {
      (a, b) = (@dots[i], @dots[i + 1])
      (row, column) = (min(a.0, b.0), min(a.1, b.1))
      if a.0 == b.0 { grid.edge_right_of(row, column) } else { grid.edge_below(row, column) }
    })
    .sorted()
}

pub fn Loop.meets(self, puzzle: Puzzle) -> Bool {
  for cell, clue in puzzle.clues {
    if clue is some(sides) and sides != @sides_used(puzzle.grid, cell) { return false }
  }

  true
}

pub fn solutions(puzzle: Puzzle) -> List<Loop> {
  all_loops(puzzle.grid).filter(found => found.meets(puzzle))
}

// Returns a puzzle that has a solution, with clues in the cells that `shown` has bits for.
fn solvable_puzzle(grid: Grid, choice: u16, shown: u16) -> Puzzle {
  loops = all_loops(grid)
  chosen = loops[Int(choice) % loops.size]
  var puzzle = Puzzle.blank(grid)
  for cell in 0..grid.cell_count() {
    if (shown >> cell) & 1 == 1 {
      puzzle = puzzle.with_clue(cell, chosen.sides_used(grid, cell))
    }
  }

  puzzle
}

// A puzzle for a test to generate, of up to 12 cells. One stray clue may leave it with no solution.
pub data Sample { shape: Shape, choice: u16, shown: u16, stray: (u8, Clue)? }

pub table Shape | rows: Int | columns: Int {
  square        | 3         | 3
  tall          | 4         | 3
  wide          | 3         | 4
  two_rows      | 2         | 5
  two_columns   | 5         | 2
  one_row       | 1         | 4
  tiny          | 2         | 2
  one_cell      | 1         | 1
}

pub fn Sample.puzzle(self) -> Puzzle {
  grid = Grid.of(@shape.rows, @shape.columns) catch _ { panic("every shape is narrow") }
  puzzle = solvable_puzzle(grid, @choice, @shown)
  (cell, clue) = @stray else return puzzle
  puzzle.with_clue(Int(cell) % grid.cell_count(), clue)
}
