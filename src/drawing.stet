// Lines drawn on a grid.
import ./frontier
import ./grid { Edge, Grid, Position }
import ./puzzle { Clue, Puzzle }
import ./rules { is_solution }

pub type Drawing { grid: Grid, pub readonly is_drawn: List<Bool> }

pub fn Drawing.of(grid: Grid, edges: [Edge]) -> Drawing {
  var is_drawn = List.filled(grid.edge_count(), false)
  for edge in edges { is_drawn[edge] = true }
  Drawing { grid, is_drawn }
}

// For edges that should solve the puzzle, whether a sweep or solving by hand found them. A wrong
// loop is a bug, and is never shown or used.
pub fn Drawing.of_solution(puzzle: Puzzle, edges: [Edge]) -> Drawing {
  claim result.solves(puzzle) and is_solution(puzzle, result.is_drawn)

  drawing = Drawing.of(puzzle.grid, edges)
  if not drawing.solves(puzzle) { panic("a loop that was found isn't a solution") }
  drawing
}

// Returns the outline of the cells that are marked.
pub fn Drawing.around(grid: Grid, is_inside: [Bool]) -> Drawing {
  var is_drawn = List.filled(grid.edge_count(), false)
  for cell in 0..grid.cell_count() {
    for side in grid.sides(cell) { is_drawn[side] = is_drawn[side] != is_inside[cell] }
  }

  Drawing { grid, is_drawn }
}

// Marks the cells that a loop encloses.
pub fn Drawing.inside_cells(self) -> List<Bool> {
  var is_inside = false
  List.filled_by(@grid.cell_count(), cell => {
    Position { row, column } = @grid.position_of(cell)
    is_inside = (is_inside and column > 0) != @goes_down(row, column)
    is_inside
  })
}

pub fn Drawing.has(self, edge: Edge) -> Bool { @is_drawn[edge] }

// Returns the clue that's true of this drawing in a cell.
pub fn Drawing.clue_at(self, cell: Int) -> Clue { @grid.sides(cell).count(side => @is_drawn[side]) }

// Returns the puzzle that has this drawing's clue in every cell.
pub fn Drawing.with_every_clue(self) -> Puzzle {
  Puzzle { grid: @grid, clues: List<Clue?>.filled_by(@grid.cell_count(), cell => @clue_at(cell)) }
}

// Returns the puzzle with this drawing's clue in each empty cell, unless that clue is barred.
pub fn Drawing.with_allowed_clues(self, puzzle: Puzzle, barred: [Clue]) -> Puzzle {
  claim result.grid == puzzle.grid
  claim every cell, given in puzzle.clues {
    if given is none and result.clues[cell] is some(clue) {
      clue == @clue_at(cell) and not barred.has(clue)
    }
  }

  clues = List<Clue?>.filled_by(puzzle.clues.size, cell => {
    puzzle.clues[cell] else @allowed_clue_at(cell, barred)
  })

  Puzzle { grid: puzzle.grid, clues }
}

fn Drawing.allowed_clue_at(self, cell: Int, barred: [Clue]) -> Clue? {
  clue = @clue_at(cell)
  if barred.has(clue) { none } else { clue }
}

pub fn Drawing.solves(self, puzzle: Puzzle) -> Bool {
  claim if result { is_solution(puzzle, @is_drawn) }

  @passes_a_walk(puzzle) and frontier.accepts(puzzle, @is_drawn)
}

// This is only tested, but it doesn't depend on how rules.stet has put the rules.
fn Drawing.passes_a_walk(self, puzzle: Puzzle) -> Bool {
  @grid == puzzle.grid
    and @is_one_loop()
    and puzzle.cells_with_clues().all(cell => puzzle.clues[cell] == @clue_at(cell))
}

// Walks along the lines, so that it doesn't depend on how the sweep pairs their ends.
fn Drawing.is_one_loop(self) -> Bool {
  var neighbors = List.filled(@grid.dot_count(), List<Int>())
  for edge, is_drawn in @is_drawn {
    if not is_drawn { continue }
    (a, b) = @grid.ends(edge) else return false
    neighbors[a].push(b)
    neighbors[b].push(a)
  }

  if neighbors.any(dots => dots.size != 0 and dots.size != 2) { return false }
  start = neighbors.find_where(dots => dots.size == 2) else return false
  var previous = start, dot = neighbors[start][0], steps = 1
  while dot != start {
    next = if neighbors[dot][0] == previous { neighbors[dot][1] } else { neighbors[dot][0] }
    (previous, dot) = (dot, next)
    steps += 1
  }

  steps == @is_drawn.count(is_drawn => is_drawn)
}

// Returns a picture of the lines among a puzzle's clues.
pub fn Drawing.picture(self, puzzle: Puzzle) -> Text {
  var picture = ""
  for row in 0..=@grid.rows {
    var dots = "", cells = ""
    for column in 0..=@grid.columns {
      right = @goes_right(row, column)
      down = @goes_down(row, column)
      dots.add(dot_symbol(@goes_down(row - 1, column), down, @goes_right(row, column - 1), right))
      dots.add(if right { "───" } else { "   " })
      cells.add(if down { "│" } else { " " })
      if row < @grid.rows and column < @grid.columns {
        clue = puzzle.clues[row * @grid.columns + column]
        cells.add(if clue is some(sides) { " {sides} " } else { "   " })
      }
    }

    picture.add("{dots.trim_end()}\n")
    if row < @grid.rows { picture.add("{cells.trim_end()}\n") }
  }

  picture
}

fn Drawing.goes_right(self, row: Int, column: Int) -> Bool {
  column >= 0 and @is_drawn[@grid.edge_right_of(row, column)]
}

fn Drawing.goes_down(self, row: Int, column: Int) -> Bool {
  row >= 0 and @is_drawn[@grid.edge_below(row, column)]
}

table dot_symbol(up: Bool, down: Bool, left: Bool, right: Bool) -> Str {
  true  | true  | false | false => "│"
  false | false | true  | true  => "─"
  false | true  | false | true  => "┌"
  false | true  | true  | false => "┐"
  true  | false | false | true  => "└"
  true  | false | true  | false => "┘"
  _     | _     | _     | _     => "·"
}
