// Finds the easiest side to sweep a puzzle from. Its counts are the same from any side, but the
// work can differ tenfold, so it's worth a race before a puzzle is swept many times.
import big { Nat }
import ./counting
import ./drawing { Drawing }
import ./enclosure { locating_a_dot }
import ./grid { Grid }
import ./puzzle { Clue, Puzzle }
import ./rules {
  Lines, clue_of, degree, dot_count, goes_along, goes_onward, is_drawn, is_one_piece, is_smooth_at,
  is_solution, line_size, loop_count, meets_clue, piece, sides_drawn, solutions_from,
}
import ./sweep { Sweeper }

part proofs/symmetry

// The ways to turn a puzzle over. Only a square one can have its lines and places swapped, and
// mirroring it matters less than that.
pub table Turn | reverses_lines: Bool | mirrors: Bool {
  same         | false                | false
  upside_down  | true                 | false
  mirrored     | false                | true
  both         | true                 | true
}

// Returns the cell that a turned puzzle's cell came from.
pub fn Turn.source(self, grid: Grid, cell: Int) -> Int {
  (line, place) = grid.line_and_place(cell)
  from_line = if @reverses_lines { grid.length() - 1 - line } else { line }
  if not @mirrors {
    grid.cell_at(from_line, place)
  } else if grid.rows == grid.columns {
    grid.cell_at(place, from_line)
  } else {
    grid.cell_at(from_line, grid.width() - 1 - place)
  }
}

// Returns where a cell goes.
pub fn Turn.target(self, grid: Grid, cell: Int) -> Int {
  // Every turn undoes itself, apart from the quarter turn of a square.
  once = @source(grid, cell)
  if self == :both and grid.rows == grid.columns {
    @source(grid, @source(grid, once))
  } else {
    once
  }
}

pub fn Turn.apply_to_drawing(self, drawing: Drawing, grid: Grid) -> Drawing {
  is_inside = drawing.inside_cells()
  Drawing.around(grid, List.filled_by(is_inside.size, cell => is_inside[@source(grid, cell)]))
}

pub fn Turn.apply(self, puzzle: Puzzle) -> Puzzle {
  claim loop_count(result) == loop_count(puzzle) by {
    turning_keeps_the_count(self, puzzle, result)
  }

  Puzzle { ..puzzle, clues: List.filled_by(puzzle.clues.size, cell => @clue_for(puzzle, cell)) }
}

fn Turn.clue_for(self, puzzle: Puzzle, cell: Int) -> Clue? {
  puzzle.clues[@source(puzzle.grid, cell)]
}

// Every sweep goes on until it has this many nodes, and then half as many again, and so on.
const usual_first_lap = 4096

// Returns the turn that needs the fewest nodes, and the puzzle's count.
pub fn easiest(puzzle: Puzzle, first_lap: Int = usual_first_lap) -> (Turn, Nat) {
  require first_lap >= 2

  var racers = Turn.all.map(turn => Sweeper.new(turn.apply(puzzle))), limit = first_lap
  while not racers.any(racer => racer.is_finished()) {
    racers.parallel_each((_, edit racer) => racer.advance(limit))
    limit += limit / 2
  }

  winner =
    racers.find_min_by(racer => (not racer.is_finished(), racer.size)) else panic("there are four")
  (Turn.all[winner], counting.count(racers.swap_remove(winner).finish()))
}
