// Finds the easiest side to sweep a puzzle from. Its counts are the same from any side, but the
// work can differ tenfold, so it's worth a race before a puzzle is swept many times. An even race
// costs four sweeps, so for a single one, forecasts (forecasts.stet) pick a favorite.
import big { Nat }
import ./counting
import ./diagram { Diagram, root }
import ./drawing { Drawing }
import ./enclosure { locating_a_dot }
import ./grid { Grid }
import ./puzzle { Clue, Impossible, Puzzle }
import ./rules {
  Lines, clue_of, degree, dot_count, goes_along, goes_onward, is_drawn, is_one_piece, is_smooth_at,
  is_solution, line_size, loop_count, meets_clue, piece, sides_drawn, solutions_from,
}
import ./sharing
import ./sweep { Sweeper, bytes_to_forecast, forecast_cost, sweep }

part proofs/symmetry

// The ways to turn a puzzle over. Only a square one can have its lines and places swapped, and
// mirroring it matters less than that.
pub table Turn | reverses_lines: Bool | mirrors: Bool {
  same         | false                | false
  upside_down  | true                 | false
  mirrored     | false                | true
  both         | true                 | true
}

// Returns the cell that a turned puzzle's cell came from.
pub fn Turn.source(self, grid: Grid, cell: Int) -> Int {
  (line, place) = grid.line_and_place(cell)
  from_line = if @reverses_lines { grid.length() - 1 - line } else { line }
  if not @mirrors {
    grid.cell_at(from_line, place)
  } else if grid.rows == grid.columns {
    grid.cell_at(place, from_line)
  } else {
    grid.cell_at(from_line, grid.width() - 1 - place)
  }
}

// Returns where a cell goes.
pub fn Turn.target(self, grid: Grid, cell: Int) -> Int {
  // Every turn undoes itself, apart from the quarter turn of a square.
  once = @source(grid, cell)
  if self == :both and grid.rows == grid.columns {
    @source(grid, @source(grid, once))
  } else {
    once
  }
}

pub fn Turn.apply_to_drawing(self, drawing: Drawing, grid: Grid) -> Drawing {
  is_inside = drawing.inside_cells()
  Drawing.around(grid, List.filled_by(is_inside.size, cell => is_inside[@source(grid, cell)]))
}

// Turns a loop of the turned puzzle back, to fit the puzzle as it was given.
pub fn Turn.restore(self, take drawing: Drawing, puzzle: Puzzle) -> Drawing {
  claim result.solves(puzzle) and is_solution(puzzle, result.is_drawn)

  if self != :same {
    (grid, is_inside) = (puzzle.grid, drawing.inside_cells())
    drawing =
      Drawing.around(grid, List.filled_by(is_inside.size, cell => is_inside[@target(grid, cell)]))
  }

  if not drawing.solves(puzzle) { panic("a loop that was turned back isn't a solution") }
  drawing
}

pub fn Turn.apply(self, puzzle: Puzzle) -> Puzzle {
  claim loop_count(result) == loop_count(puzzle) by {
    turning_keeps_the_count(self, puzzle, result)
  }

  Puzzle { ..puzzle, clues: List.filled_by(puzzle.clues.size, cell => @clue_for(puzzle, cell)) }
}

fn Turn.clue_for(self, puzzle: Puzzle, cell: Int) -> Clue? {
  puzzle.clues[@source(puzzle.grid, cell)]
}

// Every sweep goes on until it has this many nodes, and then half as many again, and so on.
const usual_first_lap = 4096

// Returns the turn that needs the fewest nodes, and the puzzle's count.
pub fn easiest(puzzle: Puzzle, first_lap: Int = usual_first_lap) -> (Turn, Nat) {
  require first_lap >= 2

  var racers = Turn.all.map(turn => Sweeper.new(turn.apply(puzzle))), limit = first_lap
  while not racers.any(racer => racer.is_finished()) {
    racers.parallel_each((_, edit racer) => racer.advance(limit))
    limit += limit / 2
  }

  winner =
    racers.find_min_by(racer => (not racer.is_finished(), racer.size)) else panic("there are four")
  (Turn.all[winner], counting.count(racers.swap_remove(winner).finish()))
}

// A narrower puzzle is never turned, so that it keeps its nodes, its loops' ranks and its seeds.
const min_turned_width = 13

// The sides are compared when a sweep first has this many frontiers, so that the forecasts take
// little of its time. A small sample can misjudge a very large sweep, which gets a second look.
table Comparison | frontiers: Int | sample_size: Int {
  quick          | 50_000         | 8192
  careful        | 2_000_000      | 65_536
}

// Forecasts are rough. A sweep is only given up if it looks `min_gain` times as costly as another,
// and a side is only ruled out if it looks `max_error` times as costly.
const min_gain = 1.5
const max_error = 10.0

// The diagram of a puzzle's loops, once it has been turned.
pub data Swept { turn: Turn, loops: Diagram }

// Returns the first loop, turned back to fit the puzzle as it was given, and how many there are.
pub fn Swept.first_loop(self, puzzle: Puzzle) -> (Drawing, Nat) {
  claim if succeeds { is_solution(puzzle, result.0.is_drawn) }

  counts = counting.by_line(@loops)
  total = counts[0].at(root)
  if total.is_zero() { fail Impossible.no_loop }
  first = Drawing.of(puzzle.grid, counting.loop_at(@loops, counts, Nat.zero()))
  (@turn.restore(first, puzzle), total)
}

// The side depends only on the puzzle, and never on the clock, the cores or the budget.
pub fn sweep_from_easy_side(puzzle: Puzzle) -> Swept {
  spec is_blank = puzzle.clues.all(clue => clue is none)
  claim if succeeds and (is_blank or min(puzzle.grid.rows, puzzle.grid.columns) <= 12) {
    result.turn == :same
  }

  may_turn = puzzle.grid.width() >= min_turned_width and puzzle.clues.any(clue => clue is not none)
  if not may_turn { return Swept { turn: :same, loops: sweep(puzzle) } }
  var race = Race.of(puzzle), contenders: List<Turn> = copy Turn.all
  for comparison in Comparison.all {
    race.advance(comparison.frontiers)
    if race.winner() is not none or contenders.size == 1 { break }
    contenders = likely_easiest(puzzle, contenders, race.favorite, comparison.sample_size)
    race.favorite = contenders[0]
  }

  race.advance(Int.max_value())
  race.finish()
}

// Returns the turns that aren't ruled out, beginning with the one to go on with.
fn likely_easiest(puzzle: Puzzle, turns: [Turn], current: Turn, sample_size: Int) -> List<Turn> {
  var costs = sharing.map(turns, (turn, allowance) => {
    allowance.hold(bytes_to_forecast(puzzle, sample_size))
    cost = forecast_cost(turn.apply(puzzle), sample_size)
    (turn, if turn == current { cost / min_gain } else { cost })
  })

  costs.sort_by(((_, cost)) => cost)
  (_, least) = costs[0]
  costs.filter_map(((turn, cost)) => if cost <= max_error * least { turn } else { none })
}

// A sweep for each turn, of which only the favorite runs at full speed. In case that's a bad
// choice, the puzzle as it lies gets one node for every `handicap` of the favorite's.
type Race { sweepers: List<Sweeper>, favorite: Turn = :same }

const handicap = 8

fn Race.of(puzzle: Puzzle) -> Race {
  Race { sweepers: Turn.all.map(turn => Sweeper.new(turn.apply(puzzle))) }
}

fn Race.winner(self) -> Int? { @sweepers.find_where(sweeper => sweeper.is_finished()) }

// Goes on until there's a winner, or the favorite has this many frontiers.
fn Race.advance(edit self, frontiers: Int) {
  (lead, as_given) = (Int(@favorite), Int(Turn.same))
  while @winner() is none and @sweepers[lead].frontier_count() < frontiers {
    size = @sweepers[lead].size
    @sweepers[lead].advance(size + 1)
    @sweepers[as_given].advance(size / handicap)
  }
}

fn Race.finish(take self) -> Swept {
  winner = @winner() else panic("the race has been run")
  Swept { turn: Turn.all[winner], loops: @sweepers.swap_remove(winner).finish() }
}
