import ./model
import ./plain

test "every turn moves each cell once, and keeps the count" (draft: plain.Draft) {
  (puzzle, turn) = (draft.puzzle(), each(Turn.all))
  cells = List.filled_by(puzzle.clues.size, cell => cell)
  expect cells.map(cell => turn.source(puzzle.grid, cell)).sorted() == cells
  expect cells.all(cell => turn.source(puzzle.grid, turn.target(puzzle.grid, cell)) == cell)
  expect plain.count(turn.apply(puzzle)) == plain.count(puzzle)
}

test "the race is won by the smallest diagram" (draft: plain.Draft) {
  puzzle = draft.puzzle()
  sizes = Turn.all.map(turn => {
    var sweeper = Sweeper.new(turn.apply(puzzle))
    sweeper.advance(Int.max_value())
    sweeper.size
  })

  (winner, total) = easiest(puzzle, first_lap: each(2, 1_000_000))
  expect total == plain.count(puzzle)

  // A lap may end in the middle of a close race.
  expect sizes.all(size => 2 * size >= sizes[Int(winner)])
}

test "a loop that's turned solves the turned puzzle, and is restored" (sample: model.Sample) {
  (puzzle, turn) = (sample.puzzle(), each(Turn.all))
  for found in model.solutions(puzzle).first_items(20) {
    drawing = Drawing.of(puzzle.grid, found.edges(puzzle.grid))
    moved = turn.apply_to_drawing(drawing, puzzle.grid)
    expect moved.solves(turn.apply(puzzle)) and turn.restore(moved, puzzle) == drawing
  }
}

test "a lone 4 on the border is swept from its own side" {
  (row, column) = each((0, 5), (19, 5), (5, 0), (5, 19))
  (grid, cell) = (Grid.of(20, 20), row * 20 + column)
  Swept { turn, loops } = sweep_from_easy_side(Puzzle.blank(grid).with_clue(cell, 4))
  expect grid.line_and_place(turn.target(grid, cell)).0 == 0
  expect counting.count(loops).to_u64() == 1 and loops.node_count() == 4
}

test "a puzzle is only turned if it's over 12 cells wide" {
  width = each(12, 13)
  puzzle = Puzzle.blank(Grid.of(20, width)).with_clue(19 * width + 5, 4)
  expect sweep_from_easy_side(puzzle).turn.reverses_lines == (width > 12)
}

// From the left, nearly every frontier ends at the wall, and the open grid behind it is too large.
fn walled_four() -> Puzzle {
  var puzzle = Puzzle.blank(Grid.of(20, 20)).with_clue(17, 4)
  for row in 0..20 { puzzle.clues[20 * row + 2] = 0 }
  puzzle
}

test "a wall of zeros doesn't hide the work that's behind it" {
  sample_size = each(Comparison.all).sample_size
  expect likely_easiest(walled_four(), Turn.all, :same, sample_size) == [:same]
}

test "a draft that's quick as it lies is still answered if a bad side is chosen" {
  var race = Race { ..Race.of(walled_four()), favorite: each(Turn.all) }
  race.advance(Int.max_value())
  Swept { turn, loops } = race.finish()
  expect turn == :same and counting.count(loops).to_u64() == 1
}
