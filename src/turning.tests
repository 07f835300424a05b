import ./plain

test "every turn moves each cell once, and keeps the count" (draft: plain.Draft) {
  (puzzle, turn) = (draft.puzzle(), each(Turn.all))
  cells = List.filled_by(puzzle.clues.size, cell => cell)
  expect cells.map(cell => turn.source(puzzle.grid, cell)).sorted() == cells
  expect cells.all(cell => turn.source(puzzle.grid, turn.target(puzzle.grid, cell)) == cell)
  expect plain.count(turn.apply(puzzle)) == plain.count(puzzle)
}

test "the race is won by the smallest diagram" (draft: plain.Draft) {
  puzzle = draft.puzzle()
  sizes = Turn.all.map(turn => {
    var sweeper = Sweeper.new(turn.apply(puzzle))
    sweeper.advance(Int.max_value())
    sweeper.size
  })

  (winner, total) = easiest(puzzle, first_lap: each(2, 1_000_000))
  expect total == plain.count(puzzle)

  // A lap may end in the middle of a close race.
  expect sizes.all(size => 2 * size >= sizes[Int(winner)])
}
