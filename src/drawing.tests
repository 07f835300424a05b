import ./model

// Each of the two checks has to be right by itself.
fn expect_verdict(drawing: Drawing, puzzle: Puzzle, is_solved: Bool) {
  expect drawing.solves(puzzle) == is_solved
  expect drawing.passes_a_walk(puzzle) == is_solved
  expect frontier.accepts(puzzle, drawing.is_drawn) == is_solved
}

test "of all the ways to draw on a small grid, just the single loops solve it" {
  grid = each(Grid.of(1, 1), Grid.of(2, 2), Grid.of(1, 3), Grid.of(4, 1))
  edges = List.filled_by(grid.edge_count(), edge => edge).filter(e => grid.ends(e) is not none)
  loops = Set.of(model.all_loops(grid).map(found => found.edges(grid)))
  for bits in 0..1 << edges.size {
    var drawn = List<Edge>()
    for i, edge in edges {
      if (bits >> i) & 1 == 1 { drawn.push(edge) }
    }

    expect_verdict(Drawing.of(grid, drawn), Puzzle.blank(grid), loops.has(drawn))
  }
}

test "a line that leaves the grid isn't part of a loop" {
  grid = Grid.of(1, 1)
  drawing = Drawing.of(grid, grid.sides(0)[..] + [grid.edge_right_of(0, 1)])
  expect_verdict(drawing, Puzzle.blank(grid), false)
}

test "a loop has to meet the clues" {
  puzzle = Puzzle.parse("3 . 1\n. 2 .")
  for found in model.all_loops(puzzle.grid) {
    expect_verdict(Drawing.of(puzzle.grid, found.edges(puzzle.grid)), puzzle, found.meets(puzzle))
  }
}

test "a picture shows the loop among the clues" {
  puzzle = Puzzle.parse("2 3 1\n. . 0")
  [only] = model.solutions(puzzle) else panic("it has one loop")
  expect Drawing.of(puzzle.grid, only.edges(puzzle.grid)).picture(puzzle) == """
    ┌───────┐   ·
    │ 2   3 │ 1
    │   ┌───┘   ·
    │   │     0
    └───┘   ·   ·

    """
}

test "a loop is the outline of the cells inside it" {
  grid = Grid.of(2, 3)
  for found in model.all_loops(grid) {
    drawing = Drawing.of(grid, found.edges(grid))
    expect Drawing.around(grid, drawing.inside_cells()) == drawing
  }
}
