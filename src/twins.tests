import ./model

// Returns the loops of a grid that share all their clues with another.
fn listed_twins(grid: Grid) -> List<Drawing> {
  drawings = model.all_loops(grid).map(found => Drawing.of(grid, found.edges(grid)))
  var sharing = Map<Text, Int>()
  for drawing in drawings { sharing.increment(drawing.with_every_clue().text()) }
  drawings.filter(drawing => sharing.get(drawing.with_every_clue().text()) != 1)
}

// Each draft has some of a twin's clues.
test "the next loop without a twin stands in for one that has a twin" (choice: u16, shown: u16) {
  grid = each(Grid.of(2, 2), Grid.of(2, 5), Grid.of(8, 2), Grid.of(4, 4))
  twins = listed_twins(grid)
  picked = twins[Int(choice) % twins.size]
  var puzzle = picked.with_every_clue()
  for cell in 0..grid.cell_count() {
    if (shown >> cell) & 1 == 0 { puzzle.clues[cell] = none }
  }

  expect_same_as_a_scan(puzzle, picked, twins)
}

fn expect_same_as_a_scan(puzzle: Puzzle, picked: Drawing, twins: [Drawing]) {
  loops = sweep(puzzle)
  counts = counting.by_line(loops)
  total = Int(counts[0].at(root).to_u64() else panic("the grid is small"))
  ranked = List.filled_by(total, rank => counting.loop_at(loops, counts, Nat.from_u64(u64(rank))))
  var drawings = ranked.map(edges => Drawing.of(puzzle.grid, edges))
  first = drawings.find(picked) else panic("it meets its own clues")
  drawings.rotate_left(first)
  if drawings.first_where(drawing => not twins.has(drawing)) is some(expected) {
    expect first_without_twin(puzzle, loops, ranked[first]) == expected
  } else {
    expect first_without_twin(puzzle, loops, ranked[first]) fails Impossible.only_twins
  }
}

test "removing the twins leaves every other loop" {
  grid = each(Grid.of(2, 2), Grid.of(2, 5), Grid.of(8, 2), Grid.of(4, 4))
  (all, twins) = (sweep(Puzzle.blank(grid)), listed_twins(grid))
  var left = copy all
  for drawing in twins {
    twin = twin_of(drawing) else panic("it has a twin")
    left = without_twins(left, all, differences(drawing, twin))
  }

  expect counting.count(left).to_u64() == u64(model.all_loops(grid).size - twins.size)
}

test "twins that differ in one way stay removed while those of another are" {
  puzzle = Puzzle.parse("1..2\n...2\n2.32\n222.")
  twins = listed_twins(puzzle.grid).filter(twin => twin.solves(puzzle))
  ways = twins.map(twin => differences(twin, twin_of(twin) else panic("it has a twin")))
  expect twins.size == model.solutions(puzzle).size and Set.of(ways).size > 1
  for picked in twins { expect_same_as_a_scan(puzzle, picked, twins) }
}
