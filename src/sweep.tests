import ./grid { Edge, Grid }
import ./model
import ./plain
import ./puzzle { Clue }

fn sets_below(loops: Diagram, node: Node) -> List<List<Edge>> {
  if node == dead_end { return [] }
  if node == done { return [[]] }
  first: List<Edge> = [loops.edge_of(node)]
  branches = loops.branches[node]
  sets_below(loops, branches.skip) + sets_below(loops, branches.draw).map(rest => first + rest)
}

fn expect_same_loops_as_model(puzzle: Puzzle) {
  loops = sweep(puzzle)
  expected = model.solutions(puzzle).map(found => found.edges(puzzle.grid))
  expect sets_below(loops, loops.root).sorted() == expected.sorted()
}

test "the diagram holds each of the puzzle's loops once, and nothing else" (sample: model.Sample) {
  expect_same_loops_as_model(sample.puzzle())
}

test "so does that of a blank 4 by 4 grid" {
  expect_same_loops_as_model(Puzzle.blank(Grid.of(4, 4)))
}

test "so does that of every 2 by 2 puzzle" {
  var puzzle = Puzzle.blank(Grid.of(2, 2))
  for digits in 0..6.pow(4) {
    for cell in 0..4 {
      digit = digits / 6.pow(cell) % 6
      puzzle = puzzle.with_clue(cell, if digit < 5 { digit } else { none })
    }

    expect_same_loops_as_model(puzzle)
  }
}

test "no node is unreachable, or leads nowhere, or has another's future" (sample: model.Sample) {
  loops = sweep(sample.puzzle())
  var futures = Set<List<List<Edge>>>()
  for node in first_node..loops.branches.size {
    expect loops.branches[node].draw != dead_end
    expect node == loops.root
      or loops.branches.any(other => other.skip == node or other.draw == node)
    futures.add(sets_below(loops, Node(node)))
  }

  expect futures.size == loops.node_count()
}

// A comb's teeth fill every slot of the frontier, and its clues use every debt.
test "the widest grid holds just the comb that its clues describe" {
  grid = each(Grid.of(20, 20), Grid.of(20, 23), Grid.of(23, 20))
  has_upright_teeth = each(false, true)
  var outline = Set<Edge>()
  for cell in 0..grid.cell_count() {
    at = grid.position_of(cell)
    (tooth, depth) = if has_upright_teeth { (at.column, at.row) } else { (at.row, at.column) }
    if depth > 0 and tooth % 2 == 0 { continue }
    for side in grid.sides(cell) {
      if outline.has(side) { _ = outline.swap_remove(side) } else { outline.add(side) }
    }
  }

  comb = outline.keys().sorted()
  clues = List<Clue?>.filled_by(grid.cell_count(), cell => {
    grid.sides(cell).count(side => outline.has(side))
  })

  loops = sweep(Puzzle { grid, clues })
  expect sets_below(loops, loops.root) == [comb]
}

test "it has as many nodes as the plain version's diagram" (draft: plain.Draft) {
  puzzle = draft.puzzle()
  expect sweep(puzzle).node_count() == plain.Loops.of(puzzle).node_count()
}
