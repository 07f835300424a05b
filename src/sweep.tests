import ./capped { too_large }
import ./counting
import ./diagram { root }
import ./grid { Edge, Grid, along_edge, onward_edge }
import ./model
import ./plain
import ./puzzle { Clue }
import ./recount { recount }
import ./sizes { item_bytes }
import ./wide

fn sets_below(loops: Diagram, dot: Int, node: Node) -> List<List<Edge>> {
  if node == dead_end { return [] }
  layer = loops.layers.get(dot) else return [[]]
  branches = layer.nodes()[node]
  var skipped = List<Edge>(), drawn: List<Edge> = [onward_edge(dot)]
  if branches.has_end() { skipped.push(along_edge(dot)) } else { drawn.push(along_edge(dot)) }
  sets_below(loops, dot + 1, branches.skip()).map(rest => skipped + rest)
    + sets_below(loops, dot + 1, branches.draw).map(rest => drawn + rest)
}

fn expect_same_loops_as_model(puzzle: Puzzle) {
  loops = sweep(puzzle)
  expected = model.solutions(puzzle).map(found => found.edges(puzzle.grid))
  expect sets_below(loops, 0, root).sorted() == expected.sorted()
  expect sets_below(loops.merged(), 0, root).sorted() == expected.sorted()
}

test "the diagram holds each of the puzzle's loops once, and nothing else" (sample: model.Sample) {
  expect_same_loops_as_model(sample.puzzle())
}

test "a blank 4 by 4 grid's diagram holds each of its loops once, and nothing else" {
  expect_same_loops_as_model(Puzzle.blank(Grid.of(4, 4)))
}

test "every 2 by 2 puzzle's diagram holds each of its loops once, and nothing else" {
  var puzzle = Puzzle.blank(Grid.of(2, 2))
  for digits in 0..6.pow(4) {
    for cell in 0..4 {
      digit = digits / 6.pow(cell) % 6
      puzzle = puzzle.with_clue(cell, if digit < 5 { digit } else { none })
    }

    expect_same_loops_as_model(puzzle)
  }
}

test "no node is unreachable, or leads nowhere, or has another's future" (sample: model.Sample) {
  loops = sweep(sample.puzzle()).merged()
  for dot in 1..loops.layers.size {
    var futures = Set<List<List<Edge>>>()
    for node in 0..loops.size_at(dot) {
      parents = loops.layers[dot - 1].nodes()
      expect parents.any(parent => parent.skip() == node or parent.draw == node)
      futures.add(sets_below(loops, dot, Node(node)))
    }

    expect futures.size == loops.size_at(dot)
  }
}

// A comb's teeth fill every slot of the frontier, and its clues use every debt.
test "the widest grid holds just the comb that its clues describe" {
  grid = each(Grid.of(20, 20), Grid.of(20, 23), Grid.of(23, 20))
  has_upright_teeth = each(false, true)
  var outline = Set<Edge>()
  for cell in 0..grid.cell_count() {
    at = grid.position_of(cell)
    (tooth, depth) = if has_upright_teeth { (at.column, at.row) } else { (at.row, at.column) }
    if depth > 0 and tooth % 2 == 0 { continue }
    for side in grid.sides(cell) {
      if outline.has(side) { _ = outline.swap_remove(side) } else { outline.add(side) }
    }
  }

  comb = outline.keys().sorted()
  clues = List<Clue?>.filled_by(grid.cell_count(), cell => {
    grid.sides(cell).count(side => outline.has(side))
  })

  expect sets_below(sweep(Puzzle { grid, clues }).merged(), 0, root) == [comb]
}

test "a layer that's shared among cores has the same loops" (draft: plain.Draft) {
  puzzle = draft.puzzle()
  loops = sweep(puzzle, min_part_size: each(1, 7))
  expected = plain.Loops.of(puzzle)
  expect counting.count(loops) == expected.count() and loops.node_count() == expected.node_count()
}

test "few frontiers are listed twice" {
  // There are 2,188 ways to pair the ends in 10 slots, besides the dead end and the closed loop.
  var sweeper = Sweeper.new(Puzzle.blank(Grid.of(9, 12)))
  for line in 0..12 { sweeper.cross_blindly(line) }
  expect sweeper.frontiers.size < 2190 * 21 / 20
}

test "blank lines share their layers, before, between and after clues" (
  clues: [(u8, Clue); 2],
  width: plain.Side,
) {
  var puzzle = Puzzle.blank(Grid.of(16, min(width, 5)))
  for (cell, clue) in clues {
    puzzle = puzzle.with_clue(Int(cell) % puzzle.clues.size, clue)
  }

  (loops, expected) = (sweep(puzzle), plain.Loops.of(puzzle))
  expect counting.count(loops) == expected.count() and loops.node_count() == expected.node_count()
  expect not sweep(Puzzle.blank(puzzle.grid)).widened.is_empty()
}

test "a sweep's diagram has as many nodes as the plain sweep's" (draft: plain.Draft) {
  puzzle = draft.puzzle()
  expect sweep(puzzle).node_count() == plain.Loops.of(puzzle).node_count()
}

test "a wide puzzle has the proved count, before and after merging" (width: wide.Width, seed: Int) {
  puzzle = wide.draft(width, 3 * width, seed)
  loops = sweep(puzzle, min_part_size: 100)
  expect (counting.count(loops).to_u64() else too_large) == recount(puzzle)
  expect counting.count(loops.merged()) == counting.count(loops)
}

test "a sweep's size is added up from the true sizes of its types" {
  expect item_bytes(frontier.start) == frontier_bytes
  expect item_bytes(no_branches) == branches_bytes
}
