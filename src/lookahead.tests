import ./grid { Grid }
import ./model
import ./plain
import ./sizes { item_bytes }
import ./way_sets { by_side }

// Follows a loop's own edges across every dot.
fn allows_loop(puzzle: Puzzle, edges: [Int]) -> Bool {
  lookahead = Lookahead.of(puzzle)
  var before = frontier.start
  for at in 0..puzzle.grid.dot_count() {
    dot = Dot.numbered(puzzle, at)
    onward = edges.has(2 * at)
    after = dot.cross(before, onward) else return false
    if not lookahead.allows(dot, before, onward, after) { return false }
    before = after
  }

  true
}

test "no step of a solution is refused" (sample: model.Sample) {
  puzzle = sample.puzzle()
  expect model.solutions(puzzle).all(found => allows_loop(puzzle, found.edges(puzzle.grid)))
}

test "no step of a larger puzzle's solution is refused" (draft: plain.Draft) {
  puzzle = draft.puzzle()
  loops = plain.Loops.of(puzzle)
  for shift in 1..=loops.count().bit_length() {
    expect allows_loop(puzzle, loops.loop_at(loops.count().shr(shift)))
  }
}

test "a loop around one cell is allowed with all five of its clues" {
  puzzle = Puzzle.parse("010\n141\n010")
  expect allows_loop(puzzle, Grid.of(3, 3).sides(4))
}

test "what a clue forces spreads to the other windows" {
  // The outer cells are all outside, so the second cell has to be too.
  third = Lookahead.of(Puzzle.parse("0 . . .")).windows[2]
  expect not overlap(third, by_side[2 * bit_of(1, 0) + 1])
  expect overlap(third, by_side[2 * bit_of(2, 0) + 1])
}

test "a lookahead's size is added up from the true sizes of its types" {
  expect item_bytes(all_ways) == ways_bytes
  expect item_bytes<Clue?>(none) == optional_clue_bytes
}
