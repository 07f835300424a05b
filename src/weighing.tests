import ./grid { Grid }
import ./model
import ./plain
import ./recount { count_forward }
import ./sharing { FixedRoom, Room }
import ./sizes { item_bytes }
import ./wide

fn weights_of(puzzle: Puzzle) -> List<Weight> { weigh(puzzle).weights }

test "a clue's weight is the number of loops that meet the others" (sample: model.Sample) {
  puzzle = sample.puzzle()
  all = model.all_loops(puzzle.grid)
  weights = weights_of(puzzle)
  expect weights.map(weight => weight.cell) == puzzle.cells_with_clues()
  for weight in weights {
    others = puzzle.with_clue(weight.cell, none)
    expect puzzle.clues[weight.cell] == weight.clue
    expect weight.loops_without.to_u64() == u64(all.count(found => found.meets(others)))
  }
}

fn expect_same_weights_as_plain(puzzle: Puzzle) {
  expect weights_of(puzzle).map(weight => weight.loops_without)
    == puzzle.cells_with_clues().map(cell => plain.count(puzzle.with_clue(cell, none)))
}

test "weigh finds the same weights as the plain sweep" (draft: plain.Draft) {
  expect_same_weights_as_plain(draft.puzzle())
}

test "a loop around one cell is let in by taking out a sixth clue" {
  expect_same_weights_as_plain(Puzzle.parse(".1..\n141.\n.1.2"))
}

test "counts that are too large to share are still exact" {
  // The first count fits in a word and the last doesn't. Between them, only some of its parts do.
  puzzle = Puzzle.blank(Grid.of(2, each(45..=55))).with_clue(3, 2).with_clue(24, 1).with_clue(70, 3)
  expect_same_weights_as_plain(puzzle)
}

test "a batch that gives up part way doesn't change the weights" {
  puzzle = Puzzle.blank(Grid.of(4, 26)).with_clue(3, 2).with_clue(24, 1).with_clue(70, 3)
  usual = weigh(puzzle)
  for spare in 0..300_000 by 10_000 {
    with Room = FixedRoom { spare, core_count: 2 } { expect weigh(puzzle) == usual }
  }
}

// A run of n cells that touch no 0 has n(n + 1) / 2 loops, and taking out a 0 joins two runs.
test "there can be many full batches" {
  weights =
    weights_of(Puzzle.parse("0...".repeat(256))).map(weight => weight.loops_without.to_u64())
  expect weights == [258 + 5] + List<u64?>.filled(254, 258 + 13) + [258 + 17]
}

// A stray clue usually leaves no loop, and then only it and a few others have any weight.
test "a wide puzzle's weights are the proved counts" (
  width: wide.Width,
  seed: Int,
  stray: (u16, Clue)?,
) {
  var puzzle = wide.draft(width, 25 + 2 * width, seed)
  if stray is some((cell, clue)) {
    puzzle = puzzle.with_clue(Int(cell) % puzzle.clues.size, clue)
  }

  weighed = weigh(puzzle)
  expect (weighed.total.to_u64() else too_large) == count_forward(puzzle)
  expect weighed.weights.map(weight => weight.cell) == puzzle.cells_with_clues()
  for weight in weighed.weights {
    expect puzzle.clues[weight.cell] == weight.clue
    expect (weight.loops_without.to_u64() else too_large)
      == count_forward(puzzle.with_clue(weight.cell, none))
  }
}

test "a batch's size is added up from the true sizes of its types" {
  expect item_bytes(Break { target: dead_end, ways: 0 }) == break_bytes
  expect item_bytes(Stage { nodes: [], clue: none, breaks: [] }) == stage_bytes
  expect item_bytes(Load { clues: 0, ways: 0 }) == load_bytes
}
