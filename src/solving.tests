import ./by_hand { Single }
import ./marks { expect_same }

test "solving leaves the same marks as the plain solver" (single: Single) {
  puzzle = single.puzzle()
  var deepening = Marks.of(puzzle)
  for depth in [0, 1, 2, 5, by_hand.unlimited] {
    var afresh = Marks.of(puzzle)
    solve(edit afresh, depth)
    solve(edit deepening, depth)
    sheet = by_hand.solved(puzzle, depth)
    expect_same(afresh, sheet)
    expect_same(deepening, sheet)
  }
}
