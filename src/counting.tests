import ./diagram { done, no_branches }
import ./drawing { Drawing }
import ./grid { Grid }
import ./model
import ./puzzle { Clue, Puzzle }
import ./sweep { sweep }

fn blank_count(rows: Int, columns: Int) -> Text {
  count(sweep(Puzzle.blank(Grid.of(rows, columns)))).decimal()
}

test "a diagram's count is the number of loops that a plain search lists" (sample: model.Sample) {
  puzzle = sample.puzzle()
  expect count(sweep(puzzle)).to_u64() == u64(model.solutions(puzzle).size)
}

test "the ranks give each loop once" (sample: model.Sample) {
  puzzle = sample.puzzle()
  loops = sweep(puzzle)
  counts = by_line(loops)
  expected = model.solutions(puzzle).map(found => found.edges(puzzle.grid))
  ranked = List.filled_by(expected.size, rank => loop_at(loops, counts, Nat.from_u64(u64(rank))))
  expect ranked.sorted() == expected.sorted()
}

test "ranks of several limbs give different loops" {
  puzzle = Puzzle.blank(Grid.of(3, 60))
  loops = sweep(puzzle)
  counts = by_line(loops)
  total = counts[0].at(root)
  expect total == count(loops) and total.limbs.size > 2
  ranked = List.filled_by(total.bit_length(), shift => loop_at(loops, counts, total.shr(shift + 1)))
  expect ranked.all(edges => Drawing.of(puzzle.grid, edges).solves(puzzle))
  expect Set.of(ranked).size == ranked.size
}

// These are sequence A140517 of the OEIS.
test "square grids have their published counts" {
  known = ["1", "13", "213", "9349", "1222363", "487150371", "603841648931", "2318527339461265"]
  for i, expected in known { expect blank_count(i + 1, i + 1) == expected }
}

// A loop around two rows covers a run of columns. In each it has the top cell, the bottom one or
// both, and neighboring columns share a row.
test "a long strip has the count that a recurrence gives, over several limbs" {
  one = Nat.from_u64(1)
  var both = Nat.zero(), top = Nat.zero(), total = Nat.zero()
  for _ in 0..300 {
    (both, top) = (one.add(both).add(top).add(top), one.add(both).add(top))
    total = total.add(both).add(top).add(top)
  }

  expect total.limbs.size > 5
  expect blank_count(2, 300) == total.decimal() and blank_count(300, 2) == total.decimal()
}

test "a carry runs through a limb that's full" {
  // Node 1 has every choice at the later dots, and node 2 has all but one. The root adds one more
  // to node 2's, by way of node 3, which has only one.
  later = Layer.of([no_branches, Branches.of(1, 1, false), Branches.of(2, 1, false), only(3)])
  last = Layer.of([no_branches, Branches.of(done, done, false), only(done), only(done)])
  first = Layer.of([no_branches, Branches.of(2, 3, false)])
  layers = [first] + List.filled(127, later) + [last]
  expect count(Diagram { grid: Grid.of(2, 42), layers }).limbs == [0, 0, 1]
}

fn only(next: Node) -> Branches { Branches.of(next, dead_end, false) }

// The grid is too large for the plain version.
test "a cell's five possible clues divide the loops, so none of them raises the count" (
  clues: [(u8, Clue); 4],
  where_to_add: u8,
) {
  var puzzle = Puzzle.blank(Grid.of(5, 6))
  for (cell, clue) in clues { puzzle = puzzle.with_clue(Int(cell) % 30, clue) }
  added = Int(where_to_add) % 30
  var total = Nat.zero()
  for clue in 0..=4 {
    total = total.add(count(sweep(puzzle.with_clue(added, clue))))
  }

  expect total == count(sweep(puzzle.with_clue(added, none)))
}

// Each way of turning a square puzzle makes the sweep meet its clues in another order.
test "turning a puzzle around doesn't change its count" (clues: [(u8, Clue); 8]) {
  var puzzle = Puzzle.blank(Grid.of(6, 6))
  for (cell, clue) in clues { puzzle = puzzle.with_clue(Int(cell) % 36, clue) }
  expected = count(sweep(puzzle))
  for _ in 0..3 {
    turned = List<Clue?>.filled_by(36, cell => puzzle.clues[6 * (5 - cell % 6) + cell / 6])
    puzzle = Puzzle { ..puzzle, clues: turned }
    expect count(sweep(puzzle)) == expected
  }
}
