import big { Nat }
import ./by_hand { Single }
import ./grid { Grid }
import ./plain
import ./recount { recount }
import ./refusals
import ./setter

// Follows the rule step by step, and solves each puzzle from nothing with the plain solver.
fn plainly_eased(start: Puzzle, depth: Int, barred: [Clue]) -> Eased? {
  solution = Drawing.of(start.grid, plain.Loops.of(start).loop_at(Nat.zero()))
  var puzzle = copy start, added = List<Int>()
  while by_hand.left_open(puzzle, depth) > 0 {
    cells = puzzle.cells_without_clues().filter(cell => not barred.has(solution.clue_at(cell)))
    choices = cells.map(cell => {
      (by_hand.left_open(puzzle.with_clue(cell, solution.clue_at(cell)), depth), cell)
    })

    (_, best) = try choices.min()
    puzzle.clues[best] = solution.clue_at(best)
    added.push(best)
  }

  for cell in added {
    if by_hand.left_open(puzzle.with_clue(cell, none), depth) == 0 { puzzle.clues[cell] = none }
  }

  hints = added.filter(cell => puzzle.clues[cell] is not none).map(cell => {
    open_without = by_hand.left_open(puzzle.with_clue(cell, none), depth)
    Hint { cell, clue: solution.clue_at(cell), open_without }
  })

  var least = 0
  while by_hand.left_open(puzzle, least) > 0 { least += 1 }
  Eased { puzzle, depth: least, hints, solution }
}

fn plain_reason(start: Puzzle, solution: Drawing, depth: Int, barred: [Clue]) -> Impossible {
  // Each round marks an edge, so no trial lasts longer than this.
  longest = start.grid.edge_count()
  if by_hand.left_open(solution.with_allowed_clues(start, barred), longest) > 0 {
    if barred.is_empty() { :no_depth } else { :no_depth_if_barred }
  } else if by_hand.left_open(solution.with_every_clue(), depth) == 0 {
    :too_hard_if_barred
  } else {
    :too_hard
  }
}

fn refusal_of(start: Puzzle, depth: Int, barred: [Clue]) -> Impossible? {
  _ = ease(start, depth, barred) catch Impossible(reason) { return reason }
  none
}

fn expect_plain_easing(start: Puzzle, depth: Int, barred: [Clue]) {
  match plainly_eased(start, depth, barred) {
    some(expected) => expect ease(start, depth, barred) == expected
    none => expect refusal_of(start, depth, barred)
      == plain_reason(start, grade(start).solution, depth, barred)
  }
}

test "easing adds and drops the same clues as the plain way" (single: Single) {
  for depth in 0..=2 { expect_plain_easing(single.puzzle(), depth, []) }
}

test "easing with barred clues matches the plain way, or says they were needed" (
  single: Single,
  other: Clue,
) {
  start = single.puzzle()
  for depth in 0..=1 {
    for barred in [[0, other], [other, other]] { expect_plain_easing(start, depth, barred) }
  }
}

fn expect_usable_advice(start: Puzzle, barred: [Clue]) {
  is_hopeless = refusal_of(start, Int.max_value(), barred) is not none
  for depth in 0..=2 {
    message = refusals.impossible(refusal_of(start, depth, barred) else continue).message
    expect message.contains("a larger --depth") != is_hopeless
    expect message.contains("no depth is enough") == is_hopeless
    expect not (message.contains("fewer digits") and barred.is_empty())
  }
}

// A finished puzzle of this size often can't be solved at any depth as it is.
test "a larger depth is suggested just if one would do" {
  start = setter.finish(Puzzle.blank(Grid.of(7, 7)), each(0..12)).puzzle
  var barred = List<Clue>()
  expect_usable_advice(start, barred)
  for digit in each([0, 3, 1, 2], [2, 1, 3, 0]) {
    barred.push(digit)
    expect_usable_advice(start, barred)
  }
}

test "a larger eased puzzle has the same loop, is easy enough and needs its hints" (seed: Int) {
  (rows, columns) = each((7, 9), (9, 6))
  finished = setter.finish(Puzzle.blank(Grid.of(rows, columns)), seed)
  for depth in [0, 1, 3] {
    eased = ease(finished.puzzle, depth) catch Impossible(reason) {
      expect reason == plain_reason(finished.puzzle, finished.solution, depth, [])
      expect by_hand.left_open(finished.solution.with_every_clue(), depth) > 0
      continue
    }

    expect recount(eased.puzzle) == 1 and finished.solution.solves(eased.puzzle)
    expect eased.depth <= depth and by_hand.left_open(eased.puzzle, eased.depth) == 0
    var given = copy eased.puzzle
    for hint in eased.hints {
      expect given.clues[hint.cell].take() == hint.clue
      expect by_hand.left_open(eased.puzzle.with_clue(hint.cell, none), depth) > 0
    }

    expect given == finished.puzzle
  }
}
