// Finishes a puzzle: picks one of its loops, adds the most telling clues until no other is left,
// and drops the clues that turn out to be spare.
import big { Nat }
import random
import ./counting
import ./drawing { Drawing }
import ./puzzle { Clue, Impossible, Puzzle }
import ./recount { recount }
import ./remaining { Remaining }
import ./rivals { Guides, has_rival, without_close_rivals }
import ./rules { adds_no_barred_clue, has_clues_of, is_solution, loop_count }
import ./sharing
import ./sweep { sweep }
import ./turning { Swept, sweep_from_easy_side }
import ./twins { first_without_twin }
import ./weighing { Weight, weigh }

pub data Addition { cell: Int, clue: Clue, loops_left: Nat }

// The additions are in the order that they were made, and include those that were dropped later.
pub data Finished {
  loops_at_start: Nat,
  solution: Drawing,
  additions: List<Addition>,
  puzzle: Puzzle,
  weights: List<Weight>,
}

// A barred clue is never added, though the draft may have some.
pub fn finish(start: Puzzle, seed: Int, barred: [Clue] = []) -> Finished {
  claim if succeeds {
    loop_count(result.puzzle) == 1
      and result.solution.solves(result.puzzle)
      and is_solution(result.puzzle, result.solution.is_drawn)
  }

  // That loop is one of the draft's own, so it meets even the given clues that were dropped.
  claim if succeeds {
    result.puzzle.grid == start.grid and is_solution(start, result.solution.is_drawn)
  }

  claim if succeeds {
    every addition in result.additions { not barred.has(addition.clue) }
  }

  claim if succeeds { adds_no_barred_clue(result.puzzle, start, barred) }

  Singled { loops_at_start, solution, additions } =
    single_out(start, sweep_from_easy_side(start), seed, barred)
  var draft = copy start
  for addition in additions { draft.clues[addition.cell] = addition.clue }

  // The setter's own clues are tried last, so that more of them are kept.
  order = additions.map(addition => addition.cell) + start.cells_with_clues()
  puzzle = drop_spare_clues(draft, order, proposed: keep_clues_with_rivals(draft, order, solution))
  weighed = weigh(puzzle)
  weights = weighed.weights
  if weighed.total.to_u64() != 1 or not solution.solves(puzzle) {
    panic("the picked loop isn't a finished puzzle's only solution")
  }

  if weights.any(weight => weight.loops_without.compare(Nat.from_u64(1)) <= 0) {
    panic("a finished puzzle has a spare clue")
  }

  Finished { loops_at_start, solution, additions, puzzle, weights }
}

data Singled { loops_at_start: Nat, solution: Drawing, additions: List<Addition> }

// Picks a loop, and adds clues until it's the only one. That's done in the turned puzzle's diagram,
// but the loop and the cells that are returned are those of the puzzle as it was given.
fn single_out(start: Puzzle, take swept: Swept, seed: Int, barred: [Clue]) -> Singled {
  claim if succeeds {
    result.solution.solves(start) and is_solution(start, result.solution.is_drawn)
  }

  claim if succeeds {
    every addition in result.additions { not barred.has(addition.clue) }
  }

  (turn, turned) = (swept.turn, swept.turn.apply(start))
  var loops = Remaining.of_sweep(take swept.loops), additions = List<Addition>()
  loops_at_start = loops.total()
  picked = pick(turned, loops, seed)
  fullest = picked.with_allowed_clues(turned, barred)

  // The loop has no twin, so a clue in every cell is known to be enough.
  if fullest.clues.has(none) and counting.count(sweep(fullest)).to_u64() != 1 {
    fail Impossible.needs_barred_clues(seed)
  }

  var unused = fullest.clues
  for cell in turned.cells_with_clues() { unused[cell] = none }
  while loops.total().to_u64() != 1 {
    cell = loops.most_telling(unused)
    clue = unused[cell].take() else panic("only an unused clue is chosen")
    loops.add_clue(cell, clue)
    additions.push(Addition {
      cell: turn.source(start.grid, cell),
      clue,
      loops_left: loops.total(),
    })
  }

  Singled { loops_at_start, solution: turn.restore(picked, start), additions }
}

// Picks a loop at random. A few loops have a twin with the same clue in every cell, so no puzzle
// has them as its only solution. The next loop by rank stands in for one of those.
fn pick(puzzle: Puzzle, remaining: Remaining, seed: Int) -> Drawing {
  total = remaining.total()
  var rng = random.new(seed)

  // With 8 bytes to spare, the remainder's bias is too small to observe.
  noise = Nat.from_bytes(rng.bytes(total.bytes().size + 8))
  rank = (noise.div_rem(total) else fail Impossible.no_loop).remainder
  first_without_twin(puzzle, remaining.loops, remaining.loop_at(rank))
}

// Tries the cells in order. One pass is enough, since dropping a clue never lowers a count, so a
// clue that's needed stays needed. A count for each clue is slow, and a quick search has already
// proposed the result. So they're only tried here if that has let another loop in.
fn drop_spare_clues(take puzzle: Puzzle, order: [Int], take proposed: Puzzle) -> Puzzle {
  claim if succeeds { loop_count(result) == 1 }
  claim if succeeds and has_clues_of(old puzzle, old proposed) { has_clues_of(old puzzle, result) }

  if recount(proposed) == 1 { return proposed }
  if recount(puzzle) != 1 { panic("the added clues don't leave just one loop") }
  for cell in order {
    fewer = puzzle.with_clue(cell, none)
    if recount(fewer) == 1 { puzzle = fewer }
  }

  puzzle
}

// The quick search, which is only proved to add nothing. A clue that's needed stays needed, so most
// of a batch can be ruled out together.
fn keep_clues_with_rivals(take puzzle: Puzzle, order: [Int], solution: Drawing) -> Puzzle {
  claim has_clues_of(old puzzle, result)

  guides = Guides.of(solution, puzzle.grid)
  for batch in order.chunks(screened_at_once) {
    cells = without_close_rivals(puzzle, batch, guides)

    // Most of the others can go, so each core guesses that those before its own clue will.
    var tried = 0
    while tried < cells.size {
      guesses = List.filled_by(min(guesses_at_once, cells.size - tried), i => tried + i)
      needed = sharing
        .map(guesses, (i, allowance) => {
          has_rival(without_clues(puzzle, cells[tried..i]), cells[i], guides, allowance: allowance)
        })
        .find(true)

      end = tried + (needed else guesses.size)
      puzzle = without_clues(puzzle, cells[tried..end])
      tried = end + Int(needed is not none)
    }
  }

  puzzle
}

const screened_at_once = 24
const guesses_at_once = 4

fn without_clues(take puzzle: Puzzle, cells: [Int]) -> Puzzle {
  claim has_clues_of(old puzzle, result)

  for cell in cells { puzzle.clues[cell] = none }
  puzzle
}
