// Counts a puzzle's loops again, by a small sweep that's proved to agree with the rules. It's for
// confirming what the tuned code has found, so it only uses the part of the lookahead that's
// proved.
import ./capped { capped }
import ./frontier { Dot, Frontier, Step, crossed, dot_at, frontier_at, nearby_count }
import ./lookahead { Lookahead, a_lookahead_is_local, a_solution_is_allowed }
import ./puzzle { Puzzle }
import ./rules { Lines, dot_count, is_solution, loop_count, solutions_from }
import ./turning

part proofs/endings

pub fn recount(puzzle: Puzzle) -> u64 {
  // It's the number of drawings that solve the puzzle, unless that's too large for a word.
  claim if succeeds { result == capped(loop_count(puzzle)) }

  // The tuned code only chooses the side. A finished puzzle can be 300 times slower from its worst.
  (turn, _) = turning.easiest(puzzle)
  count_forward(turn.apply(puzzle))
}

// The same without a race, which is quicker if the clues are spread evenly.
pub fn count_forward(puzzle: Puzzle) -> u64 {
  claim result == capped(loop_count(puzzle))

  lookahead = Lookahead.ignoring(puzzle, [])
  var reached = Reached(), next = Reached(), choices = List.filled(nearby_count, Choice {})
  reached[frontier.start] = 1
  proof starting(puzzle)
  for at in 0..puzzle.grid.dot_count() {
    // The lookahead is only known to be right about frontiers that some drawing reaches.
    invariant are_fair(choices, puzzle) and are_reachable(reached, puzzle, at)
    invariant capped(loops_through(reached, puzzle, at)) == capped(loop_count(puzzle))

    cross(puzzle, lookahead, at, reached, edit choices, edit next)
    swap(edit reached, edit next)
  }

  proof finishing(puzzle, reached)
  reached.get(frontier.closed) else 0
}

// The number of ways to reach each frontier.
type Reached = Map<Frontier, u64>

// The steps for some nearby bits, at the latest dot where those were met.
data Choice { at: Int = -1, skip: Step? = none, draw: Step? = none }

fn cross(
  puzzle: Puzzle,
  lookahead: Lookahead,
  at: Int,
  reached: Reached,
  edit choices: [Choice],
  edit next: Reached,
) {
  proved require lookahead.is_safe_for(puzzle), 0 <= at < dot_count(puzzle)
  proved require are_fair(choices, puzzle), are_reachable(reached, puzzle, at)
  claim are_fair(choices, puzzle) and are_reachable(next, puzzle, at + 1)
  claim capped(loops_through(next, puzzle, at + 1)) == capped(loops_through(reached, puzzle, at))

  dots = puzzle.grid.width() + 1
  dot = Dot.of(puzzle, at / dots, at % dots)
  entries = reached.entry_list()
  next.clear()
  for i, entry in entries {
    invariant are_fair(choices, puzzle) and are_reachable(next, puzzle, at + 1)
    invariant capped(loops_through(next, puzzle, at + 1))
      == capped(entries[..i].sum(done => loops_by(puzzle, at, done.key, done.value)))

    choice = choose(proof_only(puzzle), lookahead, at, dot, entry.key, edit choices)
    follow(proof_only(puzzle), at, dot, choice.skip, entry.key, entry.value, edit next)
    follow(proof_only(puzzle), at, dot, choice.draw, entry.key, entry.value, edit next)
    proof taking_both_steps(puzzle, choice, entry.key, entry.value)
  }
}

inline fn choose(
  puzzle: ProofOnly<Puzzle>,
  lookahead: Lookahead,
  at: Int,
  dot: Dot,
  before: Frontier,
  edit choices: [Choice],
) -> Choice {
  proved require lookahead.is_safe_for(puzzle), 0 <= at < dot_count(puzzle)
  proved require dot == dot_at(puzzle, at), are_fair(choices, puzzle)
  claim are_fair(choices, puzzle) and result.at == at and result.is_fair_to(puzzle, before)

  nearby = dot.nearby(before)
  if choices[nearby].at != at {
    skip = allowed_step(puzzle, lookahead, at, dot, before, false)
    draw = allowed_step(puzzle, lookahead, at, dot, before, true)
    choices[nearby] = Choice { at, skip, draw }
  }

  prove choices[nearby].is_fair_to_all(puzzle, nearby)
  choices[nearby]
}

fn allowed_step(
  puzzle: ProofOnly<Puzzle>,
  lookahead: Lookahead,
  at: Int,
  dot: Dot,
  before: Frontier,
  onward: Bool,
) -> Step? {
  proved require lookahead.is_safe_for(puzzle),
    0 <= at < dot_count(puzzle),
    dot == dot_at(puzzle, at)
  claim every other: Frontier {
    if is_like(dot, other, dot.nearby(before)) { is_fair(result, puzzle, at, other, onward) }
  } by {
    reusing_a_step(lookahead, puzzle, at, before, other, onward, result)
  }

  step = try dot.step(before, onward)
  if lookahead.allows(dot, before, onward, before ^ step.flips) { step } else { none }
}

inline fn follow(
  puzzle: ProofOnly<Puzzle>,
  at: Int,
  dot: Dot,
  step: Step?,
  before: Frontier,
  ways: u64,
  edit next: Reached,
) {
  spec target = target_of(step, dot, before)
  claim every word, _ in next { (old next).has(word) or target == word }
  claim capped(loops_through(next, puzzle, at + 1))
    == capped(loops_through(old next, puzzle, at + 1) + loops_by(puzzle, at + 1, target, ways))

  after = (step else return).apply(before, dot.place) else return
  spec earlier = next.get(after) else 0
  edit known = next.get_or_insert(after, 0)
  known = known.saturating_add(ways)
  proof adding_ways(puzzle, at + 1, after, earlier, ways)
}
