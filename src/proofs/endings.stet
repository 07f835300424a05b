// The ways to finish a drawing depend only on its frontier, so the ways to reach one can be added
// up.
part of recount

spec fn endings(puzzle: Puzzle, at: Int, word: Frontier?) -> Int {
  decreases dot_count(puzzle) - at
  claim result >= 0

  before = word else return 0
  if not (0 <= at < dot_count(puzzle)) { return Int(before == frontier.closed) }
  endings(puzzle, at + 1, crossed(dot_at(puzzle, at), before, false))
    + endings(puzzle, at + 1, crossed(dot_at(puzzle, at), before, true))
}

// The loops that go on from some ways to reach a frontier.
spec fn loops_by(puzzle: Puzzle, at: Int, word: Frontier?, ways: u64) -> Int {
  opaque

  claim result >= 0 and (result == 0 or (word is not none and ways > 0))

  ways * endings(puzzle, at, word)
}

spec fn loops_through(reached: Reached, puzzle: Puzzle, at: Int) -> Int {
  reached.entry_list().sum(entry => loops_by(puzzle, at, entry.key, entry.value))
}

spec fn is_reachable(puzzle: Puzzle, at: Int, word: Frontier) -> Bool {
  opaque
  any begun: Lines { leads_to(puzzle, begun.drawing, at, word) }
}

spec fn leads_to(puzzle: Puzzle, begun: [Bool], at: Int, word: Frontier?) -> Bool {
  begun.size == 2 * at and frontier_at(puzzle, begun, at) == word
}

spec fn are_reachable(reached: Reached, puzzle: Puzzle, at: Int) -> Bool {
  every word, _ in reached { is_reachable(puzzle, at, word) }
}

proof fn later_edges_change_no_frontier(puzzle: Puzzle, begun: [Bool], drawing: [Bool], at: Int) {
  require begun.is_prefix_of(drawing), 2 * at <= begun.size
  decreases at
  claim frontier_at(puzzle, drawing, at) == frontier_at(puzzle, begun, at)

  if at > 0 {
    later_edges_change_no_frontier(puzzle, begun, drawing, at - 1)
  }
}

proof fn drawing_at_a_dot(puzzle: Puzzle, begun: [Bool], at: Int, onward: Bool, along: Bool) {
  require begun.size == 2 * at, at < dot_count(puzzle)

  spec dot = dot_at(puzzle, at)
  claim frontier_at(puzzle, begun + [onward] + [along], at + 1)
    == if frontier_at(puzzle, begun, at) is some(before)
        and along == (dot.has_end(before) != onward) {
          crossed(dot, before, onward)
        } else {
          none
        }
}

proof fn endings_are_solutions(puzzle: Puzzle, begun: [Bool], at: Int) {
  require begun.size == 2 * at, at <= dot_count(puzzle)
  decreases dot_count(puzzle) - at
  claim solutions_from(puzzle, begun) == endings(puzzle, at, frontier_at(puzzle, begun, at))

  if at == dot_count(puzzle) {
    frontier.the_steps_accept_just_the_solutions(puzzle, begun)
    return
  }

  endings_are_solutions(puzzle, begun + [false] + [false], at + 1)
  endings_are_solutions(puzzle, begun + [false] + [true], at + 1)
  endings_are_solutions(puzzle, begun + [true] + [false], at + 1)
  endings_are_solutions(puzzle, begun + [true] + [true], at + 1)
  drawing_at_a_dot(puzzle, begun, at, false, false)
  drawing_at_a_dot(puzzle, begun, at, false, true)
  drawing_at_a_dot(puzzle, begun, at, true, false)
  drawing_at_a_dot(puzzle, begun, at, true, true)
}

proof fn starting(puzzle: Puzzle) {
  claim is_reachable(puzzle, 0, frontier.start)
  claim loops_by(puzzle, 0, frontier.start, 1) == loop_count(puzzle)
  claim (puzzle.grid.rows + 1) * (puzzle.grid.columns + 1) == dot_count(puzzle)

  endings_are_solutions(puzzle, [], 0)
}

proof fn finishing(puzzle: Puzzle, reached: Reached) {
  claim loops_through(reached, puzzle, dot_count(puzzle)) == (reached.get(frontier.closed) else 0)
}

// A step is the one that the dot has, or else it's left out and no loop is lost by that.
spec fn is_fair(step: Step?, puzzle: Puzzle, at: Int, before: Frontier, onward: Bool) -> Bool {
  opaque
  if not (0 <= at < dot_count(puzzle)) { return false }
  dot = dot_at(puzzle, at)
  is_needed =
    is_reachable(puzzle, at, before) and endings(puzzle, at + 1, crossed(dot, before, onward)) > 0
  step == dot.step(before, onward) or (step is none and not is_needed)
}

spec fn Choice.is_fair_to(self, puzzle: Puzzle, before: Frontier) -> Bool {
  is_fair(@skip, puzzle, @at, before, false) and is_fair(@draw, puzzle, @at, before, true)
}

spec fn is_like(dot: Dot, word: Frontier, nearby: Int) -> Bool {
  opaque
  dot.nearby(word) == nearby
}

spec fn Choice.is_fair_to_all(self, puzzle: Puzzle, nearby: Int) -> Bool {
  opaque
  not (0 <= @at < dot_count(puzzle)) or every word: Frontier {
    if is_like(dot_at(puzzle, @at), word, nearby) { @is_fair_to(puzzle, word) }
  }
}

spec fn are_fair(choices: [Choice], puzzle: Puzzle) -> Bool {
  every nearby, choice in choices { choice.is_fair_to_all(puzzle, nearby) }
}

// No solution begins with a step that the lookahead refuses.
proof fn refusing_a_step(
  lookahead: Lookahead,
  puzzle: Puzzle,
  begun: [Bool],
  at: Int,
  before: Frontier,
  step: Step,
) {
  require lookahead.is_safe_for(puzzle), 0 <= at < dot_count(puzzle), 2 * at < begun.size

  spec (dot, onward) = (dot_at(puzzle, at), begun[2 * at])

  require frontier_at(puzzle, begun, at) == before, dot.step(before, onward) == step
  require not lookahead.allows(dot, before, onward, before ^ step.flips)
  decreases 2 * dot_count(puzzle) - begun.size

  claim solutions_from(puzzle, begun) == 0

  if begun.size < 2 * dot_count(puzzle) {
    refusing_a_step(lookahead, puzzle, begun + [false], at, before, step)
    refusing_a_step(lookahead, puzzle, begun + [true], at, before, step)
  } else if is_solution(puzzle, begun) {
    a_solution_is_allowed(lookahead, puzzle, begun, at, before, step)
  }
}

proof fn reusing_a_step(
  lookahead: Lookahead,
  puzzle: Puzzle,
  at: Int,
  first: Frontier,
  other: Frontier,
  onward: Bool,
  kept: Step?,
) {
  require lookahead.is_safe_for(puzzle), 0 <= at < dot_count(puzzle)

  spec dot = dot_at(puzzle, at)

  require dot.nearby(first) == dot.nearby(other)
  require kept == dot.step(first, onward)
    or (kept is none
      and dot.step(first, onward) is some(step)
      and not lookahead.allows(dot, first, onward, first ^ step.flips))

  claim is_fair(kept, puzzle, at, other, onward)

  frontier.a_step_is_local(dot, first, other, onward)
  if kept is not none { return }
  step = dot.step(first, onward) else return
  prove dot.line <= puzzle.grid.length() and dot.place <= puzzle.grid.width()
  a_lookahead_is_local(lookahead, dot, first, other, onward, step.flips)
  along = dot.has_end(other) != onward
  prove every begun: Lines {
    if leads_to(puzzle, begun.drawing, at, other) {
      endings(puzzle, at + 1, crossed(dot, other, onward)) == 0
    }
  } by {
    longer = begun.drawing + [onward] + [along]
    later_edges_change_no_frontier(puzzle, begun.drawing, longer, at)
    drawing_at_a_dot(puzzle, begun.drawing, at, onward, along)
    refusing_a_step(lookahead, puzzle, longer, at, other, step)
    endings_are_solutions(puzzle, longer, at + 1)
  }
}

spec fn target_of(step: Step?, dot: Dot, before: Frontier) -> Frontier? {
  opaque
  taken = step else return none
  frontier.joined(before ^ taken.flips, taken.join, dot.place)
}

proof fn taking_a_step(puzzle: Puzzle, at: Int, step: Step?, before: Frontier, onward: Bool) {
  require 0 <= at < dot_count(puzzle),
    is_fair(step, puzzle, at, before, onward),
    is_reachable(puzzle, at, before)

  spec dot = dot_at(puzzle, at)
  spec target = target_of(step, dot, before)
  claim endings(puzzle, at + 1, target) == endings(puzzle, at + 1, crossed(dot, before, onward))
  claim if target is some(after) { is_reachable(puzzle, at + 1, after) }

  after = target else return
  along = dot.has_end(before) != onward
  prove every begun: Lines {
    if leads_to(puzzle, begun.drawing, at, before) { is_reachable(puzzle, at + 1, after) }
  } by {
    drawing_at_a_dot(puzzle, begun.drawing, at, onward, along)
  }
}

proof fn taking_both_steps(puzzle: Puzzle, choice: Choice, before: Frontier, ways: u64) {
  spec at = choice.at

  require 0 <= at < dot_count(puzzle),
    choice.is_fair_to(puzzle, before),
    is_reachable(puzzle, at, before)

  spec skipped = target_of(choice.skip, dot_at(puzzle, at), before)
  spec drawn = target_of(choice.draw, dot_at(puzzle, at), before)
  claim loops_by(puzzle, at, before, ways)
    == loops_by(puzzle, at + 1, skipped, ways) + loops_by(puzzle, at + 1, drawn, ways)
  claim if skipped is some(after) { is_reachable(puzzle, at + 1, after) }
  claim if drawn is some(after) { is_reachable(puzzle, at + 1, after) }

  taking_a_step(puzzle, at, choice.skip, before, false)
  taking_a_step(puzzle, at, choice.draw, before, true)
}

// Ways that have reached the cap either lead to no loop, or to too many.
proof fn adding_ways(puzzle: Puzzle, at: Int, word: Frontier, a: u64, b: u64) {
  claim capped(loops_by(puzzle, at, word, a.saturating_add(b)))
    == capped(loops_by(puzzle, at, word, a) + loops_by(puzzle, at, word, b))
}
