// Finds the steps from a frontier, for the sweeps that build a diagram, weigh clues and look for
// rivals. recount.stet checks those, so it finds its own.
import ./crossing { Steps }
import ./frontier { Dot, Frontier, kind_count }
import ./lookahead { Lookahead }

// What a step has to do to the clue whose third side its dot decides. That's where a clue is met or
// broken, since the step also settles what the fourth side owes.
pub type Aim = meet_clue | break_clue | either

// A step that's being considered. `after` only has its nearby bits changed.
pub data Move { onward: Bool, after: Frontier, kind: Int, is_break: Bool }

pub fn allowed_steps(dot: Dot, before: Frontier, aim: Aim, lookahead: Lookahead) -> Steps {
  steps_where(dot, before, aim, move => lookahead.allows(dot, before, move.onward, move.after))
}

pub inline fn steps_where(
  dot: Dot,
  before: Frontier,
  aim: Aim,
  is_allowed: fn(Move) -> Bool,
) -> Steps {
  var steps: Steps = [none; kind_count]
  if aim != :break_clue { add_steps(dot, before, false, is_allowed, edit steps) }
  if aim == :meet_clue { return steps }

  // A step breaks a clue just if it's one that another clue in that cell would allow.
  for other in 0..=4 {
    if dot.third_side_of == other { continue }
    add_steps(Dot { ..dot, third_side_of: other }, before, true, is_allowed, edit steps)
  }

  steps
}

inline fn add_steps(
  dot: Dot,
  before: Frontier,
  is_break: Bool,
  is_allowed: fn(Move) -> Bool,
  edit steps: Steps,
) {
  for onward in [false, true] {
    step = dot.step(before, onward) else continue
    after = before ^ step.flips
    kind = dot.kind_of(onward, after)
    if is_allowed(Move { onward, after, kind, is_break }) { steps[kind] = step }
  }
}
