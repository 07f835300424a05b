// The text that each command prints.
import big { Nat }
import ./counting { Counts }
import ./drawing { Drawing }
import ./puzzle { Impossible, Puzzle }
import ./sweep { sweep }

pub fn count(puzzle: Puzzle) -> Text {
  loops = sweep(puzzle)
  "loops: {number(counting.count(loops))}\nnodes: {loops.node_count().with_commas()}\n"
}

pub fn solve(puzzle: Puzzle) -> Text {
  loops = sweep(puzzle)
  counts = Counts.of(loops)
  total = counts.at(loops.root)
  if total.is_zero() { fail Impossible.no_loop }
  drawing = Drawing.of_solution(puzzle, counting.loop_at(loops, counts, Nat.zero()))
  caption = if total.to_u64() == 1 { "The only loop" } else { "One of {number(total)} loops" }
  "{caption}:\n{drawing.picture(puzzle)}"
}

fn number(count: Nat) -> Text { count.decimal().with_commas() }
