// The text that each command prints.
import ./counting
import ./puzzle { Puzzle }
import ./sweep { sweep }

pub fn count(puzzle: Puzzle) -> Text {
  loops = sweep(puzzle)
  total = counting.count(loops).decimal().with_commas()
  "loops: {total}\nnodes: {loops.node_count().with_commas()}\n"
}
