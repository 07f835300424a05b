// Solves a puzzle by hand, with trials of a certain depth.
//
// A trial that breaks the marks still does with more marks, more clues or more rounds. So the order
// of the trials doesn't matter, and solving can go on from the marks that were left by a smaller
// depth, or by fewer clues.
import ./marks { Mark, Marks }
import ./puzzle { Puzzle }

pub fn solved(puzzle: Puzzle, depth: Int) -> Marks {
  var marks = Marks.of(puzzle)
  solve(edit marks, depth)
  marks
}

// Repeats rounds and trials until nothing changes. The marks only break if there's no loop.
pub fn solve(edit marks: Marks, depth: Int) {
  marks.settle()
  loop {
    open = marks.open_count()
    for edge in 0..marks.grid.edge_count() {
      for mark in Mark.all {
        if marks.is_broken() { return }
        if marks.at(edge) is none and marks.trial(edge, mark, depth) is not none {
          marks.put(edge, mark.opposite())
          marks.settle()
        }
      }
    }

    if marks.open_count() == open { return }
  }
}

// Returns the least depth at which some trial would break these marks, or none if none would.
pub fn next_depth(edit marks: Marks) -> Int? {
  var least: Int? = none
  for edge in 0..marks.grid.edge_count() {
    if marks.at(edge) is not none { continue }
    for mark in Mark.all {
      least = marks.trial(edge, mark, least else Int.max_value()) else least
    }
  }

  least
}
