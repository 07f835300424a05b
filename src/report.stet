// The text that each command prints.
import big { Nat }
import parallel
import unicode
import ./counting
import ./drawing { Drawing }
import ./easing
import ./grading
import ./grid { Grid }
import ./puzzle { Clue, Puzzle }
import ./rules { is_solution }
import ./setter { Finished }
import ./turning { sweep_from_easy_side }
import ./weighing

pub fn count(puzzle: Puzzle) -> Text {
  loops = sweep_from_easy_side(puzzle).loops
  (total, nodes) = parallel.both_complete(() => counting.count(loops), () => loops.node_count())
  "loops: {number(total)}\nnodes: {nodes.with_commas()}\n"
}

pub fn solve(puzzle: Puzzle) -> Text {
  // Whichever way round it was swept, the loop that's drawn meets the clues as they were given.
  claim before Drawing.picture(drawn, among) {
    among == puzzle and is_solution(puzzle, drawn.is_drawn)
  }

  (drawing, total) = sweep_from_easy_side(puzzle).first_loop(puzzle)
  caption = if total.to_u64() == 1 { "The only loop" } else { "One of {number(total)} loops" }
  "{caption}:\n{drawing.picture(puzzle)}"
}

pub fn weigh(puzzle: Puzzle) -> Text {
  weighed = weighing.weigh(puzzle)
  rows = weighed.weights.map(weight => {
    clue_row(puzzle.grid, weight.cell, weight.clue) + [number(weight.loops_without)]
  })

  "loops: {number(weighed.total)}\n{clue_table(["loops without it"], rows)}"
}

pub fn finish(start: Puzzle, seed: Int, barred: [Clue]) -> Text {
  finished = setter.finish(start, seed, barred)
  var rows = List<List<Text>>()
  for cell, clue in start.clues {
    if clue is some(given) { rows.push(history_row(finished, cell, given, "given")) }
  }

  for addition in finished.additions {
    rows.push(history_row(finished, addition.cell, addition.clue, number(addition.loops_left)))
  }

  var paragraphs: List<Text> = ["seed: {seed}\nloops at first: {number(finished.loops_at_start)}\n"]
  if not rows.is_empty() {
    paragraphs.push(clue_table(["loops left", "loops without it"], rows))
  }

  paragraphs.push(finished.solution.picture(finished.puzzle))
  with_comments(paragraphs, finished.puzzle)
}

// All but the puzzle is in comments, so that the other commands can read the whole output.
fn with_comments(paragraphs: [Text], puzzle: Puzzle) -> Text {
  comments = paragraphs.join("\n").lines().map(line => "{"# {line}".trim_end()}\n")
  "{comments.join("")}\n{puzzle.text()}"
}

fn history_row(finished: Finished, cell: Int, clue: Clue, loops_left: Text) -> List<Text> {
  weight = finished.weights.first_where(kept => kept.cell == cell)
  loops_without = if weight is some(kept) { number(kept.loops_without) } else { "dropped" }
  clue_row(finished.puzzle.grid, cell, clue) + [loops_left, loops_without]
}

pub fn grade(puzzle: Puzzle) -> Text {
  graded = grading.grade(puzzle)
  var rows = List<List<Text>>()
  for depth, open in graded.open_by_depth { rows.push(["{depth}", open.with_commas()]) }
  least = if graded.depth() is some(depth) { "{depth}" } else { "none" }
  "depth: {least}\n{aligned(["depth", "open edges"], rows)}"
}

pub fn ease(start: Puzzle, depth: Int, barred: [Clue]) -> Text {
  eased = easing.ease(start, depth, barred)
  rows = eased.hints.map(hint => {
    clue_row(start.grid, hint.cell, hint.clue) + [hint.open_without.with_commas()]
  })

  var paragraphs: List<Text> = ["depth: {eased.depth}\n"]
  if not rows.is_empty() { paragraphs.push(clue_table(["open without it"], rows)) }
  with_comments(paragraphs, eased.puzzle)
}

// People count rows and columns from 1.
fn clue_row(grid: Grid, cell: Int, clue: Clue) -> List<Text> {
  position = grid.position_of(cell)
  ["{position.row + 1}", "{position.column + 1}", "{clue}"]
}

// Each row begins with a `clue_row`, and the headings are for the columns after that.
fn clue_table(headings: List<Text>, rows: List<List<Text>>) -> Text {
  if rows.is_empty() { return "" }
  var header: List<Text> = ["row", "column", "clue"]
  header.extend(headings)
  aligned(header, rows)
}

fn aligned(header: List<Text>, rows: List<List<Text>>) -> Text {
  unicode.format_table([header] + rows, header.map(_ => unicode.Align.right))
}

fn number(count: Nat) -> Text { count.decimal().with_commas() }
