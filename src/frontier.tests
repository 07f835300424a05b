import ./grid { Edge, Grid, along_edge, onward_edge }
import ./model

// Lists the drawings that are solved from this dot on, without merging any.
fn follow(puzzle: Puzzle, at: Int, frontier: Frontier, drawn: List<Edge>) -> List<List<Edge>> {
  var solved = List<List<Edge>>()
  if at == puzzle.grid.dot_count() {
    if frontier == closed { solved.push(drawn) }
    return solved
  }

  dot = Dot.numbered(puzzle, at)
  for onward in [false, true] {
    next = dot.cross(frontier, onward) else continue
    var edges = copy drawn
    if onward { edges.push(onward_edge(at)) }
    if onward != dot.has_end(frontier) { edges.push(along_edge(at)) }
    solved.append(follow(puzzle, at + 1, next, edges))
  }

  solved
}

test "the choices that end up solved are the puzzle's loops" (sample: model.Sample) {
  puzzle = sample.puzzle()
  expected = model.solutions(puzzle).map(found => found.edges(puzzle.grid))
  expect follow(puzzle, 0, start, []).sorted() == expected.sorted()
}

fn packed(brackets: Str) -> Frontier {
  var frontier = start
  for index, symbol in brackets.bytes {
    if symbol == '(' { frontier |= opening << (2 * index) }
    if symbol == ')' { frontier |= closing << (2 * index) }
    if symbol == '=' { frontier |= full << (2 * index) }
  }

  frontier
}

// A dot of a blank grid that's as wide as can be.
fn widest(place: Int) -> Dot {
  Dot.of(Puzzle.blank(Grid.of(max_width, max_width)), 1, place)
}

fn join_at(place: Int, frontier: Frontier) -> Frontier? { widest(place).cross(frontier, false) }

test "joining two paths pairs their far ends, past any that are nested" {
  expect join_at(0, packed("(((()).())..........)")) == packed(".=(()).()(..........)")
  expect join_at(19, packed("(.(.()(()).........))")) == packed("(.).()(())..........=")
  expect join_at(1, packed("()()")) == packed("(.=)")
}

test "a loop closes only if nothing else is drawn, and then nothing more can be" {
  expect join_at(1, packed(".()")) == packed("..=") | closed
  expect join_at(1, packed("(())")) is none
  expect widest(3).cross(closed, true) is none
}

test "a closed loop can't leave a debt unpaid" {
  puzzle = Puzzle.parse("..\n3.\n..")
  expect Dot.of(puzzle, 2, 0).cross(closed, false) == closed
  expect Dot.of(puzzle, 2, 0).cross(closed | debt(0), false) is none
}

test "the last slot and the debts stay apart at the end of the widest line" {
  ends = packed("(...................)")
  debts = debt(0) | debt(max_width - 1)
  expect widest(max_width).cross(ends | debts | inside, true) == ends | debts
  expect join_at(max_width - 1, packed("(..................)") | debts) == ends | debts
}

test "the frontiers between lines are all different, and as many as they should be" {
  width = each(1..=8)
  all = all_between_lines(width)
  expect Set.of(all).size == all.size and all.size == count_between_lines(width)
  expect count_between_lines(max_width) == 142_547_559 + 1
}
