import ./grid { Edge, Grid, along_edge, onward_edge }
import ./model

// Lists the drawings that are solved after this dot or a later one, without merging any.
fn follow(all: [Dot], at: Int, frontier: Frontier, drawn: List<Edge>) -> List<List<Edge>> {
  var solved = List<List<Edge>>()
  dot = all.get(at) else return solved
  for onward in [false, true] {
    var edges = copy drawn
    if onward { edges.push(onward_edge(at)) }
    match dot.cross(frontier, onward) {
      :dead => {}
      :solved => solved.push(edges)
      :open(next) => {
        if dot.drew_along(next) { edges.push(along_edge(at)) }
        solved.append(follow(all, at + 1, next, edges))
      }
    }
  }

  solved
}

test "the choices that end up solved are the puzzle's loops" (sample: model.Sample) {
  puzzle = sample.puzzle()
  expected = model.solutions(puzzle).map(found => found.edges(puzzle.grid))
  expect follow(dots(puzzle), 0, start, []).sorted() == expected.sorted()
}

fn packed(brackets: Str) -> Frontier {
  var frontier = start
  for index, symbol in brackets.bytes {
    if symbol == '(' { frontier |= opening << (2 * index) }
    if symbol == ')' { frontier |= closing << (2 * index) }
  }

  frontier
}

// Crosses a dot of a blank grid that's as wide as can be, and leaves out its onward edge.
fn join_at(place: Int, frontier: Frontier) -> Outcome {
  dots(Puzzle.blank(Grid.of(max_width, max_width)))[place].cross(frontier, false)
}

test "joining two paths pairs their far ends, past any that are nested" {
  expect join_at(0, packed("(((()).())...........)")) == :open(packed("..(()).()(...........)"))
  expect join_at(19, packed("(.(.()(()).........))")) == :open(packed("(.).()(())"))
  expect join_at(1, packed("()()")) == :open(packed("(..)"))
}

test "a loop closes only if nothing else is drawn or owed" {
  expect join_at(1, packed(".()")) == :solved
  expect join_at(1, packed("(())")) == :dead
  expect join_at(1, packed(".()") | debt(max_width - 1)) == :dead
}

test "the last slot and the debts stay apart at the end of the widest line" {
  dot = dots(Puzzle.blank(Grid.of(max_width, max_width)))[max_width]
  debts = debt(0) | debt(max_width - 1)
  expect dot.cross(packed("(....................)") | debts, true)
    == :open(packed(".(...................)") | debts)
}
