// Solving by hand in the plainest way, for tests. Every round looks at the whole sheet afresh, and
// every trial is made on a copy of it.
import random
import ./grid { Edge, Grid }
import ./plain { Side }
import ./puzzle { Puzzle }
import ./setter

// A row and a column, in half cells. Both are even at a dot, and both are odd in a cell.
pub type Point = (Int, Int)

pub type Ink = open | line | cross

pub type Sheet {
  puzzle: Puzzle,
  pub readonly edges: List<Point> = [],
  dots: List<Point> = [],
  clues: List<(Point, Int)> = [],
  inks: List<List<Ink?>>,
}

pub fn Sheet.of(puzzle: Puzzle) -> Sheet {
  (height, width) = (2 * puzzle.grid.rows + 1, 2 * puzzle.grid.columns + 1)
  var sheet = Sheet { puzzle, inks: List.filled(height, List<Ink?>.filled(width, none)) }
  for y in 0..height {
    for x in 0..width {
      if (y + x) % 2 == 1 {
        sheet.edges.push((y, x))
        sheet.write((y, x), :open)
      } else if y % 2 == 0 {
        sheet.dots.push((y, x))
      } else if puzzle.clues[y / 2 * puzzle.grid.columns + x / 2] is some(clue) {
        sheet.clues.push(((y, x), clue))
      }
    }
  }

  sheet
}

pub fn Sheet.write(edit self, edge: Point, ink: Ink) { @inks[edge.0][edge.1] = ink }

// Returns none if there's no edge there.
pub fn Sheet.at(self, point: Point) -> Ink? { try (try @inks.get(point.0)).get(point.1) }

// Returns the program's number for an edge.
pub fn Sheet.number(self, edge: Point) -> Edge {
  (grid, row, column) = (@puzzle.grid, edge.0 / 2, edge.1 / 2)
  if edge.0 % 2 == 0 { grid.edge_right_of(row, column) } else { grid.edge_below(row, column) }
}

fn around(point: Point) -> [Point; 4] {
  (y, x) = point
  [(y - 1, x), (y + 1, x), (y, x - 1), (y, x + 1)]
}

fn Sheet.count(self, point: Point, ink: Ink) -> Int {
  around(point).count(edge => @at(edge) == ink)
}

fn Sheet.total(self, ink: Ink) -> Int { @edges.count(edge => @at(edge) == ink) }

// Follows the lines from one end of an edge, and returns the loop if they lead to its other end.
// No dot may have over two lines.
fn Sheet.loop_through(self, first: Point) -> List<Point>? {
  (y, x) = first
  (start, goal) = if y % 2 == 0 { ((y, x - 1), (y, x + 1)) } else { ((y - 1, x), (y + 1, x)) }
  var path: List<Point> = [first], dot = start
  while dot != goal {
    choices = around(dot)
    next = try choices.first_where(edge => @at(edge) == :line and not path.has(edge))
    path.push(next)
    dot = (2 * next.0 - dot.0, 2 * next.1 - dot.1)
  }

  path
}

fn Sheet.is_false(self, closed: [Point]) -> Bool {
  @clues.any(((cell, clue)) => around(cell).count(side => closed.has(side)) != clue)
    or @edges.any(edge => @at(edge) == :line and not closed.has(edge))
}

// Returns any closed loop. If there are several, they're all false.
fn Sheet.closed_loop(self) -> List<Point>? {
  for edge in @edges {
    if @at(edge) == :line and @loop_through(edge) is some(closed) { return closed }
  }

  none
}

pub fn Sheet.is_broken(self) -> Bool {
  @clues.any(((cell, clue)) => @count(cell, :line) > clue or @count(cell, :cross) > 4 - clue)
    or @dots.any(dot => @count(dot, :line) > 2)
    or @dots.any(dot => @count(dot, :line) == 1 and @count(dot, :open) == 0)
    or (@closed_loop() is some(closed) and @is_false(closed))
    or @total(:cross) == @edges.size
}

// Returns the marks that the next round makes.
fn Sheet.round(self) -> List<(Point, Ink)> {
  var marks = List<(Point, Ink)>()
  for (cell, clue) in @clues {
    (lines, open) = (@count(cell, :line), @count(cell, :open))
    for side in around(cell) {
      if lines == clue { marks.push((side, :cross)) }
      if lines + open == clue { marks.push((side, :line)) }
    }
  }

  for dot in @dots {
    (lines, open) = (@count(dot, :line), @count(dot, :open))
    for edge in around(dot) {
      if lines == 2 or (open == 1 and lines == 0) { marks.push((edge, :cross)) }
      if open == 1 and lines == 1 { marks.push((edge, :line)) }
    }
  }

  is_closed = @closed_loop() is not none
  for edge in @edges {
    if @at(edge) != :open { continue }
    if is_closed or (@loop_through(edge) is some(closed) and @is_false(closed)) {
      marks.push((edge, :cross))
    }
  }

  marks.filter(((edge, _)) => @at(edge) == :open)
}

// Returns false if the marks break.
pub fn Sheet.survives(edit self, rounds: Int) -> Bool {
  for _ in 0..rounds {
    if @is_broken() { return false }
    marks = @round()
    if marks.is_empty() { return true }
    for (edge, ink) in marks {
      if @at(edge) != :open and @at(edge) != ink { return false }
      @write(edge, ink)
    }
  }

  not @is_broken()
}

pub const unlimited = Int.max_value()

// The puzzle needs to have a loop.
pub fn solved(puzzle: Puzzle, depth: Int) -> Sheet {
  var sheet = Sheet.of(puzzle)
  loop {
    open = sheet.total(:open)
    if not sheet.survives(unlimited) { panic("the marks that were kept are broken") }
    for edge in copy sheet.edges {
      for (supposed, other) in [(Ink.line, Ink.cross), (Ink.cross, Ink.line)] {
        if sheet.at(edge) != :open { continue }
        var trial = copy sheet
        trial.write(edge, supposed)
        if not trial.survives(depth) { sheet.write(edge, other) }
      }
    }

    if sheet.total(:open) == open { return sheet }
  }
}

pub fn left_open(puzzle: Puzzle, depth: Int) -> Int { solved(puzzle, depth).total(:open) }

// A puzzle with just one loop, for a test to generate: a finished one, with a few clues to spare.
pub data Single { rows: Side, columns: Side, seed: u32, spare_clues: Spares }

pub type Spares = Int where 0 <= it <= 3

pub fn Single.puzzle(self) -> Puzzle {
  finished = setter.finish(Puzzle.blank(Grid.of(@rows, @columns)), @seed)
  var puzzle = copy finished.puzzle, rng = random.new(@seed)
  for _ in 0..@spare_clues {
    cell = rng.below(puzzle.clues.size)
    puzzle.clues[cell] = finished.solution.clue_at(cell)
  }

  puzzle
}

test "the plain solver leaves open what the setter's tables say" {
  (text, depth, open) = each(
    ("3.20\n2..2\n....\n3..1", 0, 24),
    ("3.20\n2..2\n....\n3..1", 1, 0),
    ("...2.\n.313.\n1....\n2.3.2\n.....", 3, 60),
    ("...2.\n.313.\n1....\n2.3.2\n.....", 4, 59),
    ("...2.\n.313.\n1....\n2.3.2\n.....", 13, 58),
    ("...2.\n.313.\n1....\n2.3.2\n.....", 14, 56),
    ("...2.\n.313.\n1....\n2.3.2\n.....", unlimited, 56),
  )
  expect left_open(Puzzle.parse(text), depth) == open
}
