// The shape of a puzzle: its cells, the dots at their corners, and the edges between those dots.
//
// The sweep visits the dots a line at a time, and its cost grows exponentially with the number of
// dots in a line. So the lines run across the grid's narrow side: they're the rows of a tall grid,
// and the columns of a wide one. Edges are numbered in the order that the sweep decides them.

// A wider grid's frontier wouldn't fit in a word.
pub const max_width = 20

// Each dot numbers two edges: first the one onward to the next line, and then the one along its own
// line. On the border, a number may belong to no edge.
pub type Edge = Int

pub data Grid { rows: Int, columns: Int }
  where rows >= 1, columns >= 1, min(rows, columns) <= max_width

// Both are counted from 0.
pub data Position { row: Int, column: Int }

pub type TooWide {}

pub fn Grid.of(rows: Int, columns: Int) -> Grid {
  require rows >= 1, columns >= 1

  if min(rows, columns) > max_width { fail TooWide {} }
  Grid { rows, columns }
}

// The number of cells between two lines of dots.
pub fn Grid.width(self) -> Int { min(@rows, @columns) }

pub fn Grid.dots_per_line(self) -> Int { @width() + 1 }

// The number of lines of cells.
pub fn Grid.length(self) -> Int { max(@rows, @columns) }

// Cells are numbered in reading order.
pub fn Grid.cell_count(self) -> Int { @rows * @columns }

pub fn Grid.position_of(self, cell: Int) -> Position {
  Position { row: cell / @columns, column: cell % @columns }
}

pub fn Grid.cell_at(self, line: Int, place: Int) -> Int {
  if @is_wide() { place * @columns + line } else { line * @columns + place }
}

// Returns the line and the place of a cell, which are those of its first corner.
pub fn Grid.line_and_place(self, cell: Int) -> (Int, Int) {
  at = @position_of(cell)
  if @is_wide() { (at.column, at.row) } else { (at.row, at.column) }
}

// Dots are numbered in the order of the sweep.
pub fn Grid.dot_count(self) -> Int { (@rows + 1) * (@columns + 1) }

// Returns a dot's line, and its place in that line.
pub fn Grid.locate_dot(self, dot: Int) -> (Int, Int) {
  (dot / @dots_per_line(), dot % @dots_per_line())
}

pub fn Grid.edge_count(self) -> Int { 2 * @dot_count() }

pub fn onward_edge(dot: Int) -> Edge { 2 * dot }

pub fn along_edge(dot: Int) -> Edge { 2 * dot + 1 }

pub fn Grid.edge_right_of(self, row: Int, column: Int) -> Edge {
  dot = @dot_at(row, column)
  if @is_wide() { onward_edge(dot) } else { along_edge(dot) }
}

pub fn Grid.edge_below(self, row: Int, column: Int) -> Edge {
  dot = @dot_at(row, column)
  if @is_wide() { along_edge(dot) } else { onward_edge(dot) }
}

// Returns the two dots that an edge joins, or none if no edge has this number.
pub fn Grid.ends(self, edge: Edge) -> (Int, Int)? {
  dot = edge / 2
  dots = @dots_per_line()
  other = if edge == onward_edge(dot) { dot + dots } else { dot + 1 }
  leaves_line = edge == along_edge(dot) and other % dots == 0
  if edge < 0 or other >= @dot_count() or leaves_line { none } else { (dot, other) }
}

// Returns a cell's sides in order. The first three are consecutive, and the last is a line later.
pub fn Grid.sides(self, cell: Int) -> [Edge; 4] {
  corner = @position_of(cell)
  dot = @dot_at(corner.row, corner.column)
  [onward_edge(dot), along_edge(dot), onward_edge(dot + 1), along_edge(dot + @dots_per_line())]
}

fn Grid.is_wide(self) -> Bool { @columns > @rows }

fn Grid.dot_at(self, row: Int, column: Int) -> Int {
  if @is_wide() { column * (@rows + 1) + row } else { row * (@columns + 1) + column }
}
