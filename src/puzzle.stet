// A Slitherlink puzzle, and its text.
import ./grid { Grid }

// How many of a cell's four sides the loop uses.
pub type Clue = Int where 0 <= it <= 4

pub const optional_clue_bytes = 16

// The clues are in reading order.
pub data Puzzle { grid: Grid, clues: List<Clue?> } where clues.size == grid.rows * grid.columns

pub type ParseError =
  | no_rows
  | unknown_symbol(line: Int)
  | uneven_row(line: Int)
  | second_puzzle(line: Int)

// Why a puzzle can't be solved, finished, graded or eased.
pub type Impossible =
  | no_loop
  | many_loops
  | only_twins
  | needs_barred_clues(seed: Int)
  | too_hard
  | too_hard_if_barred
  | no_depth
  | no_depth_if_barred

pub fn Puzzle.blank(grid: Grid) -> Puzzle {
  Puzzle { grid, clues: List<Clue?>.filled(grid.cell_count(), none) }
}

// Returns the clue of a cell in the sweep's terms, or none if it has none or is off the grid.
pub fn Puzzle.clue_at(self, line: Int, place: Int) -> Clue? {
  is_on_grid = 0 <= line < @grid.length() and 0 <= place < @grid.width()
  if is_on_grid { @clues[@grid.cell_at(line, place)] } else { none }
}

// Returns a copy in which one cell's clue is set, or removed.
pub fn Puzzle.with_clue(self, cell: Int, clue: Clue?) -> Puzzle {
  claim result.grid == @grid
  claim every other, had in @clues {
    result.clues[other] == if other == cell { clue } else { had }
  }

  var clues = copy @clues
  clues[cell] = clue
  Puzzle { grid: @grid, clues }
}

pub fn Puzzle.cells_with_clues(self) -> List<Int> {
  List.filled_by(@clues.size, cell => cell).filter(cell => @clues[cell] is not none)
}

pub fn Puzzle.cells_without_clues(self) -> List<Int> {
  List.filled_by(@clues.size, cell => cell).filter(cell => @clues[cell] is none)
}

// Reads a row from each line, with a digit for a clue and a period for a cell that has none. Spaces
// and blank lines are ignored, and # starts a comment. A heading between two rows is refused.
pub fn Puzzle.parse(text: Str) -> Puzzle {
  var clues = List<Clue?>(), rows = 0, columns = 0
  var later_heading: Int? = none
  for index, line in lines_of(text) {
    row = parse_row(line.cut('#').0) else fail ParseError.unknown_symbol(index + 1)
    if rows > 0 and later_heading is none and is_heading(line) { later_heading = index + 1 }
    if row.is_empty() { continue }
    if later_heading is some(number) { fail ParseError.second_puzzle(number) }
    if rows > 0 and row.size != columns { fail ParseError.uneven_row(index + 1) }
    rows += 1
    columns = row.size
    clues.append(row)
  }

  if rows == 0 { fail ParseError.no_rows }
  Puzzle { grid: Grid.of(rows, columns), clues }
}

// A line ends with a newline, a carriage return, or a carriage return and then a newline.
fn lines_of(text: Str) -> List<Str> { text.lines().flat_map(line => line.split('\r').list()) }

// Each puzzle that's printed begins with one of these.
fn is_heading(line: Str) -> Bool { line.starts_with("# seed:") or line.starts_with("# depth:") }

fn parse_row(symbols: Str) -> List<Clue?>? {
  var row = List<Clue?>()
  for symbol in symbols.bytes {
    match symbol {
      '0'..='4' => row.push(Int(symbol - '0'))
      '.' => row.push(none)
      ' ' | '\t' => {}
      else => return none
    }
  }

  row
}

// Returns the text that `parse` reads.
pub fn Puzzle.text(self) -> Text {
  var text = ""
  for row in @clues.chunks(@grid.columns) {
    symbols = row.map(clue => if clue is some(sides) { "{sides}" } else { "." })
    text.add("{symbols.join(" ")}\n")
  }

  text
}
