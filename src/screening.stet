// Finds the few cells that could have the most telling clue. Usually that leaves one, and the
// slower sums in odds.stet aren't needed.
//
// It keeps a range for each cell's share of the loops. A new clue can only affect a row through the
// start of a line between them, so the row's shares move by no more than the chances do there. Only
// the cells whose ranges then reach down to the best one have to be estimated again.
import ./boundary { Boundary }
import ./diagram { Diagram }
import ./estimates { estimates, rounding }
import ./grid { Grid }
import ./puzzle { Clue }

data Range { low: F64, high: F64 }

const unknown = Range { low: 0.0, high: 1.0 }

// The ranges are in reading order. `doubt` is that of the boundaries, when they were last seen.
pub type Screen { ranges: List<Range>, doubt: F64 = 1.0 }

pub fn Screen.new(grid: Grid) -> Screen {
  Screen { ranges: List.filled(grid.cell_count(), unknown) }
}

// Allows for a clue in the row that starts at line `changed`, once the boundaries are reviewed.
pub fn Screen.widen(edit self, grid: Grid, boundaries: [Boundary], changed: Int) {
  error = rounding + @doubt + total_doubt(boundaries)
  @doubt = total_doubt(boundaries)
  for line in 0..grid.length() {
    drift = if line >= changed + 2 {
      boundaries[line].drift
    } else if line + 2 <= changed {
      boundaries[line + 2].drift
    } else {
      1.0
    }

    for place in 0..grid.width() {
      edit range = @ranges[grid.cell_at(line, place)]
      range = Range { low: range.low - drift - error, high: range.high + drift + error }
    }
  }
}

fn total_doubt(boundaries: [Boundary]) -> F64 { boundaries.sum(boundary => boundary.doubt) }

// Returns the cells whose shares may be the smallest, in reading order. `clues` has the true clue
// of each cell that may be chosen.
pub fn Screen.contenders(
  edit self,
  loops: Diagram,
  boundaries: [Boundary],
  clues: [Clue?],
) -> List<Int> {
  var wanted = List<Clue?>.filled(clues.size, none)
  for cell in @lowest(clues) { wanted[cell] = clues[cell] }
  @doubt = total_doubt(boundaries)
  error = rounding + @doubt
  for cell, estimate in estimates(loops, boundaries, wanted) {
    if estimate is some(share) {
      @ranges[cell] = Range { low: share - error, high: share + error }
    }
  }

  @lowest(clues)
}

// Returns the cells that have clues to give, apart from those that another is sure to beat.
fn Screen.lowest(self, clues: [Clue?]) -> List<Int> {
  var cells = List<Int>(), best = F64.infinity()
  for cell, clue in clues {
    if clue is not none {
      cells.push(cell)
      best = min(best, @ranges[cell].high)
    }
  }

  cells.retain(cell => @ranges[cell].low <= best)
  cells
}
