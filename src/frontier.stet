// All that the rest of a sweep needs to know about the edges behind it, in one word. Two partial
// drawings with the same frontier can be finished in exactly the same ways.
//
// The low bits are slots of two bits each, one for every edge that crosses from the dots that have
// been visited to those that haven't. As the sweep comes to the dot at place 2, they are:
//
//     o   o   o   o
//             3   4       Slot `place` comes from behind the dot, and slot `place + 1` comes
//     o   o 2 *   .       from above it. Crossing the dot puts its onward edge and its along
//     0   1               edge in those two slots.
//     .   .   .   .
//
// Each path that's been drawn has two loose ends in the slots. Paths can't cross, so their ends
// nest like brackets, and it's enough to know which are opening and which are closing.
//
// The high bits are debts, one for each place in the line. Once three sides of a cell with a clue
// are decided, its debt says whether the fourth has to be drawn.
import ./grid { max_width }
import ./puzzle { Clue, Puzzle }

pub type Frontier = u64

// Nothing has been drawn.
pub const start: Frontier = 0

const slot_count = max_width + 2
const first_debt_bit = 2 * slot_count
const slot_bits: u64 = (1 << first_debt_bit) - 1

const empty: u64 = 0
const opening: u64 = 1
const closing: u64 = 2

type Place = Int where 0 <= it <= max_width

// What the grid and the clues ask of one dot.
pub data Dot {
  place: Place,
  ends_line: Bool,
  is_in_last_line: Bool,
  third_side_of: Clue?,  // the clue of the cell whose third side is this dot's onward edge
  settles_debt: Bool,    // whether the along edge is the fourth side of a cell with a clue
  may_close: Bool,       // whether the cells that come later can do without any lines
} where place < max_width or (ends_line and not settles_debt), place > 0 or third_side_of is none

// Returns a puzzle's dots in the order of the sweep.
pub fn dots(puzzle: Puzzle) -> List<Dot> {
  (width, length) = (puzzle.grid.width(), puzzle.grid.length())
  var all = List<Dot>(), may_close = true
  for line in reverse 0..=length {
    for place in reverse 0..=width {
      if clue_at(puzzle, line, place) is some(sides) and sides > 0 { may_close = false }
      all.push(Dot {
        place,
        ends_line: place == width,
        is_in_last_line: line == length,
        third_side_of: clue_at(puzzle, line, place - 1),
        settles_debt: clue_at(puzzle, line - 1, place) is not none,
        may_close,
      })
    }
  }

  all.reversed()
}

fn clue_at(puzzle: Puzzle, line: Int, place: Int) -> Clue? {
  is_on_grid = 0 <= line < puzzle.grid.length() and 0 <= place < puzzle.grid.width()
  if is_on_grid { puzzle.clues[puzzle.grid.cell_at(line, place)] } else { none }
}

pub type Outcome =
  | dead    // No solution begins this way.
  | solved  // The loop is closed, and every later edge is left out.
  | open(Frontier)

// Decides a dot's onward edge. That decides its along edge too, since a dot has two lines or none.
pub inline fn Dot.cross(self, frontier: Frontier, onward: Bool) -> Outcome {
  // No line branches or stops at this dot, and none leaves the grid.
  claim if result is :open(next) {
    lines_into(self, frontier) + Int(onward) + Int(@drew_along(next)) is 0 | 2
      and not (onward and @is_in_last_line)
  }

  // The loop only closes when its two ends meet, and there's no other piece and no debt.
  claim if result is :solved {
    not onward and @may_close and frontier == u64(0b10_01) << (2 * @place)
  }

  ends = frontier & slot_bits
  behind = slot(ends, @place)
  above = slot(ends, @place + 1)
  lines = Int(behind != empty) + Int(above != empty) + Int(onward)
  along = lines == 1
  if lines == 3 or (onward and @is_in_last_line) or (along and @ends_line) { return :dead }
  debts = @debts_after(frontier, onward, along) else return :dead

  if behind == opening and above == closing {
    // A path's two ends have met. Any other path would be a stray piece, and a debt would go
    // unpaid.
    return if ends == new_path(@place) and debts == 0 and @may_close { :solved } else { :dead }
  }

  // In the next line, slot 0 comes in from outside the grid, so it's empty.
  next = connect(ends, @place, onward, along)
  prove has_end(debts | next, @place + 1) == has_end(next, @place + 1) by {
    prove debts & slot_bits == 0
  }

  prove (behind != empty) == has_end(frontier, @place)
    and (above != empty) == has_end(frontier, @place + 1) by bits
  :open(debts | if @ends_line { next << 2 } else { next })
}

// Returns the debts after this dot, or none if its edges break a clue.
inline fn Dot.debts_after(self, frontier: Frontier, onward: Bool, along: Bool) -> u64? {
  claim if result is some(kept) { kept & slot_bits == 0 }

  var debts = frontier & ~slot_bits
  if @settles_debt {
    if ((debts & debt(@place)) != 0) != along { return none }
    debts &= ~debt(@place)
  }

  if @third_side_of is some(clue) {
    drawn = Int(slot(frontier, @place - 1) != empty) + Int(slot(frontier, @place) != empty)
    missing = clue - drawn - Int(onward)
    if missing != 0 and missing != 1 { return none }
    if missing == 1 { debts |= debt(@place - 1) }
  }

  debts
}

// Returns the slots after a dot that has two lines or none, and doesn't close a loop.
inline fn connect(ends: u64, place: Place, onward: Bool, along: Bool) -> u64 {
  claim if ends <= slot_bits { result <= slot_bits }
  claim has_end(result, place + 1)
    == (along and (onward or has_end(ends, place) or has_end(ends, place + 1)))

  behind = slot(ends, place)
  above = slot(ends, place + 1)
  others = ends & ~(u64(0b1111) << (2 * place))
  if onward and along {
    others | new_path(place)
  } else if onward or along {
    others | ((behind | above) << (2 * (place + Int(along))))
  } else if behind == opening and above == opening {
    turn_around(others, closing_partner(others, place + 1))
  } else if behind == closing and above == closing {
    turn_around(others, opening_partner(others, place))
  } else {
    others
  }
}

// A path whose two ends are side by side.
inline fn new_path(place: Place) -> u64 { (opening | (closing << 2)) << (2 * place) }

// Given the frontier that crossing this dot led to, returns whether its along edge was drawn.
pub inline fn Dot.drew_along(self, next: Frontier) -> Bool {
  not @ends_line and slot(next, @place + 1) != empty
}

spec fn has_end(frontier: Frontier, index: Int) -> Bool { (frontier >> (2 * index)) & 0b11 != 0 }

spec fn lines_into(dot: Dot, frontier: Frontier) -> Int {
  Int(has_end(frontier, dot.place)) + Int(has_end(frontier, dot.place + 1))
}

inline fn slot(frontier: Frontier, index: Int) -> u64 {
  require 0 <= index < slot_count

  (frontier >> (2 * index)) & 0b11
}

inline fn debt(place: Int) -> u64 {
  require 0 <= place < max_width

  u64(1) << (first_debt_bit + place)
}

// Changes an opening end to a closing one, or the reverse.
inline fn turn_around(frontier: Frontier, index: Int) -> Frontier {
  frontier ^ ((opening ^ closing) << (2 * index))
}

// Returns the slot of the other end of the path that opens in this one. An end is a single bit,
// which is even if it's opening, so the search jumps from one end to the next.
inline fn closing_partner(frontier: Frontier, index: Int) -> Int {
  require 0 <= index < slot_count
  claim index < result < slot_count

  var ends = frontier & slot_bits & (~u64(0) <<% (2 * index + 2)), depth = 1
  while ends != 0 {
    invariant ends <= slot_bits and ends & ((u64(1) << (2 * index + 2)) - 1) == 0

    bit = ends.trailing_zeros()
    depth += 1 - 2 * (bit & 1)
    if depth == 0 { return bit / 2 }
    ends &= ends - 1
  }

  panic("a path has no closing end")
}

// Returns the slot of the other end of the path that closes in this one.
inline fn opening_partner(frontier: Frontier, index: Int) -> Int {
  require 0 <= index < slot_count
  claim 0 <= result < index

  var ends = frontier & ((u64(1) << (2 * index)) - 1), depth = 1
  while ends != 0 {
    invariant ends < u64(1) << (2 * index)

    bit = ends.bit_width() - 1
    depth += 2 * (bit & 1) - 1
    if depth == 0 { return bit / 2 }
    ends ^= u64(1) << bit
  }

  panic("a path has no opening end")
}
