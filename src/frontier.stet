// All that the rest of a sweep needs to know about the edges behind it, in one word. Two partial
// drawings with the same frontier can be finished in exactly the same ways.
//
// The low bits are slots of two bits each, one for the next dot to be visited at each place in the
// line. As the sweep comes to the dot at place 2, they are:
//
//     o   o   o   o
//
//     o   o   2   3       A slot says what comes into its dot from the dots that have been visited:
//                         nothing, one end of a path, or two lines.
//     0   1   .   .
//
// Each path that's been drawn has two loose ends in the slots. Paths can't cross, so their ends
// nest like brackets, and it's enough to know which are opening and which are closing.
//
// The next bits are debts, one for each place in the line. Once three sides of a cell with a clue
// are decided, its debt says whether the fourth has to be drawn. For one dot before that, it says
// whether the second side was.
import ./enclosure { is_enclosed, locating_a_dot, the_border_is_outside }
import ./grid { max_width }
import ./puzzle { Clue, Puzzle }
import ./rules {
  clue_of, degree, dot_count, goes_along, goes_onward, is_one_piece, is_smooth_at, is_solution,
  line_size, meets_clue, piece, sides_drawn,
}

part proofs/nearby
part proofs/steps
part proofs/searches
part proofs/pairing
part proofs/lines
part proofs/pieces
part proofs/loops
part proofs/sides

pub type Frontier = u64

pub const frontier_bytes = 8

// Nothing has been drawn.
pub const start: Frontier = 0

// The loop is closed, so nothing more may be drawn.
pub const closed: Frontier = 1 << 63

// The cell behind the next dot's onward edge is inside the loop. The slots say so too, but slowly.
const inside: Frontier = 1 << 62

const slot_count = max_width + 1
const first_debt_bit = 2 * slot_count
const slot_bits: u64 = (1 << first_debt_bit) - 1

const empty: u64 = 0
const opening: u64 = 1
const closing: u64 = 2
const full: u64 = 3

type Place = Int where 0 <= it <= max_width

// What the grid and the clues ask of one dot.
pub data Dot {
  line: Size,
  place: Place,
  ends_line: Bool,
  is_in_last_line: Bool,
  third_side_of: Clue?,  // the clue of the cell whose third side is this dot's onward edge
  starts_clue: Bool,     // whether the along edge is the second side of a cell with a clue
  settles_debt: Bool,    // whether the along edge is the fourth side of a cell with a clue
  follows_debt: Bool,    // whether the dot before has a `third_side_of`
  precedes_debt: Bool,   // whether the next dot settles a debt
}
  where place < max_width or (ends_line and not starts_clue and not settles_debt),
    place > 0 or third_side_of is none,
    place > 1 or not follows_debt,
    place < max_width - 1 or not precedes_debt

pub fn Dot.of(puzzle: Puzzle, line: Int, place: Place) -> Dot {
  Dot {
    line,
    place,
    ends_line: place == puzzle.grid.width(),
    is_in_last_line: line == puzzle.grid.length(),
    third_side_of: puzzle.clue_at(line, place - 1),
    starts_clue: puzzle.clue_at(line, place) is not none,
    settles_debt: puzzle.clue_at(line - 1, place) is not none,
    follows_debt: puzzle.clue_at(line, place - 2) is not none,
    precedes_debt: puzzle.clue_at(line - 1, place + 1) is not none,
  }
}

// Dots are numbered in the order of the sweep.
pub fn Dot.numbered(puzzle: Puzzle, number: Int) -> Dot {
  (line, place) = puzzle.grid.locate_dot(number)
  Dot.of(puzzle, line, place)
}

// Decides a dot's onward edge. That decides its along edge too, since a dot has two lines or none.
// Returns none if no solution goes on this way.
pub inline fn Dot.cross(self, frontier: Frontier, onward: Bool) -> Frontier? {
  claim result == crossed(self, frontier, onward)

  step = try @step(frontier, onward)
  step.apply(frontier, @place)
}

pub spec fn crossed(dot: Dot, frontier: Frontier, onward: Bool) -> Frontier? {
  opaque
  step = dot.step(frontier, onward) else return none
  joined(frontier ^ step.flips, step.join, dot.place)
}

// The frontier that a drawing's own edges bring to the dot `at`, or none if one of them is refused.
pub spec fn frontier_at(puzzle: Puzzle, drawing: [Bool], at: Int) -> Frontier? {
  decreases at

  if not (0 < at <= dot_count(puzzle)) { return start }
  before = frontier_at(puzzle, drawing, at - 1) else return none
  dot = dot_at(puzzle, at - 1)
  if not has_implied_edge(dot, before, drawing, at - 1) { return none }
  crossed(dot, before, goes_onward(drawing, at - 1))
}

// A drawing's steps are all allowed, and end with a closed frontier, just if it's one closed loop
// with no branches or stray pieces that meets every clue.
pub proof fn the_steps_accept_just_the_solutions(puzzle: Puzzle, drawing: [Bool]) {
  require drawing.size == 2 * dot_count(puzzle)
  claim (frontier_at(puzzle, drawing, dot_count(puzzle)) == closed) == is_solution(puzzle, drawing)

  if is_solution(puzzle, drawing) { a_solution_leaves_no_bits(puzzle, drawing) }
  if is_accepted(puzzle, drawing) { only_a_solution_ends_closed(puzzle, drawing) }
}

// Follows a drawing, which has a Bool for each edge, across every dot.
pub fn accepts(puzzle: Puzzle, drawing: [Bool]) -> Bool {
  require drawing.size == puzzle.grid.edge_count()
  claim result == is_solution(puzzle, drawing)

  dots = puzzle.grid.dots_per_line()
  var frontier: Frontier? = start
  prove drawing.size == 2 * dot_count(puzzle)
  for at in 0..drawing.size / 2 {
    invariant frontier == frontier_at(puzzle, drawing, at)

    before = frontier else continue
    (dot, onward, along) =
      (Dot.of(puzzle, at / dots, at % dots), drawing[2 * at], drawing[2 * at + 1])
    frontier = if along == (dot.has_end(before) != onward) {
      dot.cross(before, onward)
    } else {
      none
    }
  }

  proof the_steps_accept_just_the_solutions(puzzle, drawing)
  frontier == closed
}

// Whether a path ends at this dot. If so, the along edge is drawn just if the onward edge isn't.
// Otherwise it's drawn just if the onward edge is.
pub inline fn Dot.has_end(self, frontier: Frontier) -> Bool {
  ((frontier ^ (frontier >> 1)) >> (2 * @place)) & 1 != 0
}

pub const nearby_count = 1 << 12

// Returns the three slots and four debts around this dot, and the two flags. A step depends on
// nothing else.
pub inline fn Dot.nearby(self, frontier: Frontier) -> Int {
  slots = ((frontier <<% 2) >> (2 * @place)) & 0b11_11_11
  debts = (frontier >> (first_debt_bit + @place - 2)) & 0b1111
  Int(slots | (debts << 6) | ((frontier >> 62) << 10))
}

// Returns the number of slots in which just one of two frontiers has an end.
pub inline fn distance(a: Frontier, b: Frontier) -> Int {
  changed = a ^ b
  ((changed ^ (changed >> 1)) & slot_bits & 0x5555_5555_5555_5555).count_ones()
}

pub inline fn is_inside(frontier: Frontier) -> Bool { frontier & inside != 0 }

pub spec fn is_closed(frontier: Frontier) -> Bool { frontier & closed != 0 }

// Whether any line comes into a slot, which may be off the grid.
pub inline fn is_occupied(frontier: Frontier, index: Int) -> Bool {
  0 <= index < slot_count and slot(frontier, index) != empty
}

pub inline fn owes(frontier: Frontier, place: Int) -> Bool { frontier & debt(place) != 0 }

// What crossing a dot does to a frontier: the nearby bits that it flips, and what's left to do if
// its along edge joins two ends.
pub data Step { flips: u64, join: Join }

pub fn Step.idle() -> Step { Step { flips: 0, join: :simple } }

pub const kind_count = 4

// Steps of different kinds never lead to the same frontier. The first two kinds skip the onward
// edge.
pub inline fn Dot.kind_of(self, onward: Bool, after: Frontier) -> Int {
  2 * Int(onward) + Int(@place > 0 and owes(after, @place - 1))
}

pub type Join = simple | openings | closings | same_path

pub inline fn Dot.step(self, frontier: Frontier, onward: Bool) -> Step? {
  // No line branches or stops at this dot, and none leaves the grid or follows a closed loop.
  claim if result is not none {
    lines_into(frontier, @place) + Int(onward) + Int(@has_end(frontier) != onward) is 0 | 2
      and not (onward and (@is_in_last_line or frontier & closed != 0))
      and not (@has_end(frontier) != onward and @ends_line)
  }

  // The next frontier has just those lines: the onward one in this slot, and the along one in the
  // next, which can't have had two already.
  claim if result is some(step) { lines_into(frontier ^ step.flips, @place) == Int(onward) } by bits
  claim if result is some(step) and not @ends_line and lines_into(frontier, @place + 1) < 2 {
    lines_into(frontier ^ step.flips, @place + 1)
      == lines_into(frontier, @place + 1) + Int(@has_end(frontier) != onward)
  } by bits

  // It only offers to close the loop by joining an opening end to the closing one beside it.
  claim if result is some(step) {
    step.flips & closed == 0
      and (step.join != :same_path
        or (not onward and (frontier >> (2 * @place)) & 0b1111 == 0b10_01))
  } by bits

  here = slot(frontier, @place)
  along = @has_end(frontier) != onward
  if onward and (here == full or @is_in_last_line or frontier & closed != 0) { return none }
  if along and @ends_line { return none }
  debts = try @debt_flips(frontier, onward, along)
  kept = if not onward { empty } else if along { opening } else { here }
  flips = debts | ((here ^ kept) << (2 * @place)) | if onward { inside } else { 0 }
  if not along { return Step { flips, join: :simple } }

  carried = if onward { closing } else { here }
  ahead = slot(frontier, @place + 1)
  arrived = if ahead == empty { carried } else { full }
  Step { flips: flips | ((ahead ^ arrived) << (2 * @place + 2)), join: join_of(carried, ahead) }
}

inline fn join_of(carried: u64, ahead: u64) -> Join {
  if carried == opening and ahead == opening {
    :openings
  } else if carried == closing and ahead == closing {
    :closings
  } else if carried == opening and ahead == closing {
    :same_path
  } else {
    :simple
  }
}

// Returns the debts that this dot changes, or none if its edges break a clue.
inline fn Dot.debt_flips(self, frontier: Frontier, onward: Bool, along: Bool) -> u64? {
  claim if result is some(changed) { changed & (slot_bits | inside | closed) == 0 }

  var flips: u64 = 0
  if @settles_debt and owes(frontier, @place) != along { return none }
  if along and @settles_debt != @starts_clue { flips |= debt(@place) }
  if @third_side_of is some(clue) {
    second = owes(frontier, @place - 1)
    missing = clue - Int(is_occupied(frontier, @place - 1)) - Int(second) - Int(onward)
    if missing != 0 and missing != 1 { return none }
    if missing != Int(second) { flips |= debt(@place - 1) }
  }

  flips
}

// Returns the frontier after the dot at a place, or none if it would have a stray piece.
pub inline fn Step.apply(self, frontier: Frontier, place: Place) -> Frontier? {
  // The loop only closes when its two ends have met, and there's no other piece.
  claim if result is some(after) and after & closed != (frontier ^ @flips) & closed {
    @join == :same_path and after & slot_bits == u64(0b11) << (2 * place + 2)
  }

  claim result == joined(frontier ^ @flips, @join, place)

  next = frontier ^ @flips
  match @join {
    :simple => next
    :openings => turn_around(next, closing_partner(next, place + 1))
    :closings => turn_around(next, opening_partner(next, place + 1))
    :same_path => if next & slot_bits == full << (2 * place + 2) { next | closed } else { none }
  }
}

// Unlike `apply`, this has a value even if the ends aren't paired.
pub spec fn joined(next: Frontier, join: Join, place: Place) -> Frontier? {
  match join {
    :simple => next
    :openings => turn_around(next, search_up(next, 2 * place + 4, 1))
    :closings => turn_around(next, search_down(next, 2 * place + 2, 1))
    :same_path => if next & slot_bits == full << (2 * place + 2) { next | closed } else { none }
  }
}

spec fn lines_into(frontier: Frontier, index: Int) -> Int {
  Int((frontier >> (2 * index)) & 1) + Int((frontier >> (2 * index + 1)) & 1)
}

inline fn slot(frontier: Frontier, index: Int) -> u64 {
  require 0 <= index < slot_count

  (frontier >> (2 * index)) & 0b11
}

inline fn debt(place: Int) -> u64 {
  require 0 <= place < max_width

  u64(1) << (first_debt_bit + place)
}

// Returns every frontier that a line with no clues around it could start with, sorted by the slots
// that they occupy.
pub fn all_between_lines(width: Place) -> List<Frontier> {
  var all: List<Frontier> = [closed]
  for occupied in 0..2 << width {
    if occupied.count_ones() % 2 == 0 { pair_up(u64(occupied), 0, start, edit all) }
  }

  all
}

// Adds each way to fill the occupied slots with ends, after `depth` paths have been left open.
fn pair_up(occupied: u64, depth: Int, ends: Frontier, edit all: List<Frontier>) {
  if occupied == 0 { return all.push(ends) }
  (shift, rest) = (2 * occupied.trailing_zeros(), occupied & (occupied - 1))
  if depth > 0 {
    pair_up(rest, depth - 1, ends | (closing << shift), edit all)
  }

  if depth < rest.count_ones() {
    pair_up(rest, depth + 1, ends | (opening << shift), edit all)
  }
}

// Returns how many that is. Apart from the closed loop, it's a Motzkin number.
pub fn count_between_lines(width: Place) -> Int {
  var before = 1, count = 1
  for n in 2..=width + 1 {
    (before, count) = (count, ((2 * n + 1) * count + (3 * n - 3) * before) / (n + 2))
  }

  count + 1
}

// Changes an opening end to a closing one, or the reverse.
inline fn turn_around(frontier: Frontier, index: Int) -> Frontier {
  frontier ^ ((opening ^ closing) << (2 * index))
}

// Returns the slot of the other end of the path that opened in this one. An end is a single bit,
// which is even if it's opening, so the search jumps from one end to the next.
inline fn closing_partner(frontier: Frontier, index: Int) -> Int {
  require 0 <= index < slot_count
  claim index < result < slot_count
  claim result == search_up(frontier, 2 * index + 2, 1)

  var ends = frontier & slot_bits & (~u64(0) <<% (2 * index + 2)), depth = 1
  spec var from = 2 * index + 2
  while ends != 0 {
    invariant 2 * index + 2 <= from <= first_debt_bit and ends == bits_from(frontier, from)
    invariant search_up(frontier, from, depth) == search_up(frontier, 2 * index + 2, 1)

    bit = ends.trailing_zeros()
    proof jumping_up(frontier, from, depth)
    spec from = bit + 1
    depth += 1 - 2 * (bit & 1)
    if depth == 0 { return bit / 2 }
    ends &= ends - 1
  }

  panic("a path has no closing end")
}

// Returns the slot of the other end of the path that closed in this one.
inline fn opening_partner(frontier: Frontier, index: Int) -> Int {
  require 0 <= index < slot_count
  claim 0 <= result < index
  claim result == search_down(frontier, 2 * index, 1)

  var ends = frontier & ((u64(1) << (2 * index)) - 1), depth = 1
  spec var below = 2 * index
  while ends != 0 {
    invariant 0 <= below <= 2 * index and ends == bits_below(frontier, below)
    invariant search_down(frontier, below, depth) == search_down(frontier, 2 * index, 1)

    bit = ends.bit_width() - 1
    proof jumping_down(frontier, below, depth)
    spec below = bit
    depth += 2 * (bit & 1) - 1
    if depth == 0 { return bit / 2 }
    ends ^= u64(1) << bit
  }

  panic("a path has no opening end")
}
