// Sets of the ways to divide a window of 3 by 3 cells into those inside a loop and those outside.
import ./enclosure { is_enclosed, lines_divide_the_cells }
import ./puzzle { Clue, Puzzle }
import ./rules { Lines, is_solution, line_size }

part proofs/ways

// A set of the 512 ways to divide a window. A way has a bit for each cell, which is set if it's
// inside. That bit is chosen by the cell's line and place modulo 3, and not by where it is in the
// window, so windows that overlap use the same bits for the cells that they share.
pub type Ways = [u64; 8]

pub const ways_bytes = 64

pub const no_ways: Ways = [0; 8]
pub const all_ways: Ways = [u64.max_value(); 8]

pub type Way = Int where 0 <= it < 512
pub type Bit = Int where 0 <= it < 9

pub fn has_way(ways: Ways, way: Way) -> Bool { (ways[way / 64] >> (way % 64)) & 1 != 0 }

fn is_inside(way: Way, bit: Bit) -> Bool { (way >> bit) & 1 != 0 }

pub spec fn puts_inside(way: Way, line: Int, place: Int) -> Bool {
  opaque
  is_inside(way, 3 * line.floor_mod(3) + place.floor_mod(3))
}

// For a line and a place from -3 on.
pub inline fn bit_of(line: Int, place: Int) -> Int { 3 * modulo_3(line) + modulo_3(place) }

inline fn modulo_3(n: Int) -> Int { Int(u64(n + 3) % 3) }

fn ways_where(test: fn(Int) -> Bool) -> Ways {
  var ways = no_ways
  for way in 0..512 {
    if test(way) { ways[way / 64] |= u64(1) << (way % 64) }
  }

  ways
}

// `by_side[2 * bit + 1]` has the ways in which a cell is inside, and `by_side[2 * bit]` the others.
pub const by_side: List<Ways> =
  List.filled_by(18, i => ways_where(way => (way >> (i / 2)) & 1 == i % 2))

// `by_sides_drawn[5 * bit + n]` has the ways in which the middle cell has n sides drawn.
const by_sides_drawn: List<Ways> = List.filled_by(45, i => {
  ways_where(way => sides_drawn(way, i / 15, i / 5 % 3) == i % 5)
})

// Returns none if four lines would meet at one of the cell's corners.
fn sides_drawn(way: Int, line: Int, place: Int) -> Int? {
  middle = (way >> bit_of(line, place)) & 1
  var sides = 0
  for step in [-1, 1] {
    ahead = ((way >> bit_of(line + step, place)) & 1) ^ middle
    sides += ahead + (((way >> bit_of(line, place + step)) & 1) ^ middle)
    for turn in [-1, 1] {
      beside = ((way >> bit_of(line, place + turn)) & 1) ^ middle
      corner = ((way >> bit_of(line + step, place + turn)) & 1) ^ middle
      if ahead == 1 and beside == 1 and corner == 0 { return none }
    }
  }

  sides
}

// Returns the ways in which a cell has a number of sides drawn that passes a test.
pub inline fn with_sides(line: Size, place: Size, test: fn(Int) -> Bool) -> Ways {
  claim every way in 0..512 {
    every sides in 0..=4 {
      if has_sides(way, line, place, sides) and test(sides) { has_way(result, way) }
    }
  }

  var ways = no_ways
  for sides in 0..5 {
    if test(sides) {
      ways = union(ways, by_sides_drawn[5 * bit_of(line, place) + sides])
    }
  }

  ways
}

pub spec fn has_sides(way: Way, line: Size, place: Size, sides: Clue) -> Bool {
  opaque
  has_way(by_sides_drawn[5 * bit_of(line, place) + sides], way)
}

inline fn union(a: Ways, b: Ways) -> Ways {
  claim every way in 0..512 { has_way(result, way) == (has_way(a, way) or has_way(b, way)) }

  var both = no_ways
  for k in 0..8 { both[k] = a[k] | b[k] }
  both
}

// Each window has the way that this drawing divides it.
pub spec fn fits(windows: [Ways], width: Int, drawing: [Bool]) -> Bool {
  opaque
  width > 0 and every cell, ways in windows {
    has_way(ways, way_at(drawing, width + 1, cell / width, cell % width))
  }
}

pub spec fn are_on_grid(cells: [(Int, Int)], width: Int) -> Bool {
  every cell in cells { 0 <= cell.0 and 0 <= cell.1 < width }
}

// Removes each way that a neighboring window has no match for, until there are none. `pending` has
// the line and place of each window that has changed.
pub simd fn make_agree(edit windows: [Ways], width: Int, take pending: Deque<(Int, Int)>) {
  spec is_on_grid = are_on_grid((old pending).items(), width)
  claim every lines: Lines {
    if is_on_grid and fits(old windows, width, lines.drawing) {
      fits(windows, width, lines.drawing)
    }
  }

  length = windows.size / width
  var is_pending = List.filled(windows.size, false)
  for (line, place) in pending { is_pending[line * width + place] = true }
  while pending.pop_front() is some((line, place)) {
    invariant if is_on_grid { are_on_grid(pending.items(), width) }
    invariant if is_on_grid { keeps_drawings(old windows, windows, width) }

    is_pending[line * width + place] = false
    ways = windows[line * width + place]
    proof if is_on_grid {
      a_window_has_its_drawings(old windows, windows, width, line, place)
    }

    for step in [-1, 1] {
      if 0 <= line + step < length {
        at = (line + step) * width + place
        allowed = without_line(ways, modulo_3(line - step))
        spec before = windows
        if narrow(edit windows[at], allowed) and not replace(edit is_pending[at], true) {
          pending.push_back((line + step, place))
        }

        proof if is_on_grid {
          agreeing(old windows, before, windows, width, ways, (line, place), (step, 0))
        }
      }

      if 0 <= place + step < width {
        at = line * width + place + step
        allowed = without_place(ways, modulo_3(place - step))
        spec before = windows
        if narrow(edit windows[at], allowed) and not replace(edit is_pending[at], true) {
          pending.push_back((line, place + step))
        }

        proof if is_on_grid {
          agreeing(old windows, before, windows, width, ways, (line, place), (0, step))
        }
      }
    }
  }
}

// Returns whether any ways were removed.
pub inline fn narrow(edit ways: Ways, allowed: Ways) -> Bool {
  claim every way in 0..512 {
    has_way(ways, way) == (has_way(old ways, way) and has_way(allowed, way))
  }

  var removed: u64 = 0
  for k in 0..8 { removed |= ways[k] & ~allowed[k] }
  for k in 0..8 { ways[k] &= allowed[k] }
  removed != 0
}

// Returns the ways that match one of these, apart from the three cells in one line.
inline fn without_line(ways: Ways, line: Int) -> Ways {
  match line {
    0 => without_cell(without_cell(without_cell(ways, 0), 1), 2)
    1 => without_cell(without_cell(without_cell(ways, 3), 4), 5)
    else => without_cell(without_cell(without_cell(ways, 6), 7), 8)
  }
}

inline fn without_place(ways: Ways, place: Int) -> Ways {
  match place {
    0 => without_cell(without_cell(without_cell(ways, 0), 3), 6)
    1 => without_cell(without_cell(without_cell(ways, 1), 4), 7)
    else => without_cell(without_cell(without_cell(ways, 2), 5), 8)
  }
}

// A way's low six bits choose a bit of a word, and the other three choose the word.
inline fn without_cell(ways: Ways, bit: Bit) -> Ways {
  claim every k in 0..8 {
    result[k]
      == if bit >= 6 {
        ways[k] | ways[k ^ (1 << (bit - 6))]
      } else {
        spread(ways[k], by_side[2 * bit][0], bit)
      }
  }

  var either = no_ways
  if bit >= 6 {
    for k in 0..8 { either[k] = ways[k] | ways[k ^ (1 << (bit - 6))] }
  } else {
    for k in 0..8 {
      outside = (ways[k] | (ways[k] >> (1 << bit))) & by_side[2 * bit][0]
      either[k] = outside | (outside <<% (1 << bit))
    }
  }

  either
}

pub inline fn where_side(ways: Ways, line: Int, place: Int, inside: Bool) -> Ways {
  claim every way in 0..512 {
    has_way(result, way) == (has_way(ways, way) and puts_inside(way, line, place) == inside)
  } by {
    reading_by_side(bit_of(line, place), inside, way)
  }

  var kept = no_ways
  for k in 0..8 {
    kept[k] = ways[k] & by_side[2 * bit_of(line, place) + Int(inside)][k]
  }

  kept
}

pub inline fn overlap(a: Ways, b: Ways) -> Bool {
  claim every way in 0..512 {
    if has_way(a, way) and has_way(b, way) { result }
  }

  var common: u64 = 0
  for k in 0..8 { common |= a[k] & b[k] }
  common != 0
}
