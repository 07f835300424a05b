// Making windows agree never removes the way that a drawing really divides one.
part of way_sets

type Third = Int where 0 <= it < 3

pub proof fn reading_by_side(bit: Bit, inside: Bool, way: Way) {
  claim has_way(by_side[2 * bit + Int(inside)], way) == (is_inside(way, bit) == inside)
}

// Of a line or a place and the two beside it, the one that has this remainder modulo 3.
spec fn nearest(middle: Int, remainder: Int) -> Int {
  middle - 1 + (remainder - middle + 1).floor_mod(3)
}

spec fn cell_bit(drawing: [Bool], dots: Int, line: Int, place: Int, bit: Int) -> Bool {
  opaque
  is_enclosed(drawing, dots, nearest(line, bit / 3), nearest(place, bit % 3))
}

// The way that a drawing divides the window around a cell.
pub spec fn way_at(drawing: [Bool], dots: Int, line: Int, place: Int) -> Int {
  opaque

  claim 0 <= result < 512

  Int(cell_bit(drawing, dots, line, place, 0))
    + 2 * Int(cell_bit(drawing, dots, line, place, 1))
    + 4 * Int(cell_bit(drawing, dots, line, place, 2))
    + 8 * Int(cell_bit(drawing, dots, line, place, 3))
    + 16 * Int(cell_bit(drawing, dots, line, place, 4))
    + 32 * Int(cell_bit(drawing, dots, line, place, 5))
    + 64 * Int(cell_bit(drawing, dots, line, place, 6))
    + 128 * Int(cell_bit(drawing, dots, line, place, 7))
    + 256 * Int(cell_bit(drawing, dots, line, place, 8))
}

proof fn reading_a_bit(drawing: [Bool], dots: Int, line: Int, place: Int, bit: Bit) {
  claim is_inside(way_at(drawing, dots, line, place), bit)
    == cell_bit(drawing, dots, line, place, bit)
}

pub proof fn reading_a_cell(
  drawing: [Bool],
  dots: Int,
  line: Size,
  place: Size,
  down: Int,
  across: Int,
) {
  require -1 <= down <= 1, -1 <= across <= 1
  claim puts_inside(way_at(drawing, dots, line, place), line + down, place + across)
    == is_enclosed(drawing, dots, line + down, place + across)

  bit = bit_of(line + down, place + across)
  reading_a_bit(drawing, dots, line, place, bit)
}

// A solution's way is listed under the number of sides that it draws around the cell.
pub proof fn counting_a_ways_sides(puzzle: Puzzle, drawing: [Bool], line: Size, place: Size) {
  require is_solution(puzzle, drawing), line < puzzle.grid.length(), place < puzzle.grid.width()

  spec dots = line_size(puzzle)
  spec (way, sides) =
    (way_at(drawing, dots, line, place), rules.sides_drawn(drawing, dots, line * dots + place))
  claim has_sides(way, line, place, sides)

  (row, column) = (modulo_3(line), modulo_3(place))
  prove every down in -1..=1 {
    every across in -1..=1 {
      is_beside(way, row, column, down, across)
        == is_enclosed(drawing, dots, line + down, place + across)
    }
  } by {
    reading_a_cell(drawing, dots, line, place, down, across)
  }

  lines_divide_the_cells(puzzle, drawing, line, place)
  lines_divide_the_cells(puzzle, drawing, line, place + 1)
  lines_divide_the_cells(puzzle, drawing, line + 1, place)
  lines_divide_the_cells(puzzle, drawing, line + 1, place + 1)
  prove sides_of(way, row, column) == sides
  every_way_is_listed(way)
}

// This checks the table's own entries.
proof fn every_way_is_listed(way: Way) {
  claim every i in 0..45 {
    sides_of(way, i / 15, i / 5 % 3) != i % 5 or has_way(by_sides_drawn[i], way)
  } by bits
}

spec fn is_beside(way: Way, line: Third, place: Third, down: Int, across: Int) -> Bool {
  opaque

  require -1 <= down <= 1, -1 <= across <= 1

  is_inside(way, bit_of(line + down, place + across))
}

spec fn differs(way: Way, line: Third, place: Third, down: Int, across: Int) -> Bool {
  require -1 <= down <= 1, -1 <= across <= 1

  is_beside(way, line, place, down, across) != is_beside(way, line, place, 0, 0)
}

spec fn has_crossing(way: Way, line: Third, place: Third, down: Int, across: Int) -> Bool {
  require -1 <= down <= 1, -1 <= across <= 1

  differs(way, line, place, down, 0)
    and differs(way, line, place, 0, across)
    and not differs(way, line, place, down, across)
}

// Is -1 if four lines would meet at a corner.
spec fn sides_of(way: Way, line: Third, place: Third) -> Int {
  opaque
  is_crossed = has_crossing(way, line, place, -1, -1)
    or has_crossing(way, line, place, -1, 1)
    or has_crossing(way, line, place, 1, -1)
    or has_crossing(way, line, place, 1, 1)
  if is_crossed { return -1 }
  Int(differs(way, line, place, -1, 0))
    + Int(differs(way, line, place, 1, 0))
    + Int(differs(way, line, place, 0, -1))
    + Int(differs(way, line, place, 0, 1))
}

proof fn ignoring_three_cells(ways: Ways, a: Bit, b: Bit, c: Bit, known: Way, other: Way) {
  require has_way(ways, known), a < b < c
  require every bit in 0..9 {
    bit == a or bit == b or bit == c or is_inside(known, bit) == is_inside(other, bit)
  }

  claim has_way(without_cell(without_cell(without_cell(ways, a), b), c), other)

  (first, second) =
    (with_bit_of(known, other, a), with_bit_of(with_bit_of(known, other, a), other, b))
  prove with_bit_of(second, other, c) == other by bits
  ignoring_a_cell(without_cell(ways, a), b, first, other)
}

spec fn with_bit_of(way: Way, other: Way, bit: Bit) -> Int {
  claim 0 <= result < 512 by bits

  if is_inside(way, bit) == is_inside(other, bit) { way } else { Int(u64(way) ^ (u64(1) << bit)) }
}

proof fn ignoring_a_cell(ways: Ways, bit: Bit, known: Way, other: Way) {
  require has_way(ways, known)
  claim has_way(without_cell(ways, bit), with_bit_of(known, other, bit))

  wanted = with_bit_of(known, other, bit)
  if bit >= 6 {
    prove wanted % 64 == known % 64
      and (wanted / 64 == known / 64 or (wanted / 64) ^ (1 << (bit - 6)) == known / 64) by bits
  } else {
    outside = with_bit_of(known % 64, 0, bit)
    prove wanted / 64 == known / 64 and outside < 64 and not is_inside(outside, bit) by bits
    spreading_in_a_word(ways[known / 64], by_side[2 * bit][0], bit, known, other)
  }
}

spec fn spread(word: u64, mask: u64, bit: Bit) -> u64 {
  opaque

  require bit < 6

  outside = (word | (word >> (1 << bit))) & mask
  outside | (outside <<% (1 << bit))
}

proof fn spreading_in_a_word(word: u64, mask: u64, bit: Bit, known: Way, other: Way) {
  require bit < 6, (word >> (known % 64)) & 1 != 0
  require (mask >> (with_bit_of(known % 64, 0, bit) % 64)) & 1 != 0
  claim (spread(word, mask, bit) >> (with_bit_of(known, other, bit) % 64)) & 1 != 0 by bits
}

proof fn matching_the_next_line(
  ways: Ways,
  drawing: [Bool],
  dots: Int,
  line: Size,
  place: Int,
  step: Int,
) {
  require step == -1 or step == 1, has_way(ways, way_at(drawing, dots, line, place))
  claim has_way(
    without_line(ways, modulo_3(line - step)),
    way_at(drawing, dots, line + step, place),
  )

  (known, other) = (way_at(drawing, dots, line, place), way_at(drawing, dots, line + step, place))
  left = modulo_3(line - step)
  prove every bit in 0..9 {
    bit / 3 == left or is_inside(known, bit) == is_inside(other, bit)
  } by {
    reading_a_bit(drawing, dots, line, place, bit)
    reading_a_bit(drawing, dots, line + step, place, bit)
  }

  ignoring_three_cells(ways, 3 * left, 3 * left + 1, 3 * left + 2, known, other)
}

proof fn matching_the_next_place(
  ways: Ways,
  drawing: [Bool],
  dots: Int,
  line: Int,
  place: Size,
  step: Int,
) {
  require step == -1 or step == 1, has_way(ways, way_at(drawing, dots, line, place))
  claim has_way(
    without_place(ways, modulo_3(place - step)),
    way_at(drawing, dots, line, place + step),
  )

  (known, other) = (way_at(drawing, dots, line, place), way_at(drawing, dots, line, place + step))
  left = modulo_3(place - step)
  prove every bit in 0..9 {
    bit % 3 == left or is_inside(known, bit) == is_inside(other, bit)
  } by {
    reading_a_bit(drawing, dots, line, place, bit)
    reading_a_bit(drawing, dots, line, place + step, bit)
  }

  ignoring_three_cells(ways, left, left + 3, left + 6, known, other)
}

pub proof fn reading_a_window(windows: [Ways], width: Int, drawing: [Bool], line: Int, place: Int) {
  spec cell = line * width + place

  require fits(windows, width, drawing), 0 <= line, 0 <= place < width, cell < windows.size

  claim has_way(windows[cell], way_at(drawing, width + 1, line, place))
}

spec fn keeps_drawings(first: [Ways], now: [Ways], width: Int) -> Bool {
  opaque
  every lines: Lines {
    if fits(first, width, lines.drawing) { fits(now, width, lines.drawing) }
  }
}

spec fn has_drawings(first: [Ways], width: Int, ways: Ways, line: Int, place: Int) -> Bool {
  opaque
  every lines: Lines {
    if fits(first, width, lines.drawing) {
      has_way(ways, way_at(lines.drawing, width + 1, line, place))
    }
  }
}

proof fn a_window_has_its_drawings(first: [Ways], now: [Ways], width: Int, line: Int, place: Int) {
  spec cell = line * width + place

  require keeps_drawings(first, now, width), 0 <= line, 0 <= place < width, cell < now.size

  claim has_drawings(first, width, now[cell], line, place)
}

// The window that's one step from a cell has been narrowed to agree with that cell's ways.
proof fn agreeing(
  first: [Ways],
  before: [Ways],
  after: [Ways],
  width: Int,
  ways: Ways,
  from: (Size, Size),
  step: (Int, Int),
) {
  spec (line, place) = (from.0 + step.0, from.1 + step.1)
  spec cell = line * width + place

  require step is (-1, 0) | (1, 0) | (0, -1) | (0, 1)
  require keeps_drawings(first, before, width), has_drawings(first, width, ways, from.0, from.1)
  require 0 <= line, 0 <= place < width, cell < before.size, after.size == before.size
  require every other in 0..before.size { other == cell or after[other] == before[other] }

  spec allowed = if step.1 == 0 {
    without_line(ways, modulo_3(from.0 - step.0))
  } else {
    without_place(ways, modulo_3(from.1 - step.1))
  }

  require every way in 0..512 {
    has_way(after[cell], way) == (has_way(before[cell], way) and has_way(allowed, way))
  }

  claim keeps_drawings(first, after, width)

  prove every lines: Lines {
    if fits(first, width, lines.drawing) { fits(after, width, lines.drawing) }
  } by {
    if step.1 == 0 {
      matching_the_next_line(ways, lines.drawing, width + 1, from.0, from.1, step.0)
    } else {
      matching_the_next_place(ways, lines.drawing, width + 1, from.0, from.1, step.1)
    }

    reading_a_window(before, width, lines.drawing, line, place)
  }
}
