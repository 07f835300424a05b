import ./capped { too_large }
import ./grid { Grid }
import ./model { Loop }
import ./plain
import ./sweep { sweep }
import ./sharing { FixedRoom, Room }
import ./turning { Turn }
import ./wide

fn clues_of(found: Loop, grid: Grid) -> List<Int> {
  List.filled_by(grid.cell_count(), cell => found.sides_used(grid, cell))
}

test "a finished puzzle has one loop, and needs every clue" (sample: model.Sample, seed: Int) {
  start = sample.puzzle()
  grid = start.grid
  all = model.all_loops(grid)
  listed = all.filter(found => found.meets(start))
  finished = finish(start, seed) catch Impossible(reason) {
    expect reason == if listed.is_empty() { :no_loop } else { :only_twins }
    clues = listed.map(found => clues_of(found, grid))
    expect clues.all(these => clues.count(others => others == these) > 1)
    return
  }

  [only] = all.filter(found => found.meets(finished.puzzle)) else panic("it needs just one loop")
  expect only.meets(start) and finished.solution == Drawing.of(grid, only.edges(grid))
  for cell in finished.puzzle.cells_with_clues() {
    fewer = finished.puzzle.with_clue(cell, none)
    expect all.count(found => found.meets(fewer)) > 1
  }
}

fn expect_most_telling(start: Puzzle, singled: Singled, barred: [Clue] = []) {
  var left = model.solutions(start).map(found => clues_of(found, start.grid))
  expect singled.loops_at_start.to_u64() == u64(left.size)
  for addition in singled.additions {
    fewest = List
      .filled_by(start.clues.size, cell => cell)
      .filter(cell => not barred.has(singled.solution.clue_at(cell)))
      .map(cell => left.count(clues => clues[cell] == singled.solution.clue_at(cell)))
      .min()
    expect fewest != left.size
    left.retain(clues => clues[addition.cell] == addition.clue)
    expect fewest == left.size and addition.loops_left.to_u64() == u64(left.size)
  }

  expect left.size == 1
}

test "each clue that's added leaves the fewest loops" (sample: model.Sample, seed: Int) {
  start = sample.puzzle()
  Finished { loops_at_start, solution, additions, .. } = finish(start, seed) catch Impossible(_) {
    return
  }

  expect_most_telling(start, Singled { loops_at_start, solution, additions })
}

test "from any side, each added clue leaves the fewest loops, in the draft's own rows and columns" (
  sample: model.Sample,
  seed: Int,
) {
  (start, turn) = (sample.puzzle(), each(Turn.all))
  swept = Swept { turn, loops: sweep(turn.apply(start)) }
  expect_most_telling(start, single_out(start, swept, seed, []) catch Impossible(_) { return })
}

const bars: List<List<Clue>> = [[0], [1], [2], [3], [4], [0, 3], [1, 2], [0, 1, 2, 3, 4]]

test "with barred clues, the same loop is singled out just if the others can do it" (
  sample: model.Sample,
  turn: Turn,
  seed: Int,
) {
  start = sample.puzzle()
  swept = Swept { turn, loops: sweep(turn.apply(start)) }
  usual = single_out(start, swept, seed, []) catch Impossible(_) { return }
  listed = model.solutions(start).map(found => clues_of(found, start.grid))
  for barred in bars {
    cells = start.cells_without_clues().filter(cell => not barred.has(usual.solution.clue_at(cell)))
    alike = listed.count(clues => cells.all(cell => clues[cell] == usual.solution.clue_at(cell)))
    if alike > 1 {
      expect single_out(start, swept, seed, barred) fails Impossible.needs_barred_clues(seed)
      continue
    }

    singled = single_out(start, swept, seed, barred)
    expect singled.solution == usual.solution
    expect singled.additions.all(addition => not barred.has(addition.clue))
    expect_most_telling(start, singled, barred)
  }
}

// The four loops around three cells are two pairs of twins.
test "every loop but those with twins gets picked" {
  blank = Puzzle.blank(Grid.of(2, 2))
  var picked = Set<Text>()
  for seed in 0..200 { picked.add(finish(blank, seed).solution.picture(blank)) }
  expect picked.size == 13 - 4
}

test "a puzzle that can't be finished is refused" {
  expect finish(Puzzle.parse("00"), 1) fails Impossible.no_loop
  expect finish(Puzzle.parse("23\n32"), each(0..4)) fails Impossible.only_twins
}

// Returns a square draft with a diagonal of 2s, and a 3 beside each step that `steps` has a bit
// for. If the side is even, a loop that zigzags all the way down the diagonal has a twin, which
// passes each 2 on the other side. Each 3 forces a part of that zigzag.
fn staircase(side: Int, steps: u16) -> Puzzle {
  var puzzle = Puzzle.blank(Grid.of(side, side))
  for i in 0..side {
    cell = i * (side + 1)
    puzzle.clues[cell] = 2
    if i + 1 < side and (steps >> i) & 1 == 1 {
      puzzle.clues[cell + if i % 2 == 0 { side } else { 1 }] = 3
    }
  }

  puzzle
}

const every_step = u16.max_value()

// This seed lands in a long run of loops that all have twins.
test "a draft with a diagonal of 2s is finished" {
  start = staircase(8, steps: 0)
  expect finish(start, 2).solution.solves(start)
}

// These drafts have far too many twins to list, so code that did so would run out of time.
test "a draft is finished however many of its loops have twins" (seed: Int) {
  start = each(Turn.all).apply(staircase(10, every_step <<% each(1..=3)))
  finished = finish(start, seed)
  expect finished.solution.solves(start) and recount(finished.puzzle) == 1
}

test "a draft is refused if all of its loops have twins" (turn: Turn, seed: Int) {
  start = turn.apply(staircase(each(4, 6, 8, 10, 12), every_step))
  expect finish(start, seed) fails Impossible.only_twins
}

test "a single cell needs no clue" {
  expect finish(Puzzle.parse(each(".", "4")), 1).puzzle == Puzzle.parse(".")
}

// Returns the puzzle before any clue was dropped, and the order in which they were tried.
fn before_dropping(start: Puzzle, finished: Finished) -> (Puzzle, List<Int>) {
  var draft = copy start
  for addition in finished.additions { draft.clues[addition.cell] = addition.clue }
  (draft, finished.additions.map(addition => addition.cell) + start.cells_with_clues())
}

// A wrong proposal would only make `finish` slow, so the tests look at it themselves.
fn proposal_for(start: Puzzle, finished: Finished) -> Puzzle {
  (draft, order) = before_dropping(start, finished)
  keep_clues_with_rivals(draft, order, finished.solution)
}

fn expect_same_puzzle_as_plain(start: Puzzle, seed: Int, barred: [Clue] = []) {
  (additions, puzzle) = plain.finish(start, seed, barred) catch Impossible(expected) {
    _ = finish(start, seed, barred) catch Impossible(reason) {
      expect reason == expected
      return
    }

    panic("it can't be finished")
  }

  finished = finish(start, seed, barred)
  expect finished.additions.map(addition => (addition.cell, addition.loops_left)) == additions
  expect finished.puzzle == puzzle and proposal_for(start, finished) == puzzle
}

test "finish sets the same puzzle as the plain setter" (draft: plain.Draft, seed: Int) {
  expect_same_puzzle_as_plain(draft.puzzle(), seed)
}

test "finish matches the plain setter on a grid whose counts have several limbs" {
  expect_same_puzzle_as_plain(Puzzle.blank(Grid.of(2, 56)), 1)
}

test "finish matches the plain setter on a draft full of twins" (
  steps: u16,
  turn: Turn,
  seed: Int,
) {
  expect_same_puzzle_as_plain(turn.apply(staircase(each(4, 6), steps)), seed)
}

test "finish matches the plain setter with barred clues" (
  draft: plain.Draft,
  seed: Int,
  first: Clue,
  second: Clue,
) {
  expect_same_puzzle_as_plain(draft.puzzle(), seed, [0])
  expect_same_puzzle_as_plain(draft.puzzle(), seed, [first, second])
}

test "finish matches the plain setter if its jobs have to take turns" (
  draft: plain.Draft,
  seed: Int,
  spare: u16,
) {
  with Room = FixedRoom { spare, core_count: 4 } {
    expect_same_puzzle_as_plain(draft.puzzle(), seed)
  }
}

test "a search that has missed a rival doesn't get an ambiguous puzzle through" {
  draft = Puzzle.parse("231\n320")
  expect model.solutions(draft).size == 1
  kept = drop_spare_clues(draft, draft.cells_with_clues(), proposed: Puzzle.parse("...\n..0"))
  expect model.solutions(kept).size == 1
  expect kept.cells_with_clues().all(cell => model.solutions(kept.with_clue(cell, none)).size > 1)
}

test "a wide puzzle is finished as the proved counts say it should be" (
  width: wide.Width,
  seed: Int,
) {
  set_time_limit(120s)
  start = wide.draft(width, 25 + 2 * width, seed)
  finished = finish(start, seed)
  expect (finished.loops_at_start.to_u64() else too_large) == recount(start)
  expect finished.solution.solves(start)
  var puzzle = copy start
  for addition in finished.additions {
    before = recount(puzzle)
    puzzle = puzzle.with_clue(addition.cell, addition.clue)
    left = recount(puzzle)
    expect (addition.loops_left.to_u64() else too_large) == left
    expect left < before or left == too_large
  }

  // A count for every clue would take too long, so the seed chooses about a dozen.
  order = before_dropping(start, finished).1
  stride = order.size / 12 + 1
  for i, cell in order {
    (fewer, is_dropped) = (puzzle.with_clue(cell, none), finished.puzzle.clues[cell] is none)
    if i % stride == seed.floor_mod(stride) {
      expect is_dropped == (recount(fewer) == 1)
      if finished.weights.first_where(kept => kept.cell == cell) is some(weight) {
        expect (weight.loops_without.to_u64() else too_large)
          == recount(finished.puzzle.with_clue(cell, none))
      }
    }

    if is_dropped { puzzle = fewer }
  }

  expect finished.puzzle == puzzle and proposal_for(start, finished) == puzzle
}
