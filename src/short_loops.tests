import big { Nat }
import random
import ./counting
import ./drawing { Drawing }
import ./plain
import ./puzzle { Puzzle }
import ./sweep { sweep }
import ./way_sets { where_side, with_sides }

// A puzzle has to be this large to force enough paths.
fn large_draft(seed: Int) -> Puzzle {
  var puzzle = Puzzle.blank(Grid.of(7, 9)), rng = random.new(seed)
  loops = sweep(puzzle)
  rank = Nat.from_u64(u64(rng.below(1 << 50)))
  solution = Drawing.of(puzzle.grid, counting.loop_at(loops, counting.by_line(loops), rank))
  for cell in 0..puzzle.clues.size {
    if rng.below(5) < 3 { puzzle.clues[cell] = solution.clue_at(cell) }
  }

  puzzle
}

fn expect_same_as_plain(puzzle: Puzzle) {
  (loops, expected) = (sweep(puzzle), plain.Loops.of(puzzle))
  expect counting.count(loops) == expected.count() and loops.node_count() == expected.node_count()
}

test "removing short loops loses no solution" (seed: Int) {
  expect_same_as_plain(large_draft(seed))
}

// Returns the windows of a grid in which the marked cells are known to be inside.
fn windows_of(rows: [Str]) -> List<Ways> {
  (length, width) = (rows.size, rows[0].size)
  List.filled_by(length * width, cell => {
    (line, place) = (cell / width, cell % width)
    var ways = with_sides(line, place, _ => true)
    for near in 0..9 {
      (row, column) = (line + near / 3 - 1, place + near % 3 - 1)
      symbol = rows.get(row)?.bytes.get(column) else '.'
      if symbol != '?' { ways = where_side(ways, row, column, symbol == '#') }
    }

    ways
  })
}

test "a path isn't closed while others are open" {
  // Each # has a path around three of its sides.
  rows: List<Str> = ["#?", "..", "#?", "..", "#?", "..", "#?", "..", "#?", "..", "#?", "..", "#?"]
  shown = each(2, 13)
  var windows = windows_of(rows[..shown])
  remove_short_loops(edit windows, Grid.of(shown, 2))
  expect overlap(windows[0], by_side[2 * bit_of(0, 1)]) == (shown == 2)
}

test "a link can't go back along its own edge" { expect_same_as_plain(large_draft(6)) }
