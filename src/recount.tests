// `recount` is proved to follow rules.stet, so these also test that it has the right rules.
import ./capped { too_large }
import ./grid { Grid }
import ./model
import ./plain
import ./wide

test "recount finds as many loops as a search lists" (sample: model.Sample) {
  puzzle = sample.puzzle()
  expect recount(puzzle) == model.solutions(puzzle).size
}

test "recount finds as many loops as the plain sweep" (draft: plain.Draft) {
  puzzle = draft.puzzle()
  expect plain.count(puzzle).to_u64() == recount(puzzle)
}

test "recount matches the plain sweep on a wide, well-clued grid" (width: wide.Width, seed: Int) {
  puzzle = wide.draft(width, 45 + 5 * width / 2, seed)
  expect recount(puzzle) >= 1 and plain.count(puzzle).to_u64() == recount(puzzle)
}

test "no lines, two loops and a figure of eight aren't solutions" {
  expect recount(Puzzle.parse(each("00", "4.4", "4.\n.4", "2.2\n.4.\n2.2"))) == 0
}

// The counts are in sequence A140517 of the OEIS, and the second is over 2^64.
test "a count is exact until it's too large for a word" {
  expect recount(Puzzle.blank(Grid.of(8, 8))) == 2_318_527_339_461_265
  expect recount(Puzzle.blank(Grid.of(9, 9))) == too_large
}

test "too many ways that all lead nowhere don't spoil a count" {
  expect recount(Puzzle.blank(Grid.of(100, 3)).with_clue(298, 4)) == 1
}
