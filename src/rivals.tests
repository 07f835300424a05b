import big { Nat }
import ./plain

// The puzzle needn't have just one loop for this to hold, and any of its loops can be the guide.
test "a clue has a rival just if taking it out raises the count" (
  draft: plain.Draft,
  tries_turns: Bool,
) {
  puzzle = plain.Draft { ..draft, stray: none }.puzzle()
  loops = plain.Loops.of(puzzle)
  guides = Guides.of(Drawing.of(puzzle.grid, loops.loop_at(Nat.zero())), puzzle.grid)
  unsure = without_close_rivals(puzzle, puzzle.cells_with_clues(), guides)
  for cell in puzzle.cells_with_clues() {
    expected = plain.count(puzzle.with_clue(cell, none)) != loops.count()
    expect has_rival(puzzle, cell, guides, if tries_turns { 0 } else { usual_large_search })
      == expected
    expect expected or unsure.has(cell)
    hunt = Hunt.new(puzzle, cell, Turn.all[cell % 4])
    expect hunt.search(guides, anywhere).outcome == if expected { :found } else { :ruled_out }
  }
}

test "a search that only gets as far as the guide doesn't claim that there's no rival" {
  puzzle = Puzzle.parse("3 .\n. .")
  guides = Guides.of(Drawing.around(puzzle.grid, [true, true, false, false]), puzzle.grid)
  hunt = Hunt.new(puzzle, 0, :same)
  expect hunt.search(guides, 0).outcome == :gave_up and hunt.search(guides, 2).outcome == :found
}
