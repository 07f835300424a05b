#!/usr/bin/env python3
# A draft is answered whichever way round it lies, and is printed that way round.
from printed import read_count, read_finish, read_solve
from program import DEFAULT_BUDGET, answer
from puzzles import all_eight_ways, clues_of, grid

# From the top, this takes over 7 GB, and from the left 0.8 GB.
LOPSIDED = """\
22.12....3.2.32..21.
..3....1.2..1.22..2.
3.2.1........3.1.1.2
..2..2.1...2...22..2
..1..31.31....311.1.
.2..1..1.2.1112..3.2
..222..3.....22.2...
.12.......3.232...32
2...10..2..2.111..2.
.2...02.132..1.22...
2.......1.....2....2
..0...2.12..1..221..
2...22...........2.3
.........222.22..2.2
23..23..1..3..3..2.3
...2312.....322....2
.2.11...31.2..233..1
......102113....2.22
.....22.12.223......
..2.3.12.23.3....1.2
"""
LOPSIDED_LOOPS = 3_088_300_016_957_678_056_792

for command in ("count", "solve", "finish --seed 1"):
    assert f" {LOPSIDED_LOOPS:,}" in answer(command, LOPSIDED)

lone_four = grid(20, 20, {(19, 5): 4})
assert answer("count", lone_four) == "loops: 1\nnodes: 4\n"
assert answer("solve", lone_four) == (
    "The only loop:\n"
    + ("·   " * 20 + "·\n\n") * 19
    + ("·   " * 5 + "┌───┐" + "   ·" * 14 + "\n")
    + ("    " * 5 + "│ 4 │\n")
    + ("·   " * 5 + "└───┘" + "   ·" * 14 + "\n")
)


def expect_loop_meets(sides, clues):
    assert {cell: sides[cell] for cell in clues} == clues, (sides, clues)


def check_finished(output, draft, budget):
    finished = read_finish(output)
    history = finished.history.items()
    assert {cell: entry.clue for cell, entry in history if entry.is_given} == clues_of(draft)
    assert {cell: entry.clue for cell, entry in history if not entry.is_dropped} == finished.clues
    expect_loop_meets(finished.sides, {cell: entry.clue for cell, entry in history})
    assert read_count(answer("count", output, budget)).loops == 1
    return finished


# The budget is ample for the draft's best side, and far too small for its worst.
def check_every_way(draft, commands, budget):
    counts = set()
    for way, puzzle in enumerate(all_eight_ways(draft)):
        for command in commands:
            output = answer(command, puzzle, budget)
            assert answer(command, puzzle, budget, cores=1) == output
            if command == "count":
                counts.add(read_count(output).loops)
            elif command == "solve":
                expect_loop_meets(read_solve(output), clues_of(puzzle))
            else:
                counts.add(check_finished(output, puzzle, budget).loops_at_first)
    assert len(counts) == 1, counts


# A small sample misjudges one of these.
for puzzle in all_eight_ways(LOPSIDED):
    assert read_count(answer("count", puzzle, 2048)).loops == LOPSIDED_LOOPS

# Its clues thin out toward the bottom. It needs 240 times as many nodes from the top as the left.
THINNING = """\
3.1.023...210000.0..
..333...31231.1.1...
..20.0112132....11..
12323.2.222......0.3
.1.1.1..011..2.1....
100.10131.0.220..2.2
....00222.2..3.3.222
33..02.1..222.11....
1121130.1..220..1.1.
.2.312..........2132
.222.123..........32
213232..1..12.2210..
..11..3220...22.3..0
2..1...0...1..1.1...
....1.....1.10.31.2.
2...23.2..3.........
...1....2...........
.2.0........0.3121..
.......2222.........
.2.....1.2.3..2....0
"""

# One way round, the seed's finished puzzle is costly to weigh from any side: 210 MB on one core.
# Sweeping the draft from a bad side would take over 2,200 MB.
check_every_way(THINNING, ("count", "solve", "finish --seed 1"), 500)
check_every_way(lone_four, ("count", "solve"), 500)

# From any side, the only zeros are the draft's own.
for puzzle in all_eight_ways(THINNING):
    output = answer("finish --seed 1 --without 0", puzzle)
    history = check_finished(output, puzzle, DEFAULT_BUDGET).history
    assert {entry.is_given for entry in history.values() if entry.clue == 0} == {True}

# A wall of zeros keeps the loop at one end of a grid that isn't square.
walled = grid(21, 18) + "0" * 18 + "\n" + grid(2, 18) + "3.2.2.3..2.2.3.2.3\n"
check_every_way(walled, ("count", "solve"), 200)

# A draft that has no better side doesn't pay for all four. This one needs about 340 MB.
answer("count", grid(14, 14, {(7, 7): 2}), 700)
