#!/usr/bin/env python3
# A draft is answered whichever way round it lies, and is printed that way round.
import re

from program import DEFAULT_BUDGET, answer
from puzzles import all_eight_ways, clues_of, grid

# From the top, this takes over 7 GB, and from the left 0.8 GB.
LOPSIDED = """\
22.12....3.2.32..21.
..3....1.2..1.22..2.
3.2.1........3.1.1.2
..2..2.1...2...22..2
..1..31.31....311.1.
.2..1..1.2.1112..3.2
..222..3.....22.2...
.12.......3.232...32
2...10..2..2.111..2.
.2...02.132..1.22...
2.......1.....2....2
..0...2.12..1..221..
2...22...........2.3
.........222.22..2.2
23..23..1..3..3..2.3
...2312.....322....2
.2.11...31.2..233..1
......102113....2.22
.....22.12.223......
..2.3.12.23.3....1.2
"""

for command in ("count", "solve", "finish --seed 1"):
    assert " 3,088,300,016,957,678,056,792" in answer(command, LOPSIDED)

lone_four = grid(20, 20, {(19, 5): "4"})
assert answer("count", lone_four) == "loops: 1\nnodes: 4\n"
assert answer("solve", lone_four) == (
    "The only loop:\n"
    + ("·   " * 20 + "·\n\n") * 19
    + ("·   " * 5 + "┌───┐" + "   ·" * 14 + "\n")
    + ("    " * 5 + "│ 4 │\n")
    + ("·   " * 5 + "└───┘" + "   ·" * 14 + "\n")
)


def expect_loop_meets(picture, clues):
    lines = [line.ljust(200) for line in picture]
    for (row, column), clue in clues.items():
        y, x = 2 * row + 1, 4 * column + 2
        sides = lines[y - 1][x] + lines[y + 1][x] + lines[y][x - 2] + lines[y][x + 2]
        assert 4 - sides.count(" ") == clue, (row, column, picture)


def check_finished(output, given, budget):
    _, table, ending = output.split("\n#\n")
    picture, puzzle = ending.split("\n\n")
    history = {
        (int(row) - 1, int(column) - 1): (int(clue), left, without)
        for _, row, column, clue, left, without in map(str.split, table.splitlines()[1:])
    }
    assert {cell: clue for cell, (clue, left, _) in history.items() if left == "given"} == given
    kept = {cell: clue for cell, (clue, _, without) in history.items() if without != "dropped"}
    assert kept == clues_of(puzzle.replace(" ", "").split())
    every_clue = {cell: clue for cell, (clue, _, _) in history.items()}
    expect_loop_meets([line[2:] for line in picture.splitlines()], every_clue)
    assert answer("count", output, budget).startswith("loops: 1\n")


# The budget is ample for the draft's best side, and far too small for its worst.
def check_every_way(draft, commands, budget):
    counts = set()
    for way, puzzle in enumerate(all_eight_ways(draft)):
        for command in commands:
            output = answer(command, puzzle, budget)
            assert answer(command, puzzle, budget, cores=1) == output
            if command == "count":
                counts.add(output.split()[1])
            elif command == "solve":
                expect_loop_meets(output.splitlines()[1:], clues_of(puzzle.split()))
            else:
                counts.add(re.search("loops at first: (.*)", output)[1])
                check_finished(output, clues_of(puzzle.split()), budget)
    assert len(counts) == 1, counts


# A small sample misjudges one of these.
for puzzle in all_eight_ways(LOPSIDED):
    assert answer("count", puzzle, 2048).startswith("loops: 3,088,300,016,957,678,056,792\n")

# Its clues thin out toward the bottom. It needs 240 times as many nodes from the top as the left.
THINNING = """\
3.1.023...210000.0..
..333...31231.1.1...
..20.0112132....11..
12323.2.222......0.3
.1.1.1..011..2.1....
100.10131.0.220..2.2
....00222.2..3.3.222
33..02.1..222.11....
1121130.1..220..1.1.
.2.312..........2132
.222.123..........32
213232..1..12.2210..
..11..3220...22.3..0
2..1...0...1..1.1...
....1.....1.10.31.2.
2...23.2..3.........
...1....2...........
.2.0........0.3121..
.......2222.........
.2.....1.2.3..2....0
"""

# One way round, the seed's finished puzzle is costly to weigh from any side: 210 MB on one core.
# Sweeping the draft from a bad side would take over 2,200 MB.
check_every_way(THINNING, ("count", "solve", "finish --seed 1"), 500)
check_every_way(lone_four, ("count", "solve"), 500)

# From any side, the only zeros are the draft's own.
for puzzle in all_eight_ways(THINNING):
    output = answer("finish --seed 1 --without 0", puzzle)
    check_finished(output, clues_of(puzzle.split()), DEFAULT_BUDGET)
    rows = map(str.split, output.split("\n#\n")[1].splitlines()[1:])
    assert {left for _, _, _, clue, left, _ in rows if clue == "0"} == {"given"}

# A wall of zeros keeps the loop at one end of a grid that isn't square.
walled = grid(21, 18) + "0" * 18 + "\n" + grid(2, 18) + "3.2.2.3..2.2.3.2.3\n"
check_every_way(walled, ("count", "solve"), 200)

# A draft that has no better side doesn't pay for all four. This one needs about 340 MB.
answer("count", grid(14, 14, {(7, 7): "2"}), 700)
