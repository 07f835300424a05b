#!/usr/bin/env python3
# The largest finished puzzles are graded and eased in seconds.
import os

from program import MIN_BUDGET, answer
from puzzles import all_eight_ways, clues_of, grid

# This was the slowest of about a hundred finished puzzles. No depth gets far with it.
FINISHED = """\
..2..........3......
232..3..12.2.2.2.3.3
...2...2...1.0.12.1.
2..22023..1...3...1.
22......12.310.....1
...202......3....2.3
......22.3....2..3..
21...2.22..2....2..2
31212....122.23.2...
2..2.121...221..22.3
...3.2......2.2.22.2
..2....1212.3...20..
22....2.2....2222..2
...2021.3...3..3..02
2.2......122.2..1.3.
.2....3..1.21.......
.3.22.1.3...221....3
....11...111.21...12
..3..3..3..2.2.31.23
..21122.111...2.3...
"""


# It counts the processor's time, so that a busy machine doesn't matter.
def quick_answer(command, puzzle, budget=None, cores=4):
    before = os.times().children_user
    output = answer(command, puzzle, budget, cores)
    seconds = os.times().children_user - before
    assert seconds < 20, f"'{command}' took {seconds:.0f} s"
    return output


def clues_in(output):
    return clues_of(output.split("\n\n")[-1].replace(" ", "").split())


def left_open(clues, depth):
    table = answer("grade", grid(20, 20, {cell: str(clue) for cell, clue in clues.items()}))
    return int(table.splitlines()[2:][: depth + 1][-1].split()[1])


def check_eased(puzzle, depth):
    output = quick_answer(f"ease --depth {depth}", puzzle)
    assert quick_answer(f"ease --depth {depth}", puzzle, cores=1) == output
    assert answer("count", output).startswith("loops: 1\n")
    clues, given = clues_in(output), clues_in(output)
    assert left_open(clues, depth) == 0
    for hint in output.split("\n\n")[0].splitlines()[3:]:
        row, column, clue, open_without = map(int, hint.split()[1:])
        fewer = dict(clues)
        assert given.pop((row - 1, column - 1)) == fewer.pop((row - 1, column - 1)) == clue
        assert left_open(fewer, depth) == open_without > 0
    assert given == clues_in(puzzle)


assert len({quick_answer("grade", puzzle) for puzzle in all_eight_ways(FINISHED)}) == 1
for depth in (0, 2, 1000):
    check_eased(FINISHED, depth)

# This is finished too, though no sweep can count it within the usual budget.
lone_four = grid(20, 20, {(10, 10): "4"})
assert quick_answer("grade", lone_four, MIN_BUDGET).startswith("depth: 0\n")
assert clues_in(quick_answer("ease --depth 0", lone_four, MIN_BUDGET)) == {(10, 10): 4}

assert quick_answer("grade", "3" + "." * 100_000 + "3") == (
    "depth: 1\ndepth  open edges\n    0     300,007\n    1           0\n"
)
