#!/usr/bin/env python3
# The largest finished puzzles are graded and eased in seconds.
import os

from printed import read_count, read_ease, read_grade
from program import MIN_BUDGET, answer
from puzzles import all_eight_ways, clues_of, grid

# This was the slowest of about a hundred finished puzzles. No depth gets far with it.
FINISHED = """\
..2..........3......
232..3..12.2.2.2.3.3
...2...2...1.0.12.1.
2..22023..1...3...1.
22......12.310.....1
...202......3....2.3
......22.3....2..3..
21...2.22..2....2..2
31212....122.23.2...
2..2.121...221..22.3
...3.2......2.2.22.2
..2....1212.3...20..
22....2.2....2222..2
...2021.3...3..3..02
2.2......122.2..1.3.
.2....3..1.21.......
.3.22.1.3...221....3
....11...111.21...12
..3..3..3..2.2.31.23
..21122.111...2.3...
"""


# It counts the processor's time, so that a busy machine doesn't matter.
def quick_answer(command, puzzle, budget=None, cores=4):
    before = os.times().children_user
    output = answer(command, puzzle, budget, cores)
    seconds = os.times().children_user - before
    assert seconds < 20, f"'{command}' took {seconds:.0f} s"
    return output


def left_open(clues, depth):
    open_by_depth = read_grade(answer("grade", grid(20, 20, clues))).open_by_depth
    return open_by_depth[min(depth, len(open_by_depth) - 1)]


def check_eased(puzzle, depth):
    output = quick_answer(f"ease --depth {depth}", puzzle)
    assert quick_answer(f"ease --depth {depth}", puzzle, cores=1) == output
    assert read_count(answer("count", output)).loops == 1
    eased = read_ease(output)
    assert left_open(eased.clues, depth) == 0
    given = dict(eased.clues)
    for cell, hint in eased.hints.items():
        fewer = dict(eased.clues)
        assert given.pop(cell) == fewer.pop(cell) == hint.clue
        assert left_open(fewer, depth) == hint.open_without > 0
    assert given == clues_of(puzzle)


assert len({quick_answer("grade", puzzle) for puzzle in all_eight_ways(FINISHED)}) == 1
for depth in (0, 2, 1000):
    check_eased(FINISHED, depth)

# This is finished too, though no sweep can count it within the usual budget.
lone_four = grid(20, 20, {(10, 10): 4})
assert read_grade(quick_answer("grade", lone_four, MIN_BUDGET)).depth == 0
assert read_ease(quick_answer("ease --depth 0", lone_four, MIN_BUDGET)).clues == {(10, 10): 4}

assert quick_answer("grade", "3" + "." * 100_000 + "3") == (
    "depth: 1\ndepth  open edges\n    0     300,007\n    1           0\n"
)
