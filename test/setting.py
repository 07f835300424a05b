#!/usr/bin/env python3
# A large puzzle that's set has one loop and no spare clue, and its seed repeats it.
from printed import read_count, read_finish
from program import answer, expect_refusal, run
from puzzles import grid


# Sets a puzzle, and then counts it as it is, and with each clue taken out.
def check_make(rows, columns, seed):
    command = f"make {rows} {columns} --seed {seed}"
    made = answer(command)
    assert answer(command) == made
    assert read_count(answer("count", made)).loops == 1
    clues = read_finish(made).clues
    for cell in clues:
        fewer = grid(rows, columns, {other: clues[other] for other in clues if other != cell})
        assert read_count(answer("count", fewer)).loops > 1, f"'{command}': {cell} is spare"


check_make(7, 7, seed=1)
check_make(11, 11, seed=2)
check_make(4, 60, seed=3)
check_make(18, 10, seed=4)

# A diagonal of 2s with a 3 beside each step has far too many loops to list, and all are twins.
twos = {(row, row): 2 for row in range(16)}
threes = {(row, row + step): 3 for row in range(1, 16, 2) for step in (-1, 1)}
with open("twins", "w") as file:
    file.write(grid(16, 16, twos | threes))
expect_refusal(run("finish twins --seed 1"), "no clues can leave just one of this puzzle's loops")
