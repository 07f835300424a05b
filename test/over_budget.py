#!/usr/bin/env python3
# A run that needs far more than its budget is refused, with the right advice, before it holds twice
# that. Add a case here if it must be refused.
from program import MAX_BUDGET, MIN_BUDGET, expect_over_budget, run
from puzzles import HALF_ENCLOSED, grid

expect_over_budget(run("make 20 20"))
expect_over_budget(run("make 20 20 --seed 1", 200))
expect_over_budget(run("make 1 2000000000 --seed 1", 200))
expect_over_budget(run("make 20 2147483647", MAX_BUDGET))
expect_over_budget(run("weigh", 128, grid(20, 20, {(0, 5): 4})))

FULL_ROW = "3" + "2" * 800_000 + "3"

# It's written in pieces, since a child's peak is never less than this script's own.
with open("zeros", "w") as zeros:
    zeros.writelines("0" * 1_000_000 for _ in range(70))

# Every command is refused, whether it's the width, the length or the input itself that's too much.
for cores in (1, 4):
    for size in ("20 20", "14 1000", "2 300000", "1 50000000", "20 2147483647", "2147483647 20"):
        expect_over_budget(run(f"make {size}", MIN_BUDGET, cores=cores))
    for command in ("count", "solve", "weigh", "finish", "grade", "ease --depth 1"):
        for puzzle in (grid(20, 20), grid(19, 30, {(9, 9): 2}), "." + FULL_ROW):
            expect_over_budget(run(command, MIN_BUDGET, puzzle, cores))

        # The budget runs out in the work, in parsing, or in reading.
        for puzzle in (FULL_ROW + " # It's full.", "0" * 5_000_000):
            expect_over_budget(run(command, MIN_BUDGET, puzzle, cores), has_empty_cell=False)
        for file in ("zeros", "/dev/zero"):
            result = run(f"{command} {file}", MIN_BUDGET, cores=cores)
            expect_over_budget(result, has_empty_cell=False)

# There's no cell here for another clue.
expect_over_budget(run("finish --seed 1", MIN_BUDGET, HALF_ENCLOSED), has_empty_cell=False)
