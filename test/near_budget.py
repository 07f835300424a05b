#!/usr/bin/env python3
# Under any budget, a run gives its usual answer or is refused, and only if it needs half of that.
# Add a case here for each command, to try it with budgets below, at and above its need.
from program import MAX_BUDGET, MIN_BUDGET, expect_over_budget, run
from puzzles import grid


def check_budgets(command, puzzle=""):
    usual = run(command, MAX_BUDGET, puzzle, cores=1)
    assert usual.code == 0, usual
    ample = int(2 * usual.peak) + 1
    for budget in {max(size, MIN_BUDGET) for size in (0, int(usual.peak), ample)}:
        for cores in (1, 4):
            result = run(command, budget, puzzle, cores)
            if result.code == 0 or budget >= ample:
                assert result.outcome == (0, usual.output, ""), result
            else:
                expect_over_budget(result)


# These need 70 to 140 MB, and reach that at different stages of their work.
check_budgets("count", grid(14, 14))
check_budgets("solve", grid(3, 8000))
check_budgets("weigh", grid(12, 12, {(5, 5): 2}))
check_budgets("finish --seed 1", grid(12, 12, {(5, 5): 2}))
check_budgets("make 12 12 --seed 4")
check_budgets("grade", "3" + "." * 200_000 + "3")
check_budgets("ease --depth 1", "3" + "." * 150_000 + "3")
