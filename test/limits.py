#!/usr/bin/env python3
# Under a tight system limit, a run ends as usual, or else exits with 102 and says why. Limits on
# address space are tried by hand, since the runtime reserves more on a larger machine.
from program import MIN_BUDGET, expect_refusal, run
from puzzles import grid


def short_of(reason):
    return f"{reason}. Try raising the system's limits (see ulimit -a)"


NO_THREAD = short_of("the system refused a thread to watch memory with")

refused = run("count", puzzle=grid(4, 4), open_files=4, piped=True, seconds=10)
expect_refusal(refused, NO_THREAD, code=102)

REASONS = (
    NO_THREAD,
    short_of("the system won't say how much memory this holds"),
    short_of("the system won't open another file"),
)

# The runtime may print this line first.
NOTICE = "The system's limit on open files has been reached. Raise ulimit -n. (said once an hour)\n"


def says_why(result):
    outcome = (result.code, result.output, result.errors.removeprefix(NOTICE))
    return outcome in [(102, "", f"loops: {reason}\n") for reason in REASONS]


# These end before the watcher first looks, after that, and over the budget.
for puzzle in (grid(4, 4), grid(11, 11), grid(20, 20)):
    with open("puzzle", "w") as file:
        file.write(puzzle)
    for command in ("count", "solve puzzle", "finish --seed 1", "grade /dev/zero"):
        usual = run(command, MIN_BUDGET, puzzle, piped=True, seconds=10)
        for limit in range(3, 17):
            result = run(command, MIN_BUDGET, puzzle, open_files=limit, piped=True, seconds=10)
            is_usual = result.outcome == usual.outcome
            assert is_usual or (says_why(result) and limit < 16), (limit, result)
