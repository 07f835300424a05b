#!/usr/bin/env python3
# Under a tight system limit, a run ends as usual, or else exits with 102 and says why. Limits on
# address space are tried by hand, since the runtime reserves more on a larger machine.
import os
import resource
import subprocess

from measuring import grid


def run(command, puzzle, open_files=None):
    def set_limit():
        if open_files:
            resource.setrlimit(resource.RLIMIT_NOFILE, (open_files, open_files))

    args = [os.environ["PROGRAM"], *command.split()]
    done = subprocess.run(
        args, input=puzzle, capture_output=True, text=True, preexec_fn=set_limit, timeout=10
    )
    return done.returncode, done.stdout, done.stderr


def short_of(reason):
    return f"loops: {reason}. Try raising the system's limits (see ulimit -a)\n"


NO_THREAD = short_of("the system refused a thread to watch memory with")

assert run("count", grid(4, 4), open_files=4) == (102, "", NO_THREAD)

REASONS = (
    NO_THREAD,
    short_of("the system won't say how much memory this holds"),
    short_of("the system won't open another file"),
)

# The runtime may print this line first.
NOTICE = "The system's limit on open files has been reached. Raise ulimit -n. (said once an hour)\n"

# These end before the watcher first looks, after that, and over the budget.
for puzzle in (grid(4, 4), grid(11, 11), grid(20, 20)):
    with open("puzzle", "w") as file:
        file.write(puzzle)
    for command in ("count", "solve puzzle", "finish --seed 1", "grade /dev/zero"):
        usual = run(f"{command} --memory 64", puzzle)
        for limit in range(3, 17):
            code, output, errors = result = run(f"{command} --memory 64", puzzle, limit)
            says_why = (code, output) == (102, "") and errors.removeprefix(NOTICE) in REASONS
            assert result == usual or (says_why and limit < 16), (command, limit, result)
