# Runs the built program, $PROGRAM, and measures the memory that it holds. It also has the helpers
# for puzzles that the scripts share.
import os
import subprocess
import tempfile
import time
from collections import namedtuple

MIN_BUDGET, DEFAULT_BUDGET, MAX_BUDGET = 64, 4096, 1048576

# The budget and the peak are in megabytes.
Run = namedtuple("Run", "command budget code output errors peak")


def resident(pid):
    with open(f"/proc/{pid}/statm") as sizes:
        return int(sizes.read().split()[1]) * os.sysconf("SC_PAGE_SIZE") / 2**20


# Fails if the run holds more than its budget allows. It's killed then, to spare the machine.
def run(command, budget=None, puzzle="", cores=4):
    args = [os.environ["PROGRAM"], *command.split()] + (["--memory", str(budget)] if budget else [])
    env = {**os.environ, "STET_CORES": str(cores)}
    budget = budget or DEFAULT_BUDGET
    ceiling = 2 * budget + 100
    with tempfile.TemporaryFile("w+") as stdin, tempfile.TemporaryFile() as stdout:
        stdin.write(puzzle)
        stdin.seek(0)
        child = subprocess.Popen(args, env=env, stdin=stdin, stdout=stdout, stderr=subprocess.PIPE)
        while True:
            has_ended, status, usage = os.wait4(child.pid, os.WNOHANG)
            if has_ended:
                break
            if resident(child.pid) > ceiling:
                os.kill(child.pid, 9)
            time.sleep(0.005)
        child.returncode = os.waitstatus_to_exitcode(status)
        stdout.seek(0)
        output, errors = stdout.read().decode(), child.stderr.read().decode()
    peak = usage.ru_maxrss / 1024
    assert peak <= ceiling, f"'{command}' held {peak:.0f} MB, with a budget of {budget}"
    return Run(command, budget, child.returncode, output, errors, peak)


def answer(command, puzzle, budget=None, cores=4):
    result = run(command, budget, puzzle, cores)
    assert (result.code, result.errors) == (0, ""), result
    return result.output


def grid(rows, columns, clues={}):
    return "".join(
        "".join(clues.get((row, column), ".") for column in range(columns)) + "\n"
        for row in range(rows)
    )


def all_eight_ways(puzzle):
    rows = puzzle.split()
    for _ in range(4):
        rows = ["".join(column) for column in zip(*reversed(rows))]
        yield "\n".join(rows)
        yield "\n".join(reversed(rows))


def clues_of(rows):
    return {
        (row, column): int(clue)
        for row, cells in enumerate(rows)
        for column, clue in enumerate(cells)
        if clue != "."
    }
