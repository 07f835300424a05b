#!/usr/bin/env python3
# Runs the built program, $PROGRAM, and measures the memory that it holds.
import os
import subprocess
import tempfile
import time
from collections import namedtuple

MIN_BUDGET, DEFAULT_BUDGET, MAX_BUDGET = 64, 4096, 1048576

# The budget and the peak are in megabytes.
Run = namedtuple("Run", "command budget code output errors peak")


def resident(pid):
    with open(f"/proc/{pid}/statm") as sizes:
        return int(sizes.read().split()[1]) * os.sysconf("SC_PAGE_SIZE") / 2**20


# Fails if the run holds more than its budget allows. It's killed then, to spare the machine.
def run(command, budget=None, puzzle="", cores=4):
    args = [os.environ["PROGRAM"], *command.split()] + (["--memory", str(budget)] if budget else [])
    env = {**os.environ, "STET_CORES": str(cores)}
    budget = budget or DEFAULT_BUDGET
    ceiling = 2 * budget + 100
    with tempfile.TemporaryFile("w+") as stdin, tempfile.TemporaryFile() as stdout:
        stdin.write(puzzle)
        stdin.seek(0)
        child = subprocess.Popen(args, env=env, stdin=stdin, stdout=stdout, stderr=subprocess.PIPE)
        while True:
            has_ended, status, usage = os.wait4(child.pid, os.WNOHANG)
            if has_ended:
                break
            if resident(child.pid) > ceiling:
                os.kill(child.pid, 9)
            time.sleep(0.005)
        child.returncode = os.waitstatus_to_exitcode(status)
        stdout.seek(0)
        output, errors = stdout.read().decode(), child.stderr.read().decode()
    peak = usage.ru_maxrss / 1024
    assert peak <= ceiling, f"'{command}' held {peak:.0f} MB, with a budget of {budget}"
    return Run(command, budget, child.returncode, output, errors, peak)


def expect_refusal(result):
    message = (
        f"loops: this needs more than {result.budget} MB of memory. "
        "Try more clues, a smaller grid or a larger --memory\n"
    )
    assert (result.code, result.output, result.errors) == (1, "", message), result


def answer(command, puzzle, budget=None, cores=4):
    result = run(command, budget, puzzle, cores)
    assert (result.code, result.errors) == (0, ""), result
    return result.output


# Under any budget, a run gives its usual answer or is refused, and only if it needs half of that.
def check_budgets(command, puzzle=""):
    usual = run(command, MAX_BUDGET, puzzle)
    assert usual.code == 0, usual
    ample = int(2 * usual.peak) + 1
    for budget in {max(size, MIN_BUDGET) for size in (0, int(usual.peak), ample)}:
        for cores in (1, 4):
            result = run(command, budget, puzzle, cores)
            if result.code == 0 or budget >= ample:
                assert (result.code, result.output, result.errors) == (0, usual.output, ""), result
            else:
                expect_refusal(result)


def grid(rows, columns, clues={}):
    return "".join(
        "".join(clues.get((row, column), ".") for column in range(columns)) + "\n"
        for row in range(rows)
    )


expect_refusal(run("make 20 20"))
expect_refusal(run("make 20 20 --seed 1", 200))
expect_refusal(run("make 1 2000000000 --seed 1", 200))
expect_refusal(run("weigh", 128, grid(20, 20, {(0, 5): "4"})))

# Every command is refused, whether it's the width, the length or the input itself that's too much.
for cores in (1, 4):
    for size in ("20 20", "14 1000", "2 300000", "1 50000000", "20 2147483647", "2147483647 20"):
        expect_refusal(run(f"make {size}", MIN_BUDGET, cores=cores))
    for command in ("count", "solve", "weigh", "finish"):
        for puzzle in (grid(20, 20), grid(19, 30, {(9, 9): "2"}), "0" * 5_000_000):
            expect_refusal(run(command, MIN_BUDGET, puzzle, cores))
        expect_refusal(run(f"{command} /dev/zero", MIN_BUDGET, cores=cores))

# These need 70 to 140 MB, and reach that at different stages of their work.
check_budgets("count", grid(14, 14))
check_budgets("solve", grid(3, 8000))
check_budgets("weigh", grid(12, 12, {(5, 5): "2"}))
check_budgets("finish --seed 1", grid(12, 12, {(5, 5): "2"}))
check_budgets("make 12 12 --seed 4")

# From the top, this takes over 7 GB, and from the left 0.8 GB.
LOPSIDED = """\
22.12....3.2.32..21.
..3....1.2..1.22..2.
3.2.1........3.1.1.2
..2..2.1...2...22..2
..1..31.31....311.1.
.2..1..1.2.1112..3.2
..222..3.....22.2...
.12.......3.232...32
2...10..2..2.111..2.
.2...02.132..1.22...
2.......1.....2....2
..0...2.12..1..221..
2...22...........2.3
.........222.22..2.2
23..23..1..3..3..2.3
...2312.....322....2
.2.11...31.2..233..1
......102113....2.22
.....22.12.223......
..2.3.12.23.3....1.2
"""

for command in ("count", "solve", "finish --seed 1"):
    assert " 3,088,300,016,957,678,056,792" in answer(command, LOPSIDED)

lone_four = grid(20, 20, {(19, 5): "4"})
assert answer("count", lone_four) == "loops: 1\nnodes: 4\n"
assert answer("solve", lone_four) == (
    "The only loop:\n"
    + ("·   " * 20 + "·\n\n") * 19
    + ("·   " * 5 + "┌───┐" + "   ·" * 14 + "\n")
    + ("    " * 5 + "│ 4 │\n")
    + ("·   " * 5 + "└───┘" + "   ·" * 14 + "\n")
)
