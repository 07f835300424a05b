# Runs the built program, $PROGRAM, measures the memory that it holds, and checks how it ends.
import math
import os
import resource
import subprocess
import tempfile
import time
from collections import namedtuple

MIN_BUDGET, DEFAULT_BUDGET, MAX_BUDGET = 64, 4096, 1048576


# The budget and the peak are in megabytes.
class Run(namedtuple("Run", "command budget code output errors peak")):
    @property
    def outcome(self):
        return self.code, self.output, self.errors


def resident(pid):
    with open(f"/proc/{pid}/statm") as sizes:
        return int(sizes.read().split()[1]) * os.sysconf("SC_PAGE_SIZE") / 2**20


# Returns the reading and the writing end of a pipe, or of a file that has no name.
def stream(is_pipe):
    if is_pipe:
        reading, writing = os.pipe()
        return open(reading, "rb"), open(writing, "wb")
    with tempfile.NamedTemporaryFile() as file:
        return open(file.name, "rb"), open(file.name, "wb")


# Returns what the child used. It's killed if it outgrows the ceiling or the time, to spare the
# machine.
def wait_for(child, ceiling, seconds):
    deadline = time.monotonic() + seconds
    while True:
        has_ended, status, usage = os.wait4(child.pid, os.WNOHANG)
        if has_ended:
            child.returncode = os.waitstatus_to_exitcode(status)
            return usage
        if resident(child.pid) > ceiling or time.monotonic() > deadline:
            os.kill(child.pid, 9)
        time.sleep(0.005)


# Fails if the run holds more than its budget allows, or is killed. Pipes aren't read until it has
# ended, so `piped` is only for a small puzzle and a small answer.
def run(command, budget=None, puzzle="", cores=4, open_files=None, piped=False, seconds=math.inf):
    def limit_open_files():
        resource.setrlimit(resource.RLIMIT_NOFILE, (open_files, open_files))

    args = [os.environ["PROGRAM"], *command.split()] + (["--memory", str(budget)] if budget else [])
    budget = budget or DEFAULT_BUDGET
    ceiling = 2 * budget + 100
    (stdin, given), (printed, stdout) = stream(piped), stream(piped)
    with given:
        given.write(puzzle.encode())
    with stdin, stdout:
        child = subprocess.Popen(
            args,
            env={**os.environ, "STET_CORES": str(cores)},
            stdin=stdin,
            stdout=stdout,
            stderr=subprocess.PIPE,
            preexec_fn=limit_open_files if open_files else None,
        )
    usage = wait_for(child, ceiling, seconds)
    with printed, child.stderr:
        output, errors = printed.read().decode(), child.stderr.read().decode()
    peak = usage.ru_maxrss / 1024
    assert peak <= ceiling, f"'{command}' held {peak:.0f} MB, with a budget of {budget}"
    assert child.returncode >= 0, f"'{command}' was ended by signal {-child.returncode}"
    return Run(command, budget, child.returncode, output, errors, peak)


def answer(command, puzzle="", budget=None, cores=4):
    result = run(command, budget, puzzle, cores)
    assert (result.code, result.errors) == (0, ""), result
    return result.output


def expect_refusal(result, message, code=1):
    assert result.outcome == (code, "", f"loops: {message}\n"), result


# More clues are only advice for a puzzle that has been read, and has a cell for one.
def expect_over_budget(result, has_empty_cell=True):
    clues = "more clues, " if has_empty_cell else ""
    advice = f"Try {clues}a smaller grid or a larger --memory"
    expect_refusal(result, f"this needs more than {result.budget} MB of memory. {advice}")
