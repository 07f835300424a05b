#!/usr/bin/env python3
# Under a tight system limit, a run ends as usual, or else exits with 102 and says why. Limits on
# address space are tried by hand, since the runtime reserves more on a larger machine.
import os
import resource
import subprocess

from measuring import grid


def run(command, puzzle, open_files=None):
    def set_limit():
        if open_files:
            resource.setrlimit(resource.RLIMIT_NOFILE, (open_files, open_files))

    args = [os.environ["PROGRAM"], *command.split()]
    done = subprocess.run(
        args, input=puzzle, capture_output=True, text=True, preexec_fn=set_limit, timeout=10
    )
    return done.returncode, done.stdout, done.stderr


def short_of(reason):
    return f"loops: {reason}. Try raising the system's limits (see ulimit -a)\n"


NO_THREAD = short_of("the system refused a thread to watch memory with")

assert run("count", grid(4, 4), open_files=4) == (102, "", NO_THREAD)
