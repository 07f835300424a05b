#!/usr/bin/env python3
# Measures what many kinds of run need on one core. With twice that, more cores give the same answer.
# Add a case here for each kind of job that's run side by side (src/sharing.stet).
import random

from program import MIN_BUDGET, run
from puzzles import grid

AROUND = [(-1, -1), (-1, 0), (-1, 1), (0, 1), (1, 1), (1, 0), (1, -1), (0, -1)]
BESIDE = AROUND[1::2]


# Grows a thin, branching region with no holes, so that its outline is one loop.
def random_region(rng, side, size):
    cells = [(side // 2, side // 2)]
    while len(cells) < size:
        (row, column), (down, right) = rng.choice(cells), rng.choice(BESIDE)
        row, column = row + down, column + right
        near = [(row + down, column + right) in cells for down, right in AROUND]
        touches_once = sum(near[i] != near[i - 1] for i in range(8)) == 2 and sum(near) <= 3
        if touches_once and 0 <= row < side and 0 <= column < side and (row, column) not in cells:
            cells.append((row, column))
    return set(cells)


def random_draft(seed, side, enclosed, density):
    rng = random.Random(seed)
    inside = random_region(rng, side, enclosed)
    clues = {}
    for row in range(side):
        for column in range(side):
            beside = [(row + down, column + right) in inside for down, right in BESIDE]
            if rng.random() < density:
                clues[row, column] = 4 - beside.count((row, column) in inside)
    return grid(side, side, clues)


# No loop meets all of these, and a great many meet any four.
CLASHING = {(1, 5): 0, (2, 4): 0, (2, 5): 1, (2, 6): 0, (3, 5): 0}


# Each kind is at its largest in a different parallel loop.
def cases():
    for seed in range(4):
        yield "a small loop in zeros", f"finish --seed {seed}", random_draft(seed, 12, 2 + seed, 1)
        yield "a clue in every cell", f"finish --seed {seed}", random_draft(seed, 14, 50, 1)
        yield "a sparse draft", "weigh", random_draft(seed, 16, 120, 0.38)
    yield "a blank grid", "make 12 12 --seed 1", ""
    yield "weights too large for a word", "weigh", grid(13, 12, CLASHING)
    yield "a long grid to weigh", "weigh", ("0" + "." * 1999) * 64
    yield "a long grid to turn", "count", grid(12, 14) + ("0" * 14 + "\n") * 8_000
    rows = ("3.20.", "2..2.", ".....", "3..1.")
    yield "a long grid to ease", "ease --depth 0", "\n".join(row + "0" * 20_000 for row in rows)


# A larger budget lets more run at once, so it's tried too.
refused = []
for kind, command, puzzle in cases():
    usual = run(command, puzzle=puzzle, cores=1)
    assert usual.code == 0, usual
    for times, cores in ((2, 2), (2, 4), (3, 64)):
        result = run(command, max(int(times * usual.peak) + 1, MIN_BUDGET), puzzle, cores)
        if result.code == 0:
            assert result.output == usual.output, result
        else:
            refused.append(f"{kind} needs {usual.peak:.0f} MB. On {cores} cores: {result.errors}")
assert not refused, "".join(refused)
