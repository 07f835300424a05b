#!/usr/bin/env python3
# Large puzzles are set and eased without some digits, just if the other clues are enough.
import re

from program import answer, expect_refusal, run
from puzzles import grid

ALLOWED = "the clues that --without allows"


def added_digits(output):
    return set(re.findall(r"^# +\d+ +\d+ +(\d) ", output.split("\n#\n")[1], re.MULTILINE))


# Returns the clue that's true of the pictured loop, in every cell.
def every_clue(output, rows, columns):
    lines = [line[2:].ljust(4 * columns + 1) for line in output.split("\n#\n")[2].splitlines()]
    clues = {}
    for row in range(rows):
        for column in range(columns):
            y, x = 2 * row + 1, 4 * column + 2
            sides = lines[y - 1][x] + lines[y + 1][x] + lines[y][x - 2] + lines[y][x + 2]
            clues[row, column] = str(4 - sides.count(" "))
    return clues


def expect_answer(command, digits, puzzle=""):
    output = answer(command, puzzle)
    assert answer(command, puzzle, cores=1) == output
    assert added_digits(output) and not added_digits(output) & set(digits)
    assert not set(output.split("\n\n")[1]) & set(digits)
    assert answer("count", output).startswith("loops: 1\n")
    return output


def depth_of(puzzle):
    return int(answer("grade", puzzle).split()[1])


# Returns false if the seed's loop needs a barred clue.
def make_and_ease(rows, columns, seed, digits):
    make = f"make {rows} {columns} --seed {seed}"
    usual = answer(make)
    clues = every_clue(usual, rows, columns)
    allowed = {cell: clue for cell, clue in clues.items() if clue not in digits}
    fullest = grid(rows, columns, allowed)
    if not answer("count", fullest).startswith("loops: 1\n"):
        reason = f"{ALLOWED} can't single out this seed's loop (--seed {seed})"
        refused = run(f"{make} --without {digits}")
        expect_refusal(refused, f"{reason}. Try another --seed, or fewer digits")
        return False

    made = expect_answer(f"{make} --without {digits}", digits)
    assert made.splitlines()[:2] == usual.splitlines()[:2]
    assert every_clue(made, rows, columns) == clues

    # It can be made just as easy as the puzzle that has every allowed clue.
    least = depth_of(fullest)
    eased = expect_answer(f"ease --depth {least} --without {digits}", digits, made)
    assert depth_of(eased) == least
    refused = run(f"ease --depth {least - 1} --without {digits}", puzzle=made)
    expect_refusal(refused, f"{ALLOWED} aren't enough. Try a larger --depth, or fewer digits")
    return True


assert make_and_ease(13, 13, seed=1, digits="0")
assert not make_and_ease(12, 12, seed=1, digits="03")
assert make_and_ease(12, 12, seed=2, digits="03")
assert make_and_ease(6, 100, seed=1, digits="0")

refused = run("ease --depth 999999 --without 0123", puzzle=answer("make 10 10 --seed 5"))
expect_refusal(refused, f"no depth is enough with {ALLOWED}. Try fewer digits")
