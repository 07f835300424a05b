#!/usr/bin/env python3
# Large puzzles are set and eased without some digits, just if the other clues are enough.
from printed import read_count, read_ease, read_finish, read_grade
from program import answer, expect_refusal, run
from puzzles import grid

ALLOWED = "the clues that --without allows"


def has_one_loop(puzzle):
    return read_count(answer("count", puzzle)).loops == 1


def depth_of(puzzle):
    return read_grade(answer("grade", puzzle)).depth


def puzzle_from(command, draft=""):
    output = answer(command, draft)
    assert answer(command, draft, cores=1) == output
    assert has_one_loop(output)
    return output


def expect_none_barred(digits, added, clues):
    used = {entry.clue for entry in added.values()} | set(clues.values())
    assert added and not any(str(clue) in digits for clue in used), used


# Returns false if the seed's loop needs a barred clue.
def make_and_ease(rows, columns, seed, digits):
    make = f"make {rows} {columns} --seed {seed}"
    usual = read_finish(answer(make))
    allowed = {cell: clue for cell, clue in usual.sides.items() if str(clue) not in digits}
    fullest = grid(rows, columns, allowed)
    if not has_one_loop(fullest):
        reason = f"{ALLOWED} can't single out this seed's loop (--seed {seed})"
        refused = run(f"{make} --without {digits}")
        expect_refusal(refused, f"{reason}. Try another --seed, or fewer digits")
        return False

    made = puzzle_from(f"{make} --without {digits}")
    finished = read_finish(made)
    expect_none_barred(digits, finished.history, finished.clues)
    assert (finished.seed, finished.loops_at_first) == (usual.seed, usual.loops_at_first)
    assert finished.sides == usual.sides and len(usual.sides) == rows * columns

    # It can be made just as easy as the puzzle that has every allowed clue.
    least = depth_of(fullest)
    eased = puzzle_from(f"ease --depth {least} --without {digits}", made)
    hints, clues = read_ease(eased)
    expect_none_barred(digits, hints, clues)
    assert depth_of(eased) == least
    refused = run(f"ease --depth {least - 1} --without {digits}", puzzle=made)
    expect_refusal(refused, f"{ALLOWED} aren't enough. Try a larger --depth, or fewer digits")
    return True


assert make_and_ease(13, 13, seed=1, digits="0")
assert not make_and_ease(12, 12, seed=1, digits="03")
assert make_and_ease(12, 12, seed=2, digits="03")
assert make_and_ease(6, 100, seed=1, digits="0")

refused = run("ease --depth 999999 --without 0123", puzzle=answer("make 10 10 --seed 5"))
expect_refusal(refused, f"no depth is enough with {ALLOWED}. Try fewer digits")
