# Takes the program's output apart. A cell is a (row, column), counted from 0.
import re
from collections import namedtuple

from puzzles import clues_of

Counted = namedtuple("Counted", "loops nodes")

# The depth is None if no depth succeeds.
Graded = namedtuple("Graded", "depth open_by_depth")

# `history` has an Entry for each cell in the table, and `sides` is the picture's `sides_drawn`.
Finished = namedtuple("Finished", "seed loops_at_first history sides clues")
Entry = namedtuple("Entry", "clue is_given is_dropped")

# `hints` has a Hint for each cell in the table.
Eased = namedtuple("Eased", "hints clues")
Hint = namedtuple("Hint", "clue open_without")


def read_count(output):
    return Counted(*map(number, re.fullmatch("loops: (.*)\nnodes: (.*)\n", output).groups()))


def read_solve(output):
    _, *picture = output.splitlines()
    return sides_drawn(picture)


def read_grade(output):
    heading, _, *rows = output.splitlines()
    depth = labeled("depth", heading)
    open_by_depth = [number(edges) for _, edges in map(str.split, rows)]
    return Graded(None if depth == "none" else int(depth), open_by_depth)


# `make` prints the same.
def read_finish(output):
    ((seed, loops), table, picture), clues = paragraphs_and_clues(output)
    history = {
        cell: Entry(clue, left == "given", without == "dropped")
        for cell, clue, left, without in clue_rows(table)
    }
    seed, loops = int(labeled("seed", seed)), number(labeled("loops at first", loops))
    return Finished(seed, loops, history, sides_drawn(picture), clues)


def read_ease(output):
    (_, *tables), clues = paragraphs_and_clues(output)
    rows = clue_rows(tables[0]) if tables else []
    return Eased({cell: Hint(clue, number(edges)) for cell, clue, edges in rows}, clues)


# A count has to have its commas.
def number(text):
    value = int(text.replace(",", ""))
    assert text == f"{value:,}", text
    return value


def labeled(label, line):
    return re.fullmatch(f"{label}: (.*)", line)[1]


# A saved puzzle follows paragraphs of comments. Each is returned as its lines, without the #s. The
# third is a picture, which may have empty lines of its own.
def paragraphs_and_clues(output):
    comments, puzzle = output.split("\n\n")
    paragraphs = [[line[2:] for line in text.splitlines()] for text in comments.split("\n#\n", 2)]
    return paragraphs, clues_of(puzzle)


# Returns each row's cell, clue and other columns.
def clue_rows(table):
    rows = [
        ((int(row) - 1, int(column) - 1), int(clue), *others)
        for row, column, clue, *others in map(str.split, table[1:])
    ]
    assert len({cell for cell, *_ in rows}) == len(rows), table
    return rows


# Returns how many sides of each cell the pictured loop uses.
def sides_drawn(picture):
    width = len(picture[0])
    lines = [line.ljust(width) for line in picture]
    sides = {}
    for row in range(len(lines) // 2):
        for column in range(width // 4):
            y, x = 2 * row + 1, 4 * column + 2
            around = lines[y - 1][x] + lines[y + 1][x] + lines[y][x - 2] + lines[y][x + 2]
            sides[row, column] = 4 - around.count(" ")
    return sides
