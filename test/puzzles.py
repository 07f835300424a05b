# Writes and reads puzzles. A cell is a (row, column), counted from 0.


def grid(rows, columns, clues={}):
    return "".join(
        "".join(str(clues.get((row, column), ".")) for column in range(columns)) + "\n"
        for row in range(rows)
    )


def all_eight_ways(puzzle):
    rows = puzzle.split()
    for _ in range(4):
        rows = ["".join(column) for column in zip(*reversed(rows))]
        yield "\n".join(rows)
        yield "\n".join(reversed(rows))


def clues_of(puzzle):
    return {
        (row, column): int(clue)
        for row, cells in enumerate(puzzle.replace(" ", "").split())
        for column, clue in enumerate(cells)
        if clue != "."
    }
