# Writes and reads puzzles. A cell is a (row, column), counted from 0.

# This has a clue in every cell, and is counted at once. On one core, `finish` needs 2,016 MB for it.
HALF_ENCLOSED = """\
00000000000000000
00000000000000000
00000001110000010
00001012231000231
00113222210111311
01321122102231221
02222131022220221
13123122222202212
03112102122113002
13022233321323112
13220020111212122
22121232232223323
33222111212322122
11222232321103222
22222321222113223
22322221112312112
32122221223223333
"""


def grid(rows, columns, clues={}):
    return "".join(
        "".join(str(clues.get((row, column), ".")) for column in range(columns)) + "\n"
        for row in range(rows)
    )


def all_eight_ways(puzzle):
    rows = puzzle.split()
    for _ in range(4):
        rows = ["".join(column) for column in zip(*reversed(rows))]
        yield "\n".join(rows)
        yield "\n".join(reversed(rows))


def clues_of(puzzle):
    return {
        (row, column): int(clue)
        for row, cells in enumerate(puzzle.replace(" ", "").split())
        for column, clue in enumerate(cells)
        if clue != "."
    }
