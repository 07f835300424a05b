# Every Loop on the Grid

`loops` counts and sets Slitherlink puzzles. A solution is one closed loop along the grid's lines, and a clue says how many of its cell's sides the loop uses. The command stores all of a puzzle's loops in one zero-suppressed decision diagram, so it counts them exactly without listing them. To set a puzzle, it picks a loop, keeps adding the clue that leaves the fewest loops, and then drops any clue that has become spare.

    stet build -o tmp/loops
    tmp/loops make 4 4 --seed 3

    # seed: 3
    # loops at first: 9,349
    #
    # row  column  clue  loops left  loops without it
    #   1       4     0       1,534                24
    #   2       4     2         358                 4
    #   4       4     1          80                 6
    #   4       1     3          22                 4
    #   1       1     3           6                 5
    #   1       3     2           2                 3
    #   2       1     2           1                 2
    #
    # ┌───────┐   ·   ·
    # │ 3     │ 2   0
    # └───┐   └───┐   ·
    #   2 │       │ 2
    # ·   │   ·   └───┐
    #     │           │
    # ┌───┘   ┌───────┘
    # │ 3     │     1
    # └───────┘   ·   ·

    3 . 2 0
    2 . . 2
    . . . .
    3 . . 1

The table has the clues in the order that they were added. "Loops left" is the count after each one, and "loops without it" is the count if only that clue is taken out of the finished puzzle.

| Command | What it does |
|-|-|
| `make ROWS COLUMNS [--seed N]` | Sets a puzzle on a blank grid |
| `finish [FILE] [--seed N]` | Sets a puzzle, starting from your own clues |
| `count [FILE]` | Counts a puzzle's loops, and the nodes of their diagram |
| `solve [FILE]` | Draws one of its loops |
| `weigh [FILE]` | Counts the loops that there would be without each clue |

A puzzle has a line for each row, with a digit from 0 to 4 for a clue and a period for a cell that has none. Spaces and blank lines are ignored, and `#` starts a comment. With no file, standard input is read.

    printf '3...\n..0.\n....\n' | tmp/loops weigh
    printf '3...\n..0.\n....\n' | tmp/loops finish
    tmp/loops make 7 7 | tmp/loops solve

It exits with 1 if the puzzle can't be solved or finished, with 2 for bad input, and with 3 if output was lost.

## How large a grid
Time and memory grow about threefold with each cell across the grid's narrow side. These are for blank grids, on four cores.

| Grid | Loops | Nodes | `count` | `make` |
|-|-|-|-|-|
| 7 by 7 | 603,841,648,931 | 22,273 | under 0.1 s | under 0.1 s |
| 10 by 10 | 9.9 × 10^23 | 807,479 | 0.2 s | 0.3 s, 55 MB |
| 12 by 12 | 3.7 × 10^34 | 8.4 million | 0.6 s, 150 MB | 5 s, 470 MB |
| 13 by 13 | 3.8 × 10^40 | 27 million | 3 s, 450 MB | 20 s, 1.8 GB |
| 15 by 15 | 1.2 × 10^54 | 269 million | 35 s, 4.5 GB | not tried |

The narrow side can be up to 20 cells, which is as many as fit in the sweep's word. Near that size, only a puzzle with plenty of clues is practical: one of 20 by 20 with clues in 45% of its cells was counted in 2 s. Nothing stops a blank one from running until memory is gone.

## What's proved
- A step of the sweep leaves its dot with two lines or none, counting those that the frontier (the word of loose ends) brings to it.
- A step only closes a loop if the frontier holds that path's two ends and nothing else.
- Each addition of one word of a count is exact, with its carry.

Those are about single steps. That the frontier stays true to the drawing, that no good step is refused and that the steps add up to the right count are only tested.

## What's checked on every run
- A loop that's picked or drawn is walked, to see that it's one closed loop that meets the clues.
- A finished puzzle is counted again, as it is and without each clue. It's only printed if the first count is 1 and the others are higher.

## What's only tested
- The diagram holds every loop once, and nothing else. It's compared with a plain search on grids of up to 4 by 4, and its counts with the published ones up to 11 by 11.
- Adding a clue never raises the count.
- Each clue that's added is the most telling, and a seed repeats its puzzle.

## The code
| File in src/ | What it has |
|-|-|
| frontier.stet | The pairing of loose ends and what the clues still need, in one word, and the step across a dot |
| sweep.stet, diagram.stet, numbering.stet | The sweep, the diagram that it builds, and the hash table that merges for both |
| counting.stet | Exact counts, and finding a loop by its rank |
| odds.stet | How telling each clue would be, without a sweep for each |
| setter.stet | Picking a loop, and adding, dropping and weighing clues |
| grid.stet, puzzle.stet, drawing.stet | Geometry, puzzles as text, and pictures |
| main.stet, report.stet | The command line and the output |
