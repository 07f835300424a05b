# Every Loop on the Grid

`loops` helps you set Slitherlink puzzles. A solution is one closed loop along the grid's lines, and a clue says how many of its cell's sides the loop uses. The program chooses clues that leave just one loop, shows how much each clue matters, says how hard the puzzle is to solve by hand, and can make it easier.

It counts loops without listing them. A *sweep* crosses the grid one dot at a time, and builds a decision diagram: a graph in which each path is one loop. A *node* of that graph is a choice to draw or skip one edge, and is shared by all the loops that can go on from there in the same ways.

## Set a puzzle
Build the program, and ask for a puzzle of 4 rows and 4 columns. The same seed always gives the same puzzle, and if you leave it out you get a fresh one.

    $ stet build -o tmp/loops
    $ tmp/loops make 4 4 --seed 3
    # seed: 3
    # loops at first: 9,349
    #
    # row  column  clue  loops left  loops without it
    #   1       4     0       1,534                24
    #   2       4     2         358                 4
    #   4       4     1          80                 6
    #   4       1     3          22                 4
    #   1       1     3           6                 5
    #   1       3     2           2                 3
    #   2       1     2           1                 2
    #
    # ┌───────┐   ·   ·
    # │ 3     │ 2   0
    # └───┐   └───┐   ·
    #   2 │       │ 2
    # ·   │   ·   └───┐
    #     │           │
    # ┌───┘   ┌───────┘
    # │ 3     │     1
    # └───────┘   ·   ·

    3 . 2 0
    2 . . 2
    . . . .
    3 . . 1

`make` picks a loop, keeps adding the clue that leaves the fewest loops, and then drops any clue that has become spare. The table shows the count after each clue was added, and the count if only that clue is taken out of the finished puzzle.

The last four lines are the puzzle. It has a line for each row, with a digit from 0 to 4 for a clue and a period for an empty cell. Spaces and blank lines are ignored, and `#` starts a comment, so the other commands can read this whole output. They read the file that you name, or else standard input.

A *draft* is a puzzle that you have begun, and which may still have many loops. `finish` does what `make` does, starting from your draft:

    $ printf '3...\n..0.\n....\n' | tmp/loops finish --seed 1

To explore a draft first, use `count` for its numbers of loops and nodes, `solve` to draw one loop, or `weigh` to count the loops that there would be without each clue.

## Grade it
Having one loop doesn't make a puzzle fair, so `grade` solves it as a person would. A *round* marks every edge that a clue, a dot or the need for one loop forces. When that stalls, it guesses at an edge, and follows the guess for a few rounds to see whether it goes wrong. A puzzle's *depth* is how many rounds you have to be willing to follow a guess for.

    $ tmp/loops make 4 4 --seed 3 | tmp/loops grade
    depth: 1
    depth  open edges
        0          24
        1           0

Here a depth of 0 leaves 24 edges undecided, and a depth of 1 solves the puzzle. If no depth does, it prints `depth: none`.

## Ease it
`ease` keeps your clues, and adds more until the puzzle is no deeper than you ask. Its table shows how many edges would stay undecided without each new clue.

    $ tmp/loops make 4 4 --seed 3 | tmp/loops ease --depth 0
    # depth: 0
    #
    # row  column  clue  open without it
    #   1       2     2               18
    #   3       1     2               10
    #   3       4     3                7

    3 2 2 0
    2 . . 2
    2 . . 3
    3 . . 1

To keep `make`, `finish` or `ease` from adding certain digits, give it `--without 0` or `--without 03`. It refuses if the other digits aren't enough.

## Limits
- **The narrow side decides what's practical.** Time and memory grow about threefold with each cell across it. On four cores, `make` takes under a second at 12 by 12, and about 12 seconds and 1.5 GB at 15 by 15. The narrow side can have up to 20 cells, but near that size a draft needs plenty of clues, spread evenly. Grids that are thousands of cells long can be slow too, especially to ease.
- **A run is refused if it outgrows its memory budget.** That's 4096 megabytes, unless you give another with `--memory N`. If `make` tells you to try more clues, write them in a draft and give it to `finish`.
- **`weigh` and `finish` can outgrow the budget where `count` doesn't,** even on well-clued drafts of 17 by 17 and up. A small loop in a field of zeros is especially costly to finish. A tight budget can also slow a run down.
- **Some damage to a file can't be noticed.** Two saved outputs in one file are refused, because the second begins with `# seed:` or `# depth:`. Puzzles that are joined without such a line are read as one taller puzzle, and one that has lost a row is read as a shorter one.

## What is proved
These hold for every size of grid. A solution is defined in src/rules.stet.
- A finished puzzle has exactly one solution, which meets all of your draft's clues. This is checked on every run by a separate counter, `recount`, which is proved to give the true count, up to 2^64 - 1.
- The loop that `solve` draws is a solution, because that is checked on every run.
- Adding a clue never raises the number of solutions, and turning a puzzle to sweep it from another side doesn't change that number.
- An eased puzzle keeps all of your clues and gains no solution. It keeps the loop that was found for your puzzle, because that is checked on every run.
- No clue that is added has a digit that `--without` bars.

The proofs don't rule out a refusal or a crash, and they don't cover reading your input or printing the answer.

## What is only tested
- The printed counts and weights are the true ones. A sweep's single steps and most of its arithmetic are proved, but its shortcuts aren't. It is compared with published counts, with slow and plain versions, and with `recount`.
- Each clue that `make` or `finish` adds is the allowed one that leaves the fewest loops, and a seed repeats its puzzle on any number of cores.
- A finished puzzle has no spare clue. Every run checks this, but with the unproved weights.
- Grades are right, `grade` and `ease` accept just the puzzles that have one loop, and an eased puzzle is easy enough and needs each new clue. These are compared with a plain solver, on small grids.
- A run keeps close to its budget, and is answered if it needs under half of that on one core. This has only been tried on a machine with four cores.
- Puzzles are read and printed correctly, and each refusal gives the right reason and advice.

## Working on the program
Start at src/main.stet, and follow a command through src/commands.stet to src/report.stet. Each file begins by saying what it is for. NOTES.md has the exact rules, including those for solving by hand and the exit codes.

Each module's tests are beside it, src/end_to_end/ tests whole commands, and the scripts in test/ try the built program on large grids. To check a change, run `stet prove --thorough` and then `stet test --thorough --scripts`.
