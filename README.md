# Every Loop on the Grid

`loops` counts and sets Slitherlink puzzles. A solution is one closed loop along the grid's lines, and a clue says how many of its cell's sides the loop uses. The command stores all of a puzzle's loops in one zero-suppressed decision diagram, so it counts them exactly without listing them. To set a puzzle, it picks a loop, keeps adding the clue that leaves the fewest loops, and then drops any clue that has become spare. It can also say how hard a puzzle is to solve by hand, and ease it.

    stet build -o tmp/loops
    tmp/loops make 4 4 --seed 3

    # seed: 3
    # loops at first: 9,349
    #
    # row  column  clue  loops left  loops without it
    #   1       4     0       1,534                24
    #   2       4     2         358                 4
    #   4       4     1          80                 6
    #   4       1     3          22                 4
    #   1       1     3           6                 5
    #   1       3     2           2                 3
    #   2       1     2           1                 2
    #
    # ┌───────┐   ·   ·
    # │ 3     │ 2   0
    # └───┐   └───┐   ·
    #   2 │       │ 2
    # ·   │   ·   └───┐
    #     │           │
    # ┌───┘   ┌───────┘
    # │ 3     │     1
    # └───────┘   ·   ·

    3 . 2 0
    2 . . 2
    . . . .
    3 . . 1

The table has the clues in the order that they were added. "Loops left" is the count after each one, and "loops without it" is the count if only that clue is taken out of the finished puzzle.

| Command | What it does |
|-|-|
| `make ROWS COLUMNS [--seed N] [--without DIGITS]` | Sets a puzzle on a blank grid |
| `finish [FILE] [--seed N] [--without DIGITS]` | Sets a puzzle, starting from your own clues |
| `count [FILE]` | Counts a puzzle's loops, and the nodes of their diagram |
| `solve [FILE]` | Draws one of its loops |
| `weigh [FILE]` | Counts the loops that there would be without each clue |
| `grade [FILE]` | Says how hard a puzzle is to solve by hand |
| `ease [FILE] --depth D [--without DIGITS]` | Adds clues until it's no harder than that |

A puzzle has a line for each row, with a digit from 0 to 4 for a clue and a period for a cell that has none. Spaces and blank lines are ignored, and `#` starts a comment. A line may end with a newline, a carriage return, or the two together (CR LF). With no file, standard input is read.

A file holds one puzzle. A line that begins `# seed:` or `# depth:`, as a saved puzzle does, is refused as the start of a second one if it has rows both before and after it. Puzzles that are joined without such a line can't be noticed, and nor can a lost row: they're read as a taller or a shorter puzzle.

    printf '3...\n..0.\n....\n' | tmp/loops weigh
    printf '3...\n..0.\n....\n' | tmp/loops finish
    tmp/loops make 7 7 | tmp/loops solve

It exits with 1 if the puzzle can't be solved, finished, graded or eased, or outgrows the memory budget, with 2 for bad input, and with 3 if output was lost. It exits with 141 if a pipe's reader goes away, and with 102 if the system refuses it memory, a thread or enough open files. If the system's memory runs out in the middle of the work, the message is the runtime's own, and has a trace.

## How hard a puzzle is
Having one loop doesn't make a puzzle fair. `grade` solves it as a person would, by marking open edges as lines or crosses. A *round* makes all of these marks at once:
- A clue that has all its lines crosses its other sides. One that needs all its open sides draws them.
- A dot with two lines crosses its other edges. A dot's last open edge is drawn if the dot has one line, and crossed if it has none.
- An edge is crossed if it would close a *false* loop: one that fails a clue, or leaves out a line.
- Once a loop is closed, every open edge is crossed.

A *trial* supposes a mark, and makes up to D rounds. If the marks break, the edge gets the other mark. They break if a clue has too many lines or crosses, a line branches or comes to a dead end, a false loop is closed, every edge is crossed, or a round marks an edge both ways. Solving *at depth D* repeats rounds and such trials until nothing changes. A puzzle's *depth* is the least D that leaves no edge open.

    tmp/loops make 4 4 --seed 3 | tmp/loops grade

    depth: 1
    depth  open edges
        0          24
        1           0

If no depth succeeds, it prints `depth: none` and exits with 0. The table then ends at the first depth that no greater one improves on.

`ease` keeps adding the clue that leaves the fewest edges open at depth D (the first in reading order, if there's a tie). Then it drops any of those that it can do without, in the order that they were added. The given clues all stay, so unlike a finished puzzle, an eased one may have clues that its count doesn't need. If a clue in every cell isn't enough, it exits with 1. It only suggests a larger depth if one would do, and otherwise says that no depth is enough.

    tmp/loops make 4 4 --seed 3 | tmp/loops ease --depth 0

    # depth: 0
    #
    # row  column  clue  open without it
    #   1       2     2               18
    #   3       1     2               10
    #   3       4     3                7

    3 2 2 0
    2 . . 2
    2 . . 3
    3 . . 1

The first line has the result's own depth, which may be less than D. The table has the added clues, each with the edges that are left open at depth D without it. Both commands refuse a puzzle that doesn't have exactly one loop.

## A puzzle without zeros
With `--without DIGITS`, `make`, `finish` and `ease` never add a clue that has one of those digits, and choose among the other empty cells as usual. DIGITS is one or more of 0 to 4, as in `--without 0` or `--without 03`. A seed picks the same loop either way, and your own clues are treated as usual, whatever their digits.

`make 4 5 --seed 32` ends with the puzzle on the left, and `make 4 5 --seed 32 --without 0` with the one on the right:

    . . 3 . 3        3 . 3 . 3
    3 . . . 2        3 . . . .
    2 0 0 . .        . . . . .
    . . . 1 .        . 1 . 1 3

The other clues may not be enough to single out the seed's loop, or to reach the depth. The command then prints no puzzle, and exits with 1. `make` and `finish` give the seed, so that you can try the same loop with fewer digits barred. For `make 10 10` with the seeds 1 to 100, none was refused without 0s, 17 were without 3s, and 52 without both.

On a large grid, `make` takes about twice as long without 0s, and three times without 0s and 3s. If most digits are barred, finding that the rest aren't enough can take three times the usual memory.

## The memory budget
Every command takes `--memory N`, a budget of 64 to 1048576 megabytes (of 2^20 bytes). The default is 4096. A run that outgrows it prints nothing on standard output, and exits with 1:

    tmp/loops make 20 20 --memory 200
    loops: this needs more than 200 MB of memory. Try more clues, a smaller grid or a larger --memory

A second thread looks at the process's resident memory every millisecond, so a run overshoots a little. With budgets of 64 to 4096, over all the commands, the most that was measured is 15 MB over. It was 25 MB with up to 32 runs competing for four cores. A budget that's more than the machine has doesn't protect it.

What a run *needs* is what it holds on one core. If that's under half the budget, it's answered on any number of cores. Large jobs only run side by side while they fit in the other half, and one that doesn't is started again beside fewer others, or alone. So a tight budget can make a run about as slow as on one core, and a refusal slower too. On four cores, a budget of eight times the need was enough for full speed in every run that was measured.

## How large a grid
Time and memory grow about threefold with each cell across the grid's narrow side. These are for blank grids, on four cores. They took over twice as long when the machine was busy.

| Grid | Loops | Nodes | `count` | `make` |
|-|-|-|-|-|
| 7 by 7 | 603,841,648,931 | 22,273 | 0.001 s | 0.003 s |
| 10 by 10 | 9.9 × 10^23 | 807,479 | 0.006 s | 0.02 s, 12 MB |
| 12 by 12 | 3.7 × 10^34 | 8.4 million | 0.05 s, 19 MB | 0.26 s, 70 MB |
| 13 by 13 | 3.8 × 10^40 | 27 million | 0.15 s, 51 MB | 0.8 s, 170 MB |
| 15 by 15 | 1.2 × 10^54 | 269 million | 1.5 s, 390 MB | 12 s, 1.5 GB |

If two of the first clues tie, `make` takes about half as much time and memory again.

The narrow side can be up to 20 cells, which is as many as fit in the sweep's word. Near that size, only a puzzle with plenty of clues is practical, and the time depends on where its gaps are. These are the ranges for several drafts of each size, with clues in half of their cells.

| Draft | Command | Time | Most memory |
|-|-|-|-|
| 15 by 15, 14 by 24 | `weigh` | 0.007 to 0.16 s | 80 MB |
| 15 by 15, 14 by 24 | `finish` | 0.03 to 0.3 s | 180 MB |
| 17 by 17, 20 by 20 | `count`, `solve` | 0.003 to 0.13 s | 140 MB |

`weigh` and `finish` may outgrow the budget where `count` doesn't, even on ordinary, well-clued drafts of 17 by 17 and up. The one in test/cores.py has a clue in every cell, and is counted at once. `finish` needs 2 GB for it, and takes about 25 s, or 10 s with `--memory 16384`.

For `finish`, the gaps that count include those left by the clues that it drops. A small loop in a field of zeros takes 8 s and 1 GB at 14 by 14, even with a clue in every cell, and isn't practical at 20 by 20. If the picked loop has a twin (another loop with the same clue in every cell), `finish` can take five to ten times as long as usual.

A draft can be ten or a hundred times easier from one side than from another. If it has clues and is over 12 cells wide, `count`, `solve` and `finish` estimate the work from each side, and turn it if that looks worthwhile. Everything is printed the way round that it was given, but the number of nodes, the loop that's drawn and a seed's puzzle depend on the side. The same draft always gets the same one.
- The first draft in test/sides.py, which is 20 by 20, takes over 7 GB from the top. It's answered in 0.5 to 0.9 GB and under 2 s, whichever way round it lies.
- The best side isn't always found. Of 120 generated drafts, 20 took under half the memory for being turned, and the worst took a quarter more. One that was built to mislead the estimates took twice the time.
- The estimates take up to 0.06 s, and about 0.2 s more in a sweep of a second or so. The quickest drafts skip them.
- A grid that isn't square is only swept from one of its two narrow ends. And some drafts have no easy side, such as a lone 4 in the middle of a 20 by 20 grid.

On a very long grid, the time for `weigh`, `finish` and `make` grows with the square of the length. So does the memory for `solve`, if there are few clues.

On about a hundred finished 20 by 20 puzzles, `grade` typically took 0.02 s and `ease` 0.1 s. The slowest took 0.6 s and 0.5 GB. They only sweep a puzzle if no depth solves it, to count its loops, so a lone 4 is no trouble. On a long grid, the time for `ease` grows with the cube of the length: at depth 1, it's 1 s for a finished 10 by 100 puzzle, and 20 s for 2 by 1,000. `grade` takes 0.02 s on either, but is slower if its trials run the whole length of the grid. One draft of 2 by 3,006 took 4 s.

## What's proved
A *solution* is one closed loop, with no branches or stray pieces, that meets every clue (src/rules.stet). A puzzle's *true count* is the number of its solutions.

The proofs cover every size of grid, but they all leave out three things, which are only tested:
- **That the printed counts are the true ones.** They come from a fast sweep, which isn't proved to put just the puzzle's loops in its diagram.
- **That you get an answer.** No proof rules out a refusal or a panic.
- **Input and output:** reading the puzzle and the options, passing them to the proved code, and printing what it returns.

These are proved:
- **A finished puzzle has exactly one solution,** which meets all of your draft's clues, even those that were dropped. This holds because it's checked on every run, with a separate counter, `recount`.
- **`recount` gives the true count,** or 2^64 - 1 if the count is larger.
- **The loop that `solve` draws is a solution,** because that's checked on every run.
- **Adding a clue never raises the true count.** Turning a puzzle to sweep it from another side doesn't change it.
- **An eased puzzle keeps all of your clues, and gains no solution.** Its list of added clues has just the new ones. It keeps the loop that was found for your puzzle, because that's checked on every run. That your puzzle had no other loop is only tested.
- **No clue that's added has a digit that `--without` bars,** not even one that's later dropped. If a finished or eased puzzle has such a clue, you gave it in that cell.

So are these parts of jobs that are otherwise only tested:
- **Sweeping.** The steps from dot to dot accept every solution, and nothing else. Reusing a step wherever the lines near its dot are alike is safe, and so is the looking ahead that `recount` does. The fast sweep's further shortcuts aren't proved.
- **Counting.** A diagram's paths are added up exactly, however many there are, for `count` and for the total in `weigh`. For `solve`, `make` and `finish`, only each step from one line of dots to the next is proved.
- **Weighing.** The sums for each clue's weight are exact, up to 2^64 - 1. It isn't proved that the right numbers are added, or that a larger weight is right.
- **Turning.** If a puzzle has no clues, or its narrow side is at most 12 cells, no turn is chosen for `count`, `solve` or picking a loop.
- **Solving by hand.** The rules for a dot and for a clue never rule out a solution, given the right numbers of lines and open edges. Keeping those numbers, the rules about closed loops and the trials aren't proved. So neither is a grade, or that an eased puzzle is easy enough.

## What's checked on every run
- A loop that's picked or drawn has to be a solution. If the draft was turned, the loop is checked once it's turned back, against the clues as they were given. It's followed by the proved steps, and also walked by code that doesn't use them.
- A finished puzzle is only printed if `recount` finds one loop, and `weigh` finds more without each clue. That second half rests on `weigh`, so it isn't proved that a puzzle has no spare clue.
- The count mustn't rise as `make` or `finish` adds a clue.
- Every mark that's kept in grading a puzzle has to be true of its loop. That loop is found with the help of the marks, so this wouldn't catch a wrong mark that hid a second loop. `ease` grades both the given puzzle and the result.
- An eased puzzle is only printed if its depth is at most D, and solving leaves an edge open without each added clue. That rests on the hand solver.

## What's only tested
- **The fast sweep's diagram holds every loop once, and nothing else,** so that the printed counts and weights are the true ones. Its tables of steps, its merging, its shared blank lines and the rest of the lookahead aren't proved. It's compared with:
  - a plain search, on grids of up to 4 by 4, and the published counts up to 11 by 11;
  - a plain sweep (src/plain.tests), on generated puzzles of up to about 6 by 6;
  - `recount`, on generated puzzles 7 to 20 wide (src/wide.tests): their counts, every weight, each clue that's added, and about a dozen of the clues that `finish` keeps or drops;
  - saved outputs, for a few large puzzles.
- Each clue that's added is the most telling of those allowed, and a seed repeats its puzzle.
- Just the loops that have twins are passed over, and a draft that has loops is only refused if they all have twins, or the picked one needs a barred clue.
- With `--without`, a seed picks the same loop, and the option only causes a refusal if all the allowed clues together aren't enough.
- src/rules.stet has the rules of Slitherlink. The code that's proved to follow it agrees with the plain search on every drawing of a few small grids, and with the plain sweep on puzzles up to 20 wide.
- A good side is chosen, the same one on any number of cores, and added clues are listed in the draft's own rows and columns.
- **Grades and added clues follow the rules for solving by hand.** Marks, rounds, trials, tables and eased puzzles are compared with a plain solver (src/by_hand.tests), on generated puzzles of up to 6 by 6. It also confirms larger eased ones, up to 7 by 9.
- `grade` and `ease` accept just the puzzles that have one loop. If solving by hand succeeds, they take that to show that there's no other.
- Turning or mirroring a puzzle doesn't change its grade.
- A run keeps to its memory budget, and gives either its usual answer or just the refusal.
- A run that needs under half its budget is answered on more cores too. That rests on each job's estimate of its own memory, and has only been tried on a machine with four.
- A refusal gives the seed that it blames, and doesn't suggest a larger depth if none would do, or more clues if every cell has one.
- With few open files allowed, a run ends as usual or exits with 102. Limits on address space were only tried by hand.
- Reading a puzzle, and printing puzzles, pictures and numbers.

## The code
| File in src/ | What it has |
|-|-|
| frontier.stet | The pairing of loose ends and what the clues still need, in one word, and the step across a dot |
| crossing.stet, sweep.stet | Taking many frontiers across a dot, and the sweep that builds a diagram that way |
| lookahead.stet, way_sets.stet, short_loops.stet | Ruling out steps that the clues ahead won't allow |
| diagram.stet, numbering.stet | The diagram, which is stored as a layer for each dot, and merging its nodes |
| counting.stet | Exact counts, and finding a loop by its rank |
| weighing.stet | Weighing many clues in one sweep |
| turning.stet | Choosing the side to sweep a puzzle from |
| setter.stet | Picking a loop, and adding and dropping clues |
| twins.stet | Passing over the loops that no clues can single out |
| remaining.stet, boundary.stet | Editing the diagram as clues are added |
| screening.stet, estimates.stet, odds.stet | Finding the most telling clue: bounds, then quick estimates, then the sums that settle a tie |
| rivals.stet | Whether a clue is spare |
| marks.stet, solving.stet | Solving by hand: marks, rounds and a trial, and then all the trials at a depth |
| grading.stet, easing.stet | Finding a puzzle's depth, and adding clues to lower it |
| grid.stet, puzzle.stet, drawing.stet | Geometry, puzzles as text, and pictures |
| main.stet, report.stet | The command line and the output |
| budget.stet, sharing.stet | Watching a run's memory, and running only as many jobs at once as fit in it |
| recount.stet, capped.stet | The small, proved counter that confirms a finished puzzle, and counting in one word |
| rules.stet, enclosure.stet | For proofs only: what a solution is, and how it divides the cells |
| proofs/ | The lemmas. Each file is a part of the module that it names |
