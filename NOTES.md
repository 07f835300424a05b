# Notes

## Open questions about the spec
- **Which puzzle?** The spec doesn't name it. It's taken to be Slitherlink: a loop joins neighboring dots, and a clue says how many of its cell's four sides the loop uses.
- **Which clue is "most telling"?** It's taken to be the one that leaves the fewest loops, of the clues that are true of the picked loop.
- **Should a twin be replaced at random?** The next loop without a twin stands in for it, so one loop gets all the seeds of a run of twins. On an 8 by 8 draft with just a diagonal of 2s, about one seed in ten gives the same puzzle. Picking again would be fair, but would change the puzzles of the seeds that land on a twin.
- **Is a proof of rule 5 worth the time?** It's checked on every run by `weigh`, which isn't proved. Checking it with the proved counter too makes `finish` 3 to 11 times slower on drafts 15 to 20 wide.
- **Should a puzzle that's too large for memory be refused?** The spec has no limit, so `make 20 20` or `make 1 2000000000` runs until memory is gone. A budget would stop those cleanly, but would need a size or an option.
- **Should a byte-order mark be ignored?** Some editors begin a file with one. It's refused, as a bad cell on line 1.

## What must always hold
1. Every drawing that's counted is one closed loop, with no branches or stray pieces, that meets every clue.
2. Every such loop is counted, once. A count is exact, however large it is.
3. Adding a clue never raises the count.
4. A finished puzzle has exactly one loop.
5. A finished puzzle has no spare clue: removing any of them raises the count.
6. The same seed gives the same puzzle.

## Other rules
- A drawing with no lines isn't a loop, so a grid of zeros has a count of 0.
- Some loops have a twin with the same clue in every cell, and no puzzle can single those out. Each loop is equally likely to be picked, and if it has a twin, the next loop in the diagram that has none is used. `finish` exits with 1 if only twins meet its clues.
- `finish` drops the setter's own clues too if they're spare, since rule 5 asks for that. It tries the added clues first.
- Clues are ranked in floating point. If two would leave the same share of the loops, to within rounding, either may be added, though always the same one for a given seed. Printed counts are never rounded.
- A 1 by 1 grid has only one loop, so its finished puzzle has no clues.
- `count` and `weigh` succeed on a puzzle with no loops, and print 0.
- Rows and columns are counted from 1 in the output.
- Each dot's nodes are numbered within a 32-bit word. A diagram that needs about 2^31 at one dot (2^29 for `weigh` and `finish`) is refused with exit code 1, and `make` refuses a side of 2^31 or more.
