# Notes

## Open questions about the spec
- **Which puzzle?** The spec doesn't name it. It's taken to be Slitherlink: a loop joins neighboring dots, and a clue says how many of its cell's four sides the loop uses.
- **Which clue is "most telling"?** It's taken to be the one that leaves the fewest loops, of the clues that are true of the picked loop.

## What must always hold
1. Every drawing that's counted is one closed loop, with no branches or stray pieces, that meets every clue.
2. Every such loop is counted, once. A count is exact, however large it is.
3. Adding a clue never raises the count.
4. A finished puzzle has exactly one loop.
5. A finished puzzle has no spare clue: removing any of them raises the count.
6. The same seed gives the same puzzle.
