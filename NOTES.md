# Notes

## What must always hold
1. A count is exact, however large it is. It includes, once, each closed loop that has no branches or stray pieces and meets every clue, and it includes no other drawing.
2. Adding a clue never raises the count.
3. A finished puzzle has exactly one loop, and no spare clue: removing any of them raises the count.
4. The same input and seed give the same output, on any number of cores.
5. A puzzle gets the same answer with any of the three line endings, and a mistake the same line number.
6. Whichever way round the work is done, the loop that's drawn meets the draft's clues as they were given.
7. With `--without`, a seed picks the same loop, from the same number of loops. No clue that's added has a barred digit, not even one that's later dropped.
8. The memory budget decides only whether an answer is given, never what it is, and a refused run prints no part of one. The budget counts all that the process has resident, including its input, and no run holds more than twice its budget, plus 100 MB. A run that holds under half of its budget on one core is never refused, on any number of cores. One that holds more may be answered one time and refused another.
9. Every mark that solving by hand keeps is true of the puzzle's loop.
10. Turning or mirroring a puzzle never changes its grade.
11. An eased puzzle has all of the given clues and the same single loop. It succeeds at the depth that was asked for, and needs each added clue for that.

## Other rules
### Reading and printing
- A byte-order mark at the start of a puzzle is ignored. Anywhere else outside a comment, it's a bad cell.
- Only a line that begins with exactly `# seed:` or `# depth:` can start a second puzzle, so an indented one doesn't. If there are several between two rows, the refusal names the first.
- `--depth` has no upper limit, even if it's too large for a word.
- If `--without` is given more than once, all of the digits are barred.
- Rows and columns are counted from 1 in the output.
- A number of open edges has commas, as other counts do. A depth has none, so that it can be given to `--depth`.

### Counting and setting
- A drawing with no lines isn't a loop, so a grid of zeros has none. `count` and `weigh` succeed on a puzzle with no loops, and print 0.
- Some loops have a twin with the same clue in every cell, and no puzzle can single those out. Each loop is equally likely to be picked, and if it has a twin, the next loop in the diagram that has none is used. `finish` exits with 1 if only twins meet its clues.
- The most telling clue is the one that leaves the fewest loops, of those that are true of the picked loop and aren't barred. Clues are ranked in floating point, so if two tie to within rounding, either may be added, though always the same one for a given seed.
- `finish` drops the setter's own clues too if they're spare. It tries the added clues first.
- A 1 by 1 grid has only one loop, so its finished puzzle has no clues.

### Refusals
- If the clues that `--without` allows can't single out the seed's loop, `make` and `finish` exit with 1. They don't try another seed, even if that one was fresh.
- A refusal's advice depends on its cause:
  - Another seed or a larger budget may be suggested without knowing that it will succeed.
  - A refusal for memory suggests more clues just for `make`, or for a puzzle that has been read and has an empty cell. So it doesn't if the input itself is too large.
  - `ease` suggests a larger `--depth` just if some depth would do with the same digits. It then suggests fewer digits too, if a clue in every cell would do at the depth that was asked for. If no depth would do, it says "no depth is enough", and suggests fewer digits just if `--without` was given.
- A run whose memory can't be watched exits with 102, however little it needs, and so does one that's allowed too few open files to read its puzzle.
- Each dot's nodes are numbered within a 32-bit word. A diagram that needs about 2^31 at one dot (2^29 for `weigh` and `finish`) is refused with exit code 1, and `make` refuses a side of 2^31 or more.
