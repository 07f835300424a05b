# Notes

## What must always hold
1. A count is exact, however large it is. It includes, once, each closed loop that has no branches or stray pieces and meets every clue, and it includes no other drawing.
2. Adding a clue never raises the count.
3. A finished puzzle has exactly one loop, and no spare clue: removing any of them raises the count.
4. The same input and seed give the same output, on any number of cores.
5. A puzzle gets the same answer with any of the three line endings (LF, CR LF or CR), and a mistake the same line number.
6. Whichever way round the work is done, the loop that's drawn meets the draft's clues as they were given.
7. With `--without`, a seed picks the same loop, from the same number of loops. No clue that's added has a barred digit, not even one that's later dropped.
8. The memory budget decides only whether an answer is given, never what it is, and a refused run prints no part of one. The budget counts all that the process has resident, including its input, and no run holds more than twice its budget, plus 100 MB. A run that holds under half of its budget on one core is never refused, on any number of cores. One that holds more may be answered one time and refused another.
9. Every mark that solving by hand keeps is true of the puzzle's loop.
10. Turning or mirroring a puzzle never changes its grade.
11. An eased puzzle has all of the given clues and the same single loop. It succeeds at the depth that was asked for, and needs each added clue for that.

## Other rules
### Reading and printing
- A byte-order mark at the start of a puzzle is ignored. Anywhere else outside a comment, it's a bad cell.
- A line that begins with exactly `# seed:` or `# depth:` is refused as a second puzzle if it has rows both before and after it. An indented one isn't. If there are several between two rows, the refusal names the first.
- `--depth` has no upper limit, even if it's too large for a word.
- `--without` takes one or more of the digits 0 to 4. If it's given more than once, all of the digits are barred. The setter's own clues are treated as usual, whatever their digits.
- Every command takes `--memory`, from 64 to 1048576 megabytes of 2^20 bytes.
- Rows and columns are counted from 1 in the output.
- A number of open edges has commas, as other counts do. A depth has none, so that it can be given to `--depth`.

### Counting and setting
- A drawing with no lines isn't a loop, so a grid of zeros has none. `count` and `weigh` succeed on a puzzle with no loops, and print 0.
- Some loops have a twin with the same clue in every cell, and no puzzle can single those out. Each loop is equally likely to be picked, and if it has a twin, the next loop in the diagram that has none is used. `finish` exits with 1 if only twins meet its clues.
- The most telling clue is the one that leaves the fewest loops, of those that are true of the picked loop and aren't barred. Clues are ranked in floating point, so if two tie to within rounding, either may be added, though always the same one for a given seed.
- `finish` drops the setter's own clues too if they're spare. It tries the added clues first.
- A 1 by 1 grid has only one loop, so its finished puzzle has no clues.
- If a draft has clues and its narrow side is over 12 cells, `count`, `solve` and `finish` may sweep it from another side. Everything is printed the way round that it was given, but the number of nodes, the loop that's drawn and a seed's puzzle depend on the side. The same draft always gets the same one.

### Solving by hand
- A round marks open edges as lines or crosses, by all of these rules at once:
  - A clue that has all its lines crosses its other sides. One that needs all its open sides draws them.
  - A dot with two lines crosses its other edges. A dot's last open edge is drawn if the dot has one line, and crossed if it has none.
  - An edge is crossed if it would close a false loop: one that fails a clue, or leaves out a line.
  - Once a loop is closed, every open edge is crossed.
- A trial supposes a mark, and makes up to D rounds. If the marks break, the edge gets the other mark. They break if a clue has too many lines or crosses, a line branches or comes to a dead end, a false loop is closed, every edge is crossed, or a round marks an edge both ways.
- Solving at depth D repeats rounds and such trials until nothing changes. A puzzle's depth is the least D that leaves no edge open. If there's none, `grade` still exits with 0, and its table ends at the first depth that no greater one improves on.
- `ease` keeps adding the clue that leaves the fewest edges open at depth D, or the first in reading order if there's a tie. Then it drops any of those that it can do without, in the order that they were added. It prints the result's own depth, which may be less than D.

### Refusals
- A run exits with 1 if the puzzle can't be solved, finished, graded or eased, or outgrows the budget. It exits with 2 for bad input, with 3 if output was lost, and with 141 if a pipe's reader goes away.
- A run exits with 102 if the system refuses it memory, a thread or enough open files. That includes one whose memory can't be watched, however little it needs. If the system's memory runs out in the middle of the work, the message is the runtime's own, and has a trace.
- If the clues that `--without` allows can't single out the seed's loop, `make` and `finish` refuse, and give the seed. They don't try another, even if that one was fresh.
- A refusal's advice depends on its cause:
  - Another seed or a larger budget may be suggested without knowing that it will succeed.
  - A refusal for memory suggests more clues just for `make`, or for a puzzle that has been read and has an empty cell. So it doesn't if the input itself is too large.
  - `ease` suggests a larger `--depth` just if some depth would do with the same digits. It then suggests fewer digits too, if a clue in every cell would do at the depth that was asked for. If no depth would do, it says "no depth is enough", and suggests fewer digits just if `--without` was given.
- Each dot's nodes are numbered within a 32-bit word. A diagram that needs about 2^31 at one dot (2^29 for `weigh` and `finish`) is refused with exit code 1, and `make` refuses a side of 2^31 or more.
