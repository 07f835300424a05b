# Reviews

## 2027-01-08, at 2296de2
**No bug was found:** no wrong answer, and no panic.

### What was tried
- About 14,900 generated drafts, from 1 by 1 to 20 by 20 and 5 by 90, against a counter and a hand solver that were written for this review. That covered counts, weights, pictures, the most telling clue, spare clues, grades (turned and mirrored too), eased puzzles, and `--without` and its refusals. On the larger grids, only some of the clues were checked. The finished puzzles that were over 10 cells wide weren't counted again.
- `finish` on about 11,900 patterned drafts, such as diagonals of 2s, rings, tiles and walls of zeros.
- 128 drafts from 15 by 15 to 20 by 36, for time, memory and panics. Those that were finished were also graded with a clue removed or mistyped, and the quick ones gave the same output on one core.
- Odd options and seeds, long grids, links, pipes, odd line endings and bytes, endless input, a full disk, and the program's own output as its input.

### For the owner to decide
Times and memory are for four cores, unless one is named.

1. **Should a draft be refused on four cores, if one core finishes it in under half the budget?** Take a 13 by 13 grid of zeros, and make its rows 5 to 7 these:

       0000011000000
       0000133100000
       0000011000000

   On one core, `finish --seed 1 --memory 140` answers it. On four, `--memory 290` was refused ten times out of ten. Drafts with ordinary loops, 15 to 18 wide, took up to three times as much on four cores too. Those runs do hold that much, so this only breaks rule 8 in NOTES.md if "needs" means the least that would do. But NOTES.md only warns of a run that's "near its budget".
2. **Should `finish` manage any well-clued 20 by 20 draft?** Of 12 that had a clue in every cell, around a loop that encloses about half the grid, 4 outgrew the default budget and were told to "Try more clues". One with 271 clues and just 2 loops took 50 s and 12.5 GB, though `count` answers it at once. README.md's only example of this is a small loop in a field of zeros.
3. **Should `weigh` manage the drafts that `count` does?** It's refused after 36 s on the first draft in test/sides.py, which `count` answers in 0.7 s and 0.7 GB. With a larger budget it takes 49 s and 4.2 GB.
4. **Should `make --without` try again if no seed was given?** For `make 10 10` with the seeds 1 to 100, it exited with 1 for 17 without 3s, 59 without 2s and 88 without 1s. NOTES.md has this as an open question.
5. **Should a refusal give advice that can't work?**
   - `make 10 10 --seed 5 | ease --depth 999999 --without 0123` suggests a larger depth, and `make 3 3 --without 01234` another seed. Only their other advice, to bar fewer digits, can help.
   - `make 15 15 --seed 1 --without 013` suggests a larger `--memory`. Given that, it takes 6.3 GB and refuses the seed.
6. **Should a blank line end a puzzle?** Two saved outputs of `make 4 4 --seed 3` in one file are read as one 8 by 4 puzzle, and `count` prints 2 with no warning. Likewise, one that has lost its last line is read as 3 by 4. Both follow README.md's format.

## 2027-01-08, at 6567a1e
This looked where the review above didn't. **No wrong count or puzzle was found. There's one minor bug,** which needs an unusually tight limit on the process.

### Bug: a panic if the system refuses memory at the start

    (ulimit -v 102400; tmp/loops make 4 4 --seed 3)

- **The right answer** is the puzzle, or else exit code 102, which README.md promises "if the system refuses it memory".
- **The program** printed `Panic at src/budget.stet:56 "the system has no thread to watch memory with"` and exited with 101, every time.

That happened at each limit that was tried from 64 to 132 MB. Below that it exits with 102, and from 136 MB it answers. `count` gives the same panic under `ulimit -n 4`, and also exits with 101 at 5 and 6.

### What was tried
The first three were checked against a counter that was written for this review.
- The number of nodes, the count and some weights of about 2,600 drafts, up to 8 wide and 200 long, with bands of clues between blank ones. About 300 of those weights were near 2^64.
- The same for about 14,000 drafts whose clues came from separate or nested loops, and whether `solve`, `finish`, `grade` and `ease` accept them.
- `finish` on about 1,000 long, lopsided drafts, from 5 by 100 to 1 by 3,000, where floating point could misrank the clues. A sample of each one's added clues, counts, dropped clues and weights was checked.
- 325 sparse drafts, 11 to 14 wide, against the program's own `count`. A cell's five clues add up to the whole count, turning changes nothing, and `finish` drops just the spare clues.
- About 200 drafts, from 10 by 18 to 15 by 25, through `finish`, and then its output through `finish`, `solve`, `grade` and `ease`, and that through `ease` again.
- Whether 14,500 consecutive seeds on four grids pick loops evenly. They do, apart from the loops that stand in for twins.
- Budgets of 8 to 18 GB: `count` on blank grids up to 17 by 17, `make 16 16`, and refusals. Also `make` up to 1 by 1,000,000, `grade` and `ease` up to 1 by 10,000, and long grids on one to four cores.
- Closed and non-blocking streams, a terminal as input, odd file names, and limits on the stack, files and address space.

### For the owner to decide
7. **Should a lone carriage return in a comment be refused?** `printf '3... # top\r..0.\r....\r' | tmp/loops count` prints 3 with no warning, since the comment swallows the other two rows. With newlines it's 32. Without the comment, the file is refused as bad input. Few editors still end lines that way.
8. **Question 2 also arises at 17 by 17.** This draft has one loop, and `count`, `weigh` and `grade` each take under 0.01 s. `finish` outgrows the default budget and says "Try more clues". With a larger one it takes 18 s and 5.4 GB.

       00000000000000000
       00000000000000000
       00000001110000010
       00001012231000231
       00113222210111311
       01321122102231221
       02222131022220221
       13123122222202212
       03112102122113002
       13022233321323112
       13220020111212122
       22121232232223323
       33222111212322122
       11222232321103222
       22222321222113223
       22322221112312112
       32122221223223333
