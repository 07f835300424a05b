# Reviews

## 2027-01-08, at 2296de2
**No bug was found:** no wrong answer, and no panic.

### What was tried
- About 14,900 generated drafts, from 1 by 1 to 20 by 20 and 5 by 90, against a counter and a hand solver that were written for this review. That covered counts, weights, pictures, the most telling clue, spare clues, grades (turned and mirrored too), eased puzzles, and `--without` and its refusals. On the larger grids, only some of the clues were checked. The finished puzzles that were over 10 cells wide weren't counted again.
- `finish` on about 11,900 patterned drafts, such as diagonals of 2s, rings, tiles and walls of zeros.
- 128 drafts from 15 by 15 to 20 by 36, for time, memory and panics. Those that were finished were also graded with a clue removed or mistyped, and the quick ones gave the same output on one core.
- Odd options and seeds, long grids, links, pipes, odd line endings and bytes, endless input, a full disk, and the program's own output as its input.

### For the owner to decide
Times and memory are for four cores, unless one is named.

1. **Should a draft be refused on four cores, if one core finishes it in under half the budget?** Take a 13 by 13 grid of zeros, and make its rows 5 to 7 these:

       0000011000000
       0000133100000
       0000011000000

   On one core, `finish --seed 1 --memory 140` answers it. On four, `--memory 290` was refused ten times out of ten. Drafts with ordinary loops, 15 to 18 wide, took up to three times as much on four cores too. Those runs do hold that much, so this only breaks rule 8 in NOTES.md if "needs" means the least that would do. But NOTES.md only warns of a run that's "near its budget".
2. **Should `finish` manage any well-clued 20 by 20 draft?** Of 12 that had a clue in every cell, around a loop that encloses about half the grid, 4 outgrew the default budget and were told to "Try more clues". One with 271 clues and just 2 loops took 50 s and 12.5 GB, though `count` answers it at once. README.md's only example of this is a small loop in a field of zeros.
3. **Should `weigh` manage the drafts that `count` does?** It's refused after 36 s on the first draft in test/sides.py, which `count` answers in 0.7 s and 0.7 GB. With a larger budget it takes 49 s and 4.2 GB.
4. **Should `make --without` try again if no seed was given?** For `make 10 10` with the seeds 1 to 100, it exited with 1 for 17 without 3s, 59 without 2s and 88 without 1s. NOTES.md has this as an open question.
5. **Should a refusal give advice that can't work?**
   - `make 10 10 --seed 5 | ease --depth 999999 --without 0123` suggests a larger depth, and `make 3 3 --without 01234` another seed. Only their other advice, to bar fewer digits, can help.
   - `make 15 15 --seed 1 --without 013` suggests a larger `--memory`. Given that, it takes 6.3 GB and refuses the seed.
6. **Should a blank line end a puzzle?** Two saved outputs of `make 4 4 --seed 3` in one file are read as one 8 by 4 puzzle, and `count` prints 2 with no warning. Likewise, one that has lost its last line is read as 3 by 4. Both follow README.md's format.
