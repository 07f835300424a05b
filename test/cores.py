#!/usr/bin/env python3
# A run that one core answers in under half its budget is never refused on more.
import zlib

from program import MIN_BUDGET, answer, expect_over_budget, run

# On one core, `finish` needs 2,016 MB for this, and 134 MB for the next.
HALF_ENCLOSED = """\
00000000000000000
00000000000000000
00000001110000010
00001012231000231
00113222210111311
01321122102231221
02222131022220221
13123122222202212
03112102122113002
13022233321323112
13220020111212122
22121232232223323
33222111212322122
11222232321103222
22222321222113223
22322221112312112
32122221223223333
"""
ZEROS = "0" * 13 + "\n"
SMALL_LOOP = ZEROS * 4 + "0000011000000\n0000133100000\n0000011000000\n" + ZEROS * 6

# The checksums are of what one core prints.
assert zlib.crc32(answer("finish --seed 1", SMALL_LOOP, 280).encode()) == 1588890497
assert zlib.crc32(answer("finish --seed 1", HALF_ENCLOSED).encode()) == 1388236457

# If it really doesn't fit, there's no cell for another clue.
expect_over_budget(run("finish --seed 1", MIN_BUDGET, HALF_ENCLOSED), has_empty_cell=False)
