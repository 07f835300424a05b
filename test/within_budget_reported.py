#!/usr/bin/env python3
# A run that one core answers in under half its budget is never refused on more. Add a case here if
# a setter reports a draft that was, with its budget and its answer.
import zlib

from program import answer
from puzzles import HALF_ENCLOSED

# On one core, `finish` needs 134 MB for this.
ZEROS = "0" * 13 + "\n"
SMALL_LOOP = ZEROS * 4 + "0000011000000\n0000133100000\n0000011000000\n" + ZEROS * 6

# The checksums are of what one core prints.
assert zlib.crc32(answer("finish --seed 1", SMALL_LOOP, 280).encode()) == 1588890497
assert zlib.crc32(answer("finish --seed 1", HALF_ENCLOSED).encode()) == 1388236457
