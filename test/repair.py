#!/usr/bin/env python3
"""Hides made-up hunts, edits their gardens, and follows each repair from its printout alone."""
import random
import re

from garden import EDITS, Garden
from repairing import edit_each_place_of_the_example, keep_repairing

edit_each_place_of_the_example(lambda lines: re.sub(r"  riddle .+\n", "", lines))
for seed, places in enumerate([20, 16, 12, 9]):
    keep_repairing(Garden(seed, places, teams=4), random.Random(seed).sample(EDITS, len(EDITS)))
