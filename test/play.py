#!/usr/bin/env python3
"""Makes up gardens, has $PROGRAM plan them, and plays each hunt from the printout alone."""
from garden import Garden
from playing import play

for seed in range(8):
    assert play(Garden(seed, places=20, teams=4)), "an ordinary garden"
    play(Garden(seed, places=8 + seed // 2, teams=4))  # Too small to fill the time.
assert play(Garden(0, places=20, teams=4, sight=1)), "an open lawn"
assert play(Garden(0, places=100, teams=12, minutes=90, sight=0.03)), "a school fair"
