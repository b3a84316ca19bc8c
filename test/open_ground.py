#!/usr/bin/env python3
"""Plans for a crowd on a lawn where every hiding place is in sight of every other."""
import itertools

from garden import CAKE, START, Garden
from playing import follow_clues, hide_slips
from printout import read_text
from program import run, seconds_used

lawn = Garden(0, places=32, teams=30)
lawn.teams = {name: (1, "normal", 120) for name in lawn.teams}
lawn.walks = {(START, place): 20 for place in lawn.places if place != START}
lawn.sees = set(itertools.combinations([p for p in lawn.places if p not in (START, CAKE)], 2))
lawn.riddles = {(f"Riddle {place}",): (place, 1) for place in lawn.places}
with open("garden.txt", "w") as file:
    file.write(lawn.file())

printout = read_text(run(lawn, None, []))
assert follow_clues(lawn, printout, hide_slips(printout, lawn.quickest())), "the hunt is cut short"
assert seconds_used() < 60, "planning is slow"
