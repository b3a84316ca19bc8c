#!/usr/bin/env python3
"""Makes up gardens, has $PROGRAM plan them, and plays each hunt from the printout alone.

The parents put each slip where the setup walk says, and the teams follow the riddles that they
find. The rules are checked against the garden as it was made up, with no help from the program.
"""
import itertools
import math
import os
import random
import re
import subprocess

START, CAKE = 0, 1
PACES = {"slow": 1.5, "normal": 1, "fast": 0.75}
GAP, FINISH_WITHIN = 30, 120


class Garden:
    def __init__(self, seed, places, teams, minutes=30, sight=0.1):
        rng = random.Random(seed)
        self.minutes = minutes
        self.places = range(places)
        self.teams = {
            f"T{n}": (rng.randint(1, 3), rng.choice(list(PACES)), rng.choice([100, 120, 150]))
            for n in range(teams)
        }
        # Every place can be reached without the cake, which may still be a shortcut.
        others = [p for p in self.places if p != CAKE]
        pairs = [(p, rng.choice(others[:i])) for i, p in enumerate(others) if i > 0]
        pairs += [(CAKE, p) for p in rng.sample(others, 2)]
        pairs += [rng.sample(others, 2) for _ in range(places // 2)]
        self.walks = {tuple(sorted(pair)): 5 * rng.randint(1, 8) for pair in pairs}
        self.sees = {pair for pair in itertools.combinations(others, 2) if rng.random() < sight}
        self.lookout = others[-1]
        self.sees.add((CAKE, self.lookout))
        self.riddles = {
            f"Riddle {p}-{level}": (p, level)
            for p in self.places
            for level in (1, 2, 3)
            if p == CAKE or rng.random() < 0.85
        }

    def file(self):
        lines = [f"start: P{START}", f"cake: P{CAKE}", f"length: {self.minutes}m"]
        for name, (level, pace, clue_time) in self.teams.items():
            lines += [f"team: {name}", f"reading level: {level}", f"pace: {pace}"]
            lines += [f"clue time: {clue_time}s"]
        for p in self.places:
            lines += [f"place: P{p}"]
            lines += [f"walk to P{b}: {time}s" for (a, b), time in self.walks.items() if a == p]
            lines += [f"sees: P{b}" for a, b in sorted(self.sees) if a == p]
            lines += [f"riddle {n}: {text}" for text, (at, n) in self.riddles.items() if at == p]
        return "\n".join(lines)

    def quickest(self):
        time = [[0 if a == b else math.inf for b in self.places] for a in self.places]
        for (a, b), seconds in self.walks.items():
            time[a][b] = time[b][a] = seconds
        for via, a, b in itertools.product(self.places, repeat=3):
            time[a][b] = min(time[a][b], time[a][via] + time[via][b])
        return time


def hide_slips(printout):
    """Follows the setup walk with the pile of slips, and returns the riddles by place and team."""
    walk, pile = printout.split("Setup walk\n")[1].split("Clue slips\n")
    slips = re.findall(r"  (T\d+, clue \d+ of \d+)\n\n +(.+)\n\n  \((.+)\)", pile)
    hidden = {}
    for place, items in re.findall(r"\n\d+\. P(\d+) .*\n((?: .*\n)*)", walk):
        for label, riddle in re.findall(r"\[ \] (.*) leads to .*\n +(.*)", items):
            footer = "hand out at the start" if int(place) == START else f"hidden at P{place}"
            assert slips.pop(0) == (label, riddle, footer)
            key = (int(place), label.split(",")[0])
            assert key not in hidden, "two envelopes for one team"
            hidden[key] = riddle
    assert not slips, "slips left over"
    return hidden


def play(garden):
    """Checks the rules, and returns whether the hunt took about as long as was asked."""
    with open("garden.txt", "w") as file:
        file.write(garden.file())
    printout = subprocess.check_output([os.environ["PROGRAM"], "plan", "garden.txt"], text=True)
    hidden, time = hide_slips(printout), garden.quickest()

    stays, finishes = [], []
    for team, (level, pace, clue_time) in garden.teams.items():
        here, clock, seen, timetable = START, 0, {START}, ""
        while here != CAKE:
            there, riddle_level = garden.riddles[hidden.pop((here, team))]
            assert riddle_level <= level, "a riddle is too hard"
            assert there not in seen, "a second visit"
            clock += clue_time + math.ceil(time[here][there] * PACES[pace])
            if there != CAKE:
                assert there != garden.lookout, "a stop in sight of the cake"
                assert time[here][there] < time[here][CAKE] + time[CAKE][there], "past the cake"
                stays.append((there, clock, clock + clue_time))
            timetable += f"\n{clock // 60:5}:{clock % 60:02}  P{there}"
            seen.add(there)
            here = there
        assert f"{team}: {len(seen) - 1} clues, reading level {level}{timetable} (" in printout
        finishes.append(clock)

    assert not hidden, "an envelope was never found"
    assert max(finishes) - min(finishes) <= FINISH_WITHIN, "an unfair race"
    for (place, _, leaves), (next_place, arrives, _) in itertools.pairwise(sorted(stays)):
        assert place != next_place or leaves + GAP <= arrives, "two teams at one stop"
    is_on_time = all(abs(finish - 60 * garden.minutes) <= 6 * garden.minutes for finish in finishes)
    assert is_on_time == ("You asked for" not in printout)
    return is_on_time


for seed in range(8):
    assert play(Garden(seed, places=20, teams=4)), "an ordinary garden"
    play(Garden(seed, places=8 + seed // 2, teams=4))  # Too small to fill the time.
assert play(Garden(0, places=20, teams=4, sight=1)), "an open lawn"
assert play(Garden(0, places=100, teams=12, minutes=90, sight=0.03)), "a school fair"
