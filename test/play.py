#!/usr/bin/env python3
"""Makes up gardens, has $PROGRAM plan them, and plays each hunt from the printout alone.

The parents put each slip where the setup walk says, and the teams follow the riddles that they
find. The rules are checked against the garden as it was made up, with no help from the program.
The web page has to say just what the text does, so every check holds of both.
"""
import itertools
import math
import os
import random
import subprocess
from concurrent.futures import ThreadPoolExecutor

from printout import Slip, read_page, read_text

START, CAKE = 0, 1
PACES = {"slow": 1.5, "normal": 1, "fast": 0.75}
GAP, FINISH_WITHIN = 30, 120
VERSE = ["I'm <here>", "& there,", "and 6 / 2 up", "and down", 'and "everywhere".']


class Garden:
    def __init__(self, seed, places, teams, minutes=30, sight=0.1):
        rng = random.Random(seed)
        self.seed = seed
        self.minutes = minutes
        self.start, self.cake = START, CAKE
        self.names = [f"P{p}" for p in range(places)]
        self.places = range(places)
        self.teams = {
            f"T{n}": (rng.randint(1, 3), rng.choice(list(PACES)), rng.choice([100, 120, 150]))
            for n in range(teams)
        }
        # Every place can be reached without the cake, which may still be a shortcut.
        others = [p for p in self.places if p != CAKE]
        pairs = [(p, rng.choice(others[:i])) for i, p in enumerate(others) if i > 0]
        pairs += [(CAKE, p) for p in rng.sample(others, 2)]
        pairs += [rng.sample(others, 2) for _ in range(places // 2)]
        self.walks = {tuple(sorted(pair)): 5 * rng.randint(1, 8) for pair in pairs}
        self.sees = {pair for pair in itertools.combinations(others, 2) if rng.random() < sight}
        self.sees.add((CAKE, others[-1]))
        self.riddles = {
            (f"Riddle {p}-{level}", *VERSE[: (p + level) % 6]): (p, level)
            for p in self.places
            for level in (1, 2, 3)
            if p == CAKE or rng.random() < 0.85
        }
        self.extras = {}  # in seconds, by place
        # Parents list their places in any order, so the start needn't be the first.
        self.order = rng.sample(self.places, places)

    def file(self):
        names = self.names
        lines = [f"start: {names[self.start]}", f"cake: {names[self.cake]}", f"length: {self.minutes}m"]
        for name, (level, pace, clue_time) in self.teams.items():
            lines += [f"team: {name}", f"reading level: {level}", f"pace: {pace}"]
            lines += [f"clue time: {clue_time}s"]
        for p in self.order:
            lines += [f"place: {names[p]}"]
            lines += [f"walk to {names[b]}: {time}s" for (a, b), time in self.walks.items() if a == p]
            lines += [f"sees: {names[b]}" for a, b in sorted(self.sees) if a == p]
            lines += [f"hide: spot {p}"] if p % 2 else []
            lines += [f"extra time: {self.extras[p]}s"] if p in self.extras else []
            for riddle, (answer, level) in self.riddles.items():
                lines += [f"riddle {level}: {' / '.join(riddle)}"] if answer == p else []
        return "\n".join(lines)

    def quickest(self):
        time = [[0 if a == b else math.inf for b in self.places] for a in self.places]
        for (a, b), seconds in self.walks.items():
            time[a][b] = time[b][a] = seconds
        for via, a, b in itertools.product(self.places, repeat=3):
            time[a][b] = min(time[a][b], time[a][via] + time[via][b])
        return time


def stopwatch(seconds):
    return f"{seconds // 60}:{seconds % 60:02}"


def run(garden, old_plan, options):
    """Plans garden.txt, or repairs `old_plan` if there is one."""
    operands = ["repair", "garden.txt", old_plan] if old_plan else ["plan", "garden.txt"]
    command = [os.environ["PROGRAM"], *operands, "--seed", str(garden.seed + 1), *options]
    return subprocess.run(command, text=True, capture_output=True, check=True).stdout


def print_hunt(garden, old_plan=None, save=None):
    """Returns what the text and the page both say."""
    with open("garden.txt", "w") as file:
        file.write(garden.file())
    with ThreadPoolExecutor() as pool:
        runs = [["--save", save] if save else [], ["--html"]]
        text, page = pool.map(lambda options: run(garden, old_plan, options), runs)
    printout, webpage = read_text(text, bool(old_plan)), read_page(page, bool(old_plan))
    for part, in_text, on_page in zip(printout._fields, printout, webpage):
        assert in_text == on_page, f"the page and the text differ in their {part}"
    return printout


def hide_slips(printout, time):
    """Follows the setup walk with the pile of slips, and returns the envelopes by place and team."""
    pile, hidden, visited, walking = list(printout.slips), {}, [], 0
    for directions, envelopes, take_out in printout.stations:
        assert not take_out, "nothing is hidden yet"
        place = int(directions.split()[0].strip("P,"))
        if visited:
            seconds = time[visited[-1]][place]
            walking += seconds
            spot = f", spot {place}" if place % 2 else ""
            action = "Put the cake here." if place == CAKE else "Hide:"
            assert directions == f"P{place}{spot} (walk {stopwatch(seconds)}). {action}"
        else:
            assert directions == f"P{START} (the start). Keep these to hand out:"
        assert place not in visited, "the walk comes back to a place"
        assert bool(envelopes) == (place != CAKE), "a wasted visit, or an envelope at the cake"
        visited.append(place)

        for envelope in envelopes:
            footer = "hand out at the start" if place == START else f"hidden at P{place}"
            assert pile.pop(0) == Slip(envelope.label, envelope.riddle, footer)
            key = (place, envelope.label.split(",")[0])
            assert key not in hidden, "two envelopes for one team"
            hidden[key] = envelope

    assert not pile, "slips left over"
    assert visited[-1] == CAKE, "the cake is never put out"
    needs = f"You need {len(hidden)} envelopes, and {stopwatch(walking)} for the walking."
    assert printout.instructions.startswith(needs)
    return hidden


def follow_clues(garden, printout, hidden, left=()):
    """Checks the rules, and returns whether the hunt took about as long as was asked.

    `left` has the envelopes that a repair left where they were.
    """
    hidden, time = dict(hidden), garden.quickest()
    start, cake, names = garden.start, garden.cake, garden.names
    stays, finishes = [], []
    for team, trail in zip(garden.teams, printout.trails, strict=True):
        level, pace, clue_time = garden.teams[team]
        here, clock, seen, timetable = start, 0, {start}, []
        while here != cake:
            envelope = hidden.pop((here, team))
            there, riddle_level = garden.riddles[envelope.riddle]
            assert envelope.label == f"{team}, clue {len(seen)} of {len(trail.rows)}"
            assert envelope.answer == names[there], "the parents are told the wrong answer"
            assert riddle_level <= level, "a riddle is too hard"
            readable = [n for at, n in garden.riddles.values() if at == there and n <= level]
            assert riddle_level == max(readable) or envelope in left, "a riddle is easier than it need be"
            assert there not in seen, "a second visit"
            clock += clue_time + math.ceil(time[here][there] * PACES[pace])
            arrives, name = clock, names[there]
            if there != cake:
                assert not garden.sees & {(there, cake), (cake, there)}, "a stop in sight of the cake"
                assert time[here][there] < time[here][cake] + time[cake][there], "past the cake"
                if there in garden.extras:
                    clock += garden.extras[there]
                    name += f" ({stopwatch(garden.extras[there])} extra)"
                stays.append((there, arrives, clock + clue_time))
            timetable.append((stopwatch(arrives), name + " (the cake)" * (there == cake)))
            seen.add(there)
            here = there
        assert len(timetable) > 1, "a trail goes straight to the cake"
        assert trail == (f"{team}: {len(timetable)} clues, reading level {level}", timetable)
        finishes.append(clock)

    assert not hidden, "an envelope was never found"
    assert max(finishes) - min(finishes) <= FINISH_WITHIN, "an unfair race"
    for (place, _, leaves), (next_place, arrives, _) in itertools.pairwise(sorted(stays)):
        assert place != next_place or leaves + GAP <= arrives, "two teams at one stop"
    is_on_time = all(abs(finish - 60 * garden.minutes) <= 6 * garden.minutes for finish in finishes)
    assert is_on_time == (not any("You asked for" in line for line in printout.warnings))
    return is_on_time


def play(garden):
    printout = print_hunt(garden)
    return follow_clues(garden, printout, hide_slips(printout, garden.quickest()))


if __name__ == "__main__":
    for seed in range(8):
        assert play(Garden(seed, places=20, teams=4)), "an ordinary garden"
        play(Garden(seed, places=8 + seed // 2, teams=4))  # Too small to fill the time.
    assert play(Garden(0, places=20, teams=4, sight=1)), "an open lawn"
    assert play(Garden(0, places=100, teams=12, minutes=90, sight=0.03)), "a school fair"
