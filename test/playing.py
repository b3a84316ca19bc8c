"""Plays a hunt from its printout alone. It's for the scripts.

The parents put each slip where the setup walk says, and the teams follow the riddles that they
find. The rules are checked against the garden as it was made up, with no help from the program.
The web page has to say just what the text does, so every check holds of both.
"""
import itertools
import math

from garden import CAKE, PACES, START
from printout import Slip
from program import print_hunt

GAP, FINISH_WITHIN = 30, 120


def stopwatch(seconds):
    return f"{seconds // 60}:{seconds % 60:02}"


def hide_slips(printout, time):
    """Follows the setup walk with the pile of slips, and returns the envelopes by place and team."""
    pile, hidden, visited, walking = list(printout.slips), {}, [], 0
    for directions, envelopes, take_out in printout.stations:
        assert not take_out, "nothing is hidden yet"
        place = int(directions.split()[0].strip("P,"))
        if visited:
            seconds = time[visited[-1]][place]
            walking += seconds
            spot = f", spot {place}" if place % 2 else ""
            action = "Put the cake here." if place == CAKE else "Hide:"
            assert directions == f"P{place}{spot} (walk {stopwatch(seconds)}). {action}"
        else:
            assert directions == f"P{START} (the start). Keep these to hand out:"
        assert place not in visited, "the walk comes back to a place"
        assert bool(envelopes) == (place != CAKE), "a wasted visit, or an envelope at the cake"
        visited.append(place)

        for envelope in envelopes:
            footer = "hand out at the start" if place == START else f"hidden at P{place}"
            assert pile.pop(0) == Slip(envelope.label, envelope.riddle, footer)
            key = (place, envelope.label.split(",")[0])
            assert key not in hidden, "two envelopes for one team"
            hidden[key] = envelope

    assert not pile, "slips left over"
    assert visited[-1] == CAKE, "the cake is never put out"
    needs = f"You need {len(hidden)} envelopes, and {stopwatch(walking)} for the walking."
    assert printout.instructions.startswith(needs)
    return hidden


def follow_clues(garden, printout, hidden, left=()):
    """Checks the rules, and returns whether the hunt took about as long as was asked.

    `left` has the envelopes that a repair left where they were.
    """
    hidden, time = dict(hidden), garden.quickest()
    start, cake, names = garden.start, garden.cake, garden.names
    stays, finishes = [], []
    for team, trail in zip(garden.teams, printout.trails, strict=True):
        level, pace, clue_time = garden.teams[team]
        here, clock, seen, timetable = start, 0, {start}, []
        while here != cake:
            envelope = hidden.pop((here, team))
            there, riddle_level = garden.riddles[envelope.riddle]
            assert envelope.label == f"{team}, clue {len(seen)} of {len(trail.rows)}"
            assert envelope.answer == names[there], "the parents are told the wrong answer"
            assert riddle_level <= level, "a riddle is too hard"
            readable = [n for at, n in garden.riddles.values() if at == there and n <= level]
            assert riddle_level == max(readable) or envelope in left, "a riddle is easier than it need be"
            assert there not in seen, "a second visit"
            clock += clue_time + math.ceil(time[here][there] * PACES[pace])
            arrives, name = clock, names[there]
            if there != cake:
                assert not garden.sees & {(there, cake), (cake, there)}, "a stop in sight of the cake"
                assert time[here][there] < time[here][cake] + time[cake][there], "past the cake"
                if there in garden.extras:
                    clock += garden.extras[there]
                    name += f" ({stopwatch(garden.extras[there])} extra)"
                stays.append((there, arrives, clock + clue_time))
            timetable.append((stopwatch(arrives), name + " (the cake)" * (there == cake)))
            seen.add(there)
            here = there
        assert len(timetable) > 1, "a trail goes straight to the cake"
        assert trail == (f"{team}: {len(timetable)} clues, reading level {level}", timetable)
        finishes.append(clock)

    assert not hidden, "an envelope was never found"
    assert max(finishes) - min(finishes) <= FINISH_WITHIN, "an unfair race"
    for (place, _, leaves), (next_place, arrives, _) in itertools.pairwise(sorted(stays)):
        assert place != next_place or leaves + GAP <= arrives, "two teams at one stop"
    is_on_time = all(abs(finish - 60 * garden.minutes) <= 6 * garden.minutes for finish in finishes)
    assert is_on_time == (not any("You asked for" in line for line in printout.warnings))
    return is_on_time


def play(garden):
    printout = print_hunt(garden)
    return follow_clues(garden, printout, hide_slips(printout, garden.quickest()))
