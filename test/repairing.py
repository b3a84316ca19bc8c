"""Follows a repair from its printout alone. It's for the scripts.

The teams then play the hunt from the envelopes that are out there, as in playing.py. Each repair is
saved, and is then repaired in its turn.
"""
import copy
import os
import random
import re
import subprocess

from playing import follow_clues, hide_slips, stopwatch
from printout import Slip
from program import hunt, print_hunt, refusal, seconds_used


def follow_repair(before, garden, printout, hidden):
    """Returns the envelopes that are out there afterwards, by place and team, and those it left."""
    time, names = garden.quickest(), garden.names
    # The first clues are in a parent's hand. The others are at a place that's known by its name.
    out = [
        (names[garden.start] if place == before.start else before.names[place], envelope)
        for (place, _), envelope in hidden.items()
    ]
    added, pile, here, visited = [], list(printout.slips), garden.start, []
    for directions, envelopes, take_out in printout.stations:
        name = directions.split()[0].strip(",")
        if name not in names:
            assert directions == f"{name} (no longer listed):"
            here = None
        elif name == names[garden.start]:
            assert directions == f"{name} (the start):" and not visited
        else:
            assert here not in (None, garden.cake), "the walk goes on past its end"
            place = names.index(name)
            spot = f", spot {place}" if place % 2 else ""
            assert directions == f"{name}{spot} (walk {stopwatch(time[here][place])}):"
            here = place
        assert name not in visited, "the walk comes back to a place"
        assert envelopes or take_out, "a wasted visit"
        visited.append(name)

        for label in take_out:
            [found] = [each for each in out if each[0] == name and each[1].label == label]
            out.remove(found)
            assert found[1] not in envelopes, "an envelope is swapped for the same one"
            old = found[1]
            for new in envelopes:
                if (new.label, new.answer) == (old.label, old.answer) and old.riddle in garden.riddles:
                    level = garden.teams[label.split(",")[0]][0]
                    assert garden.riddles[old.riddle][1] > level, "a good riddle is replaced"
        for envelope in envelopes:
            footer = "hand out at the start" if name == names[garden.start] else f"hidden at {name}"
            assert pile.pop(0) == Slip(envelope.label, envelope.riddle, footer)
            added.append((name, envelope))

    assert not pile, "slips left over"
    said = f"Envelopes to leave: {len(out)}. To take out: {len(hidden) - len(out)}. To add: {len(added)}."
    if before.names[before.cake] != names[garden.cake]:
        said += f" Move the cake from {before.names[before.cake]} to {names[garden.cake]}."
    assert printout.instructions == said

    after = {(names.index(name), each.label.split(",")[0]): each for name, each in out + added}
    assert len(after) == len(out + added), "two envelopes for one team"
    return after, [envelope for _, envelope in out]


def keep_repairing(garden, edits):
    rng = random.Random(garden.seed)
    hidden = hide_slips(print_hunt(garden, save="saved"), garden.quickest())
    for edit in edits:
        edited = copy.deepcopy(garden)
        edit(edited, rng)
        try:
            printout = print_hunt(edited, old_plan="saved", save="next")
        except subprocess.CalledProcessError as failure:
            assert failure.returncode == 1 and not os.path.exists("next")
            assert refusal(edited, "saved") == refusal(edited, None), "it doesn't fail as plan does"
            continue

        hidden, left = follow_repair(garden, edited, printout, hidden)
        follow_clues(edited, printout, hidden, left)
        os.replace("next", "saved")
        garden = edited
    os.remove("saved")


def edit_each_place_of_the_example(edit):
    """`edit` is given the lines below one place, and returns the new ones."""
    example = hunt("example")
    with open("party.txt", "w") as file:
        file.write(example)
    assert "You need 40 envelopes" in hunt("plan", "party.txt", "--save", "usual")

    for name, lines in re.findall(r"(?m)^place: (.+)\n((?:  .+\n)+)", example):
        if name == "Garage":
            continue
        with open("party.txt", "w") as file:
            file.write(example.replace(lines, edit(lines)))
        began = seconds_used()
        printout = hunt("repair", "party.txt", "usual")
        assert seconds_used() - began < 2, f"editing {name} is slow"
        assert int(re.search(r"to leave: (\d+)", printout)[1]) >= 30, f"editing {name} undoes too much"
