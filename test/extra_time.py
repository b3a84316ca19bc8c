#!/usr/bin/env python3
"""Tries gardens with slow stops, by the checks in playing.py and repairing.py."""
import random

from garden import CAKE, START, Garden, move_the_cake, move_the_start
from playing import play
from repairing import edit_each_place_of_the_example, keep_repairing


def slow_garden(seed, slow_stops, longest):
    """The start and the cake's place have extra times too, which only count if those move."""
    garden, rng = Garden(seed, places=20, teams=4), random.Random(seed)
    for place in [START, CAKE, *rng.sample(garden.places[2:], slow_stops)]:
        garden.extras[place] = rng.randint(1, longest)
    return garden


def slow_down_some_places(garden, rng):
    garden.extras |= {place: rng.randint(30, 300) for place in rng.sample(garden.places, 3)}


def speed_up_every_place(garden, rng):
    garden.extras = {}


edit_each_place_of_the_example(lambda lines: lines + "  extra time: 10m\n")
for seed in range(3):
    assert play(slow_garden(seed, slow_stops=4, longest=300)), "a few slow stops"
    assert play(slow_garden(seed, slow_stops=18, longest=180)), "every stop is slow"
    assert play(slow_garden(seed, slow_stops=3, longest=86_400)), "some are far too slow"
    edits = [slow_down_some_places, move_the_cake, move_the_start, speed_up_every_place]
    keep_repairing(slow_garden(seed, slow_stops=4, longest=300), edits)
