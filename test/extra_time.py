#!/usr/bin/env python3
"""Tries gardens with slow stops, by the checks in play.py and repair.py."""
from repair import edit_each_place_of_the_example

edit_each_place_of_the_example(lambda lines: lines + "  extra time: 10m\n")
