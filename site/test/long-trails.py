#!/usr/bin/env python3
"""Solves 300 trail puzzles in the built site, and times the opening of each, and then of the list."""
from support.built_site import visitor

with visitor() as visit:
    walk = visit("walk-trails.js", seconds=300)

assert [tally.split(",")[0] for tally in walk["tallies"]] == ["100 solved"] * 3, walk
assert walk["slowestPuzzle"] < 1000 and walk["list"] < 1000, walk
