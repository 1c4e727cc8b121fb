#!/usr/bin/env python3
"""Turns a laid tile upside down in the built site, and checks that its first note holds still."""
from support.built_site import visitor

with visitor() as visit:
    frames = visit("watch-turn.js")

assert all(abs(pitches[0] - 1) < 0.05 for pitches in frames), [round(pitches[0], 2) for pitches in frames]

# The last note swings from 4 to -2, and is seen on its way.
last = [pitches[-1] for pitches in frames]
assert round(last[0]) == 4 and round(last[-1]) == -2 and any(-1 < pitch < 3 for pitch in last), last
