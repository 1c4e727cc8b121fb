#!/usr/bin/env python3
"""Presses Play in the built site, and checks the sound that reaches the loudspeaker.

The page tests put a fake in the Speaker's place, so only this hears sound/speaker.stet.
"""
import statistics
from support.built_site import visitor

with visitor() as visit:
    heard = visit("audio.js", "listen.js")

# This is the first puzzle as it opens, in G major at 126 beats to the minute.
assert all(0.1 < note["peak"] < 0.99 for note in heard), heard
assert [note["lead"] for note in heard] == [71, 71, 72, 74, 69, 71, 72, 74], heard
assert [note["bass"] for note in heard] == [43, 43, 48, 48, 38, 38, 43, 43], heard

# A stall delays the notes that follow it, so this goes by the usual gap.
gap = statistics.median(b["time"] - a["time"] for a, b in zip(heard, heard[1:]))
assert abs(gap - 60 / 126) < 0.005, heard
