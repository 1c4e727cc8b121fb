#!/usr/bin/env python3
"""Stalls the built site while it plays, and checks that the sound stays in step with the playhead."""
from support.built_site import visitor

with visitor() as visit:
    delays = visit("audio.js", "stall.js")

# The playhead moves as a tone is scheduled, and the tone is meant to sound 0.08 s after that.
assert all(0 <= delay < 0.1 for delay in delays), [round(delay, 3) for delay in delays]
