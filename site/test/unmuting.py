#!/usr/bin/env python3
"""Unmutes the built site just after Play, and checks that the sound keeps its usual time."""
import statistics
from support.built_site import visitor

with visitor() as visit:
    heard = visit("audio.js", "unmute.js")

# The playhead moves as a tone is scheduled, and the tone is meant to sound 0.08 s after that. A
# busy machine can hold up the playhead for a beat, so being early is judged over several.
for pause, delays in heard.items():
    shown = pause, [round(delay, 3) for delay in delays]
    assert max(delays) < 0.13, shown
    assert statistics.median(delays[:5]) > 0.03 and statistics.median(delays[-5:]) > 0.03, shown
