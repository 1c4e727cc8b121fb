#!/usr/bin/env python3
"""Kills the browser soon after a tune is made, and looks for the tune on the next visit."""
from support.built_site import visitor

with visitor() as visit:
    made = visit("make-tune.js")
    kept = visit("find-tunes.js")

assert len(made) == 1 and kept == made, (made, kept)
