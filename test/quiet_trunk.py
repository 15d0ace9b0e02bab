#!/usr/bin/env python3
"""Whole seconds leave each trunk about its share of the rejections, however it's logged."""
import random

from program import UNNAMED, Place, Record, in_whole_seconds, replay

rng = random.Random(2)
busy, quiet = Place("a", "busy"), Place("a", "quiet")
ceilings = {Place("a"): 1_600, busy: 9_999, quiet: 9_999}
records = []
for number in range(144_000):
    switch, trunk = rng.choices([(0, busy), (1, quiet)], [9, 1])[0]
    start = rng.randrange(4 * 3_600_000)
    records.append(Record(start, "setup", switch, f"c{number}", trunk))
    end = start + rng.randrange(120_000, 240_000)
    records.append(Record(end, "hangup", switch, f"c{number}", UNNAMED))
records.sort()

exact_levels = replay(ceilings, records).levels
coarse_levels = replay(ceilings, in_whole_seconds(records)).levels
for exact, coarse in zip(exact_levels, coarse_levels):
    assert abs(coarse.rejected - exact.rejected) < exact.rejected / 10, (exact, coarse)

moved = [record._replace(switch=rng.randrange(7)) for record in records]
rng.shuffle(moved)
assert replay(ceilings, in_whole_seconds(moved)).levels == coarse_levels
