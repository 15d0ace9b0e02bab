#!/usr/bin/env python3
"""If the calls that were up at its start all fit, a stretch rejects what the whole day does."""
import random

from program import Place, Record, replay


def peaks_and_rejections(report):
    return [
        (level.peak, level.rejected, level.trunk_full, level.account_full, level.both_full)
        for level in report.levels
    ]


rng = random.Random(3)
east, west = Place("a", "east"), Place("a", "west")
ceilings = {Place("a"): 2_500, east: 1_300, west: 1_400}
begin, end = 3_600_000, 4_500_000
starts = [rng.randrange(begin) for _ in range(20_000)]
starts += [rng.randrange(begin, end) for _ in range(15_000)]
records = []
for number, start in enumerate(starts):
    call, trunk, length = f"c{number}", rng.choice([east, west]), rng.randrange(1, 360_000)
    records.append(Record(start, "setup", rng.randrange(20), call, trunk))
    records.append(Record(start + length, "hangup", rng.randrange(20), call, trunk))
stretch = [record for record in records if begin <= record.ms < end]

whole = peaks_and_rejections(replay(ceilings, records))
assert peaks_and_rejections(replay(ceilings, stretch, carry_over=True)) == whole
assert peaks_and_rejections(replay(ceilings, stretch)) != whole
