#!/usr/bin/env python3
"""Ten thousand switches clear their calls at one instant, and each place is taken at once."""
from model import digest
from program import OPTION, UNNAMED, Level, Place, Record, replay

trunk = Place("a", "t")
ceilings = {Place("a"): 10_000, trunk: 10_000}
records = []
for switch in range(10_000):
    records.append(Record(0, "setup", switch, f"old{switch}", trunk))
    records.append(Record(60_000, "setup", switch, f"new{switch}", trunk))
    if switch % 4 == 0:
        records.append(Record(60_000, "hangup", 9_999 - switch, f"old{switch}", UNNAMED))

report = replay(ceilings, records, {("longest", OPTION): 60})
assert report.levels == [
    Level(
        place, ceiling=10_000, peak=10_000, admitted=20_000, rejected=0,
        trunk_full=0, account_full=0, both_full=0, cleared=7_500, still_up=10_000,
    )
    for place in ceilings
]
overdue = sorted((f"old{switch}" for switch in range(10_000) if switch % 4), key=digest)
assert [row.call for row in report.cleared] == overdue
assert report.counts["hangups that released a call"] == 2_500
