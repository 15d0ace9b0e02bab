#!/usr/bin/env python3
"""Ten thousand switches tie for the same places, and then race to hang up the same call."""
from model import digest
from program import UNNAMED, Level, ListedCall, Place, Record, replay, timestamp

trunk = Place("a", "t")
ceilings = {Place("a"): 5_000, trunk: 10_000}
records = [Record(0, "setup", 0, "first", trunk)]
for switch in range(10_000):
    records.append(Record(1, "setup", switch, f"c{switch}", trunk))
    records.append(Record(2, "hangup", switch, "first", UNNAMED))

report = replay(ceilings, records)
assert report.levels == [
    Level(
        place, ceiling, peak=5_000, admitted=5_000, rejected=5_001,
        trunk_full=0, account_full=5_001, both_full=0, cleared=None, still_up=4_999,
    )
    for place, ceiling in ceilings.items()
]
winners = sorted(range(10_000), key=lambda switch: digest(f"c{switch}"))[:4_999]
assert report.still_up == [
    ListedCall(f"c{switch}", "a", "t", f"s{switch}", timestamp(1)) for switch in winners
]
assert report.counts["hangups that released a call"] == 1
assert report.counts["hangups that were duplicates"] == 9_999
