#!/usr/bin/env python3
"""Compares every row of the report with the model's, on a day of 250,000 calls."""
import random

from model import plain_replay
from program import OPTION, SETTINGS, UNNAMED, Place, Record, in_whole_seconds, replay

HOUR = 3_600_000
TRUNKS = [Place(f"a{account}", f"t{trunk}") for account in range(20) for trunk in range(4)]


def draw_ceilings(rng):
    ceilings = {trunk: rng.randrange(15) for trunk in TRUNKS}
    ceilings.update({Place(trunk.account): rng.randrange(15, 35) for trunk in TRUNKS})
    return ceilings


def draw_day(rng):
    """No two calls start at the same time, until the times are cut to whole seconds."""
    records = []
    for number, start in enumerate(rng.sample(range(24 * HOUR), 250_000)):
        call, trunk = f"c{number}", rng.choice(TRUNKS)
        for delay in rng.choices([[0], [0, 0], [0, rng.randrange(400_000)]], [90, 5, 5])[0]:
            records.append(Record(start + delay, "setup", rng.randrange(300), call, trunk))
        for _ in range(rng.choices([0, 1, 2, 5], [1, 2000, 200, 20])[0]):
            end = start + rng.randrange(-5_000, 360_000)
            records.append(Record(end, "hangup", rng.randrange(300), call, UNNAMED))
    for _ in range(500):
        call = f"yesterday{rng.randrange(400)}"
        records.append(Record(rng.randrange(360_000), "hangup", rng.randrange(300), call, UNNAMED))
    rng.shuffle(records)
    return records


def draw_settings(rng, ceilings):
    cells = {(name, place): rng.randrange(1, 500) for name in SETTINGS for place in ceilings}
    settings = {key: seconds for key, seconds in cells.items() if rng.random() < 0.4}
    settings["lost", OPTION] = 180
    return settings


def draw_stretch(rng, records):
    """Returns an hour from the middle of the day, in which most hangups name their trunks."""
    trunk_of = {record.call: record.place for record in records if record.event == "setup"}
    return [
        record._replace(place=trunk_of[record.call]) if rng.random() < 0.9 else record
        for record in records
        if 13 * HOUR <= record.ms < 14 * HOUR
    ]


def compare_day(ceilings, records, settings={}):
    report = replay(ceilings, records, settings)
    expected = plain_replay(ceilings, records, settings)
    assert report.levels == expected.levels
    assert report.still_up == expected.still_up and len(expected.still_up) > 20
    assert report.cleared == expected.cleared and (len(expected.cleared) > 1000 or not settings)
    assert report.counts == expected.counts, (report.counts, expected.counts)


def compare_carried_over(ceilings, records, settings={}):
    """More calls are carried over than some of the ceilings allow."""
    expected = plain_replay(ceilings, records, settings, carry_over=True)
    assert replay(ceilings, records, settings, carry_over=True) == expected
    assert expected.counts["Calls carried over:"] > 400
    assert sum(call.switch == "unknown" for call in expected.cleared) > 10 or not settings


rng = random.Random(1)
ceilings = draw_ceilings(rng)
day = draw_day(rng)
settings = draw_settings(rng, ceilings)
coarse = in_whole_seconds(day)
compare_day(ceilings, day)
compare_day(ceilings, coarse)

# In whole seconds, clearings often tie with hangups and setups. Cutting the log at noon leaves
# calls that are due after its end.
compare_day(ceilings, [record for record in coarse if record.ms < 12 * HOUR], settings)

stretch = draw_stretch(rng, coarse)
compare_carried_over(ceilings, stretch)
compare_carried_over(ceilings, stretch, settings)
