#!/usr/bin/env python3
"""Runs large days through the built program, $PROGRAM. It runs in an empty folder."""
import random

from model import digest, plain_replay
from program import (
    OPTION, SETTINGS, UNNAMED, Level, ListedCall, Place, Record, in_whole_seconds, replay, timestamp,
)

HOUR = 3_600_000
TRUNKS = [Place(f"a{account}", f"t{trunk}") for account in range(20) for trunk in range(4)]


def draw_ceilings(rng):
    ceilings = {trunk: rng.randrange(15) for trunk in TRUNKS}
    ceilings.update({Place(trunk.account): rng.randrange(15, 35) for trunk in TRUNKS})
    return ceilings


def draw_day(rng):
    """No two calls start at the same time, until the times are cut to whole seconds."""
    records = []
    for number, start in enumerate(rng.sample(range(24 * HOUR), 250_000)):
        call, trunk = f"c{number}", rng.choice(TRUNKS)
        for delay in rng.choices([[0], [0, 0], [0, rng.randrange(400_000)]], [90, 5, 5])[0]:
            records.append(Record(start + delay, "setup", rng.randrange(300), call, trunk))
        for _ in range(rng.choices([0, 1, 2, 5], [1, 2000, 200, 20])[0]):
            end = start + rng.randrange(-5_000, 360_000)
            records.append(Record(end, "hangup", rng.randrange(300), call, UNNAMED))
    for _ in range(500):
        call = f"yesterday{rng.randrange(400)}"
        records.append(Record(rng.randrange(360_000), "hangup", rng.randrange(300), call, UNNAMED))
    rng.shuffle(records)
    return records


def draw_settings(rng, ceilings):
    cells = {(name, place): rng.randrange(1, 500) for name in SETTINGS for place in ceilings}
    settings = {key: seconds for key, seconds in cells.items() if rng.random() < 0.4}
    settings["lost", OPTION] = 180
    return settings


def draw_stretch(rng, records):
    """Returns an hour from the middle of the day, in which most hangups name their trunks."""
    trunk_of = {record.call: record.place for record in records if record.event == "setup"}
    return [
        record._replace(place=trunk_of[record.call]) if rng.random() < 0.9 else record
        for record in records
        if 13 * HOUR <= record.ms < 14 * HOUR
    ]


def compare_day(ceilings, records, settings={}):
    report = replay(ceilings, records, settings)
    expected = plain_replay(ceilings, records, settings)
    assert report.levels == expected.levels
    assert report.still_up == expected.still_up and len(expected.still_up) > 20
    assert report.cleared == expected.cleared and (len(expected.cleared) > 1000 or not settings)
    assert report.counts == expected.counts, (report.counts, expected.counts)


def compare_carried_over(ceilings, records, settings={}):
    """More calls are carried over than some of the ceilings allow."""
    expected = plain_replay(ceilings, records, settings, carry_over=True)
    assert replay(ceilings, records, settings, carry_over=True) == expected
    assert expected.counts["Calls carried over:"] > 400
    assert sum(call.switch == "unknown" for call in expected.cleared) > 10 or not settings


def busy_day():
    rng = random.Random(1)
    ceilings = draw_ceilings(rng)
    day = draw_day(rng)
    settings = draw_settings(rng, ceilings)
    coarse = in_whole_seconds(day)
    compare_day(ceilings, day)
    compare_day(ceilings, coarse)

    # In whole seconds, clearings often tie with hangups and setups. Cutting the log at noon leaves
    # calls that are due after its end.
    compare_day(ceilings, [record for record in coarse if record.ms < 12 * HOUR], settings)

    stretch = draw_stretch(rng, coarse)
    compare_carried_over(ceilings, stretch)
    compare_carried_over(ceilings, stretch, settings)


def stampede():
    """Ten thousand switches tie for the same places, and then race to hang up the same call."""
    trunk = Place("a", "t")
    ceilings = {Place("a"): 5_000, trunk: 10_000}
    records = [Record(0, "setup", 0, "first", trunk)]
    for switch in range(10_000):
        records.append(Record(1, "setup", switch, f"c{switch}", trunk))
        records.append(Record(2, "hangup", switch, "first", UNNAMED))

    report = replay(ceilings, records)
    assert report.levels == [
        Level(
            place, ceiling, peak=5_000, admitted=5_000, rejected=5_001,
            trunk_full=0, account_full=5_001, both_full=0, cleared=None, still_up=4_999,
        )
        for place, ceiling in ceilings.items()
    ]
    winners = sorted(range(10_000), key=lambda switch: digest(f"c{switch}"))[:4_999]
    assert report.still_up == [
        ListedCall(f"c{switch}", "a", "t", f"s{switch}", timestamp(1)) for switch in winners
    ]
    assert report.counts["hangups that released a call"] == 1
    assert report.counts["hangups that were duplicates"] == 9_999


def mass_clearing():
    """Ten thousand switches clear their calls at one instant, and each place is taken at once."""
    trunk = Place("a", "t")
    ceilings = {Place("a"): 10_000, trunk: 10_000}
    records = []
    for switch in range(10_000):
        records.append(Record(0, "setup", switch, f"old{switch}", trunk))
        records.append(Record(60_000, "setup", switch, f"new{switch}", trunk))
        if switch % 4 == 0:
            records.append(Record(60_000, "hangup", 9_999 - switch, f"old{switch}", UNNAMED))

    report = replay(ceilings, records, {("longest", OPTION): 60})
    assert report.levels == [
        Level(
            place, ceiling=10_000, peak=10_000, admitted=20_000, rejected=0,
            trunk_full=0, account_full=0, both_full=0, cleared=7_500, still_up=10_000,
        )
        for place in ceilings
    ]
    overdue = sorted((f"old{switch}" for switch in range(10_000) if switch % 4), key=digest)
    assert [row.call for row in report.cleared] == overdue
    assert report.counts["hangups that released a call"] == 2_500


def busy_stretch():
    """If the calls that were up at its start all fit, a stretch rejects what the whole day does."""
    rng = random.Random(3)
    east, west = Place("a", "east"), Place("a", "west")
    ceilings = {Place("a"): 2_500, east: 1_300, west: 1_400}
    begin, end = 3_600_000, 4_500_000
    starts = [rng.randrange(begin) for _ in range(20_000)]
    starts += [rng.randrange(begin, end) for _ in range(15_000)]
    records = []
    for number, start in enumerate(starts):
        call, trunk, length = f"c{number}", rng.choice([east, west]), rng.randrange(1, 360_000)
        records.append(Record(start, "setup", rng.randrange(20), call, trunk))
        records.append(Record(start + length, "hangup", rng.randrange(20), call, trunk))
    stretch = [record for record in records if begin <= record.ms < end]

    def peaks_and_rejections(report):
        return [
            (level.peak, level.rejected, level.trunk_full, level.account_full, level.both_full)
            for level in report.levels
        ]

    whole = peaks_and_rejections(replay(ceilings, records))
    assert peaks_and_rejections(replay(ceilings, stretch, carry_over=True)) == whole
    assert peaks_and_rejections(replay(ceilings, stretch)) != whole


def quiet_trunk():
    """Whole seconds leave each trunk about its share of the rejections, however it's logged."""
    rng = random.Random(2)
    busy, quiet = Place("a", "busy"), Place("a", "quiet")
    ceilings = {Place("a"): 1_600, busy: 9_999, quiet: 9_999}
    records = []
    for number in range(144_000):
        switch, trunk = rng.choices([(0, busy), (1, quiet)], [9, 1])[0]
        start = rng.randrange(4 * 3_600_000)
        records.append(Record(start, "setup", switch, f"c{number}", trunk))
        end = start + rng.randrange(120_000, 240_000)
        records.append(Record(end, "hangup", switch, f"c{number}", UNNAMED))
    records.sort()

    exact_levels = replay(ceilings, records).levels
    coarse_levels = replay(ceilings, in_whole_seconds(records)).levels
    for exact, coarse in zip(exact_levels, coarse_levels):
        assert abs(coarse.rejected - exact.rejected) < exact.rejected / 10, (exact, coarse)

    moved = [record._replace(switch=rng.randrange(7)) for record in records]
    rng.shuffle(moved)
    assert replay(ceilings, in_whole_seconds(moved)).levels == coarse_levels


busy_day()
quiet_trunk()
stampede()
mass_clearing()
busy_stretch()
