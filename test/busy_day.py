#!/usr/bin/env python3
"""Runs large days through the built program, $PROGRAM. It runs in an empty folder."""
import hashlib
import os
import random
import subprocess
from collections import Counter, namedtuple
from datetime import datetime, timedelta

MIDNIGHT = datetime(2027, 1, 6)
VERDICTS = ["admitted", "trunk full", "account full", "both full"]

Report = namedtuple("Report", "levels still_up counts")


def timestamp(ms):
    return (MIDNIGHT + timedelta(milliseconds=ms)).isoformat(timespec="milliseconds") + "Z"


def replay(ceilings, records):
    """Returns every row of the report's three sections, in order."""
    with open("ceilings.csv", "w") as file:
        print("account,trunk,ceiling", file=file)
        for (account, trunk), ceiling in ceilings.items():
            print(account, trunk, ceiling, sep=",", file=file)
    with open("day.csv", "w") as file:
        print("time,switch,event,call,account,trunk", file=file)
        for ms, event, switch, call, (account, trunk) in records:
            file.write(f"{timestamp(ms)},s{switch},{event},{call},{account},{trunk}\n")

    command = [os.environ["PROGRAM"], "ceilings.csv", "day.csv"]
    report = subprocess.run(command, check=True, stdout=subprocess.PIPE, text=True).stdout
    table, still_up, counts = (section.splitlines() for section in report.split("\n\n"))
    assert still_up[0] == f"Calls that never hung up: {len(still_up[2:])}"
    return Report(
        levels=[
            ((account, trunk.replace("(all)", "")), [int(number) for number in numbers])
            for account, trunk, *numbers in map(str.split, table[1:])
        ],
        still_up=[line.split() for line in still_up[2:]],
        counts={label: int(count) for label, count in (line.rsplit(None, 1) for line in counts)},
    )


def digest(call):
    return hashlib.sha256(call.encode()).hexdigest()


def turn(record):
    """In a tie, "hangup" sorts before "setup", and then the digests of the ids decide."""
    ms, event, _, call, _ = record
    return ms, event, digest(call)


def in_whole_seconds(records):
    return [(ms - ms % 1000, *rest) for ms, *rest in records]


def plain_replay(ceilings, records):
    """Works out the same answer one record at a time."""
    load, peak, verdicts, counts = Counter(), Counter(), Counter(), Counter()
    seen, hung_up, up, rows = set(), set(), {}, {}
    has_setup = {call for _, event, _, call, _ in records if event == "setup"}

    for ms, event, switch, call, trunk in sorted(records, key=turn):
        if event == "hangup":
            if call not in has_setup:
                counts["hangups with no setup in the log"] += 1
            elif call in hung_up:
                counts["hangups that were duplicates"] += 1
            elif call not in seen:
                counts["hangups at or before their setup"] += 1
            elif call in up:
                counts["hangups that released a call"] += 1
            else:
                counts["hangups of a rejected call"] += 1
            hung_up.add(call)
            load.subtract(up.pop(call, []))
        elif call in seen:
            counts["setups that were repeats"] += 1
        else:
            seen.add(call)
            account = (trunk[0], "")
            trunk_full, account_full = (load[at] == ceilings[at] for at in (trunk, account))
            verdict = VERDICTS[trunk_full + 2 * account_full]
            counts["setups admitted" if verdict == "admitted" else "setups rejected"] += 1
            for at in (trunk, account):
                verdicts[at, verdict] += 1
                if verdict == "admitted":
                    peak[at] = max(peak[at], load[at] + 1)
            if verdict == "admitted" and call not in hung_up:
                up[call] = [trunk, account]
                rows[call] = [call, *trunk, f"s{switch}", timestamp(ms)]
                load.update(up[call])

    # If two counts were equal, the report could swap them unnoticed.
    assert len(set(counts.values())) == 8, counts
    counts["Switches:"] = len({switch for _, _, switch, _, _ in records})
    counts["Records:"] = len(records)

    levels = []
    for at, ceiling in sorted(ceilings.items()):
        admitted, *rejected = (verdicts[at, verdict] for verdict in VERDICTS)
        levels.append((at, [ceiling, peak[at], admitted, sum(rejected), *rejected, load[at]]))
    return Report(levels, [rows[call] for call in up], dict(counts))


def busy_day():
    """No two calls start at the same time, until the times are cut to whole seconds."""
    rng = random.Random(1)
    trunks = [(f"a{account}", f"t{trunk}") for account in range(20) for trunk in range(4)]
    ceilings = {trunk: rng.randrange(15) for trunk in trunks}
    ceilings.update({(account, ""): rng.randrange(15, 35) for account, _ in trunks})
    records = []
    for number, start in enumerate(rng.sample(range(86_400_000), 250_000)):
        call, trunk = f"c{number}", rng.choice(trunks)
        for delay in rng.choices([[0], [0, 0], [0, rng.randrange(400_000)]], [90, 5, 5])[0]:
            records.append((start + delay, "setup", rng.randrange(300), call, trunk))
        for _ in range(rng.choices([0, 1, 2, 5], [1, 2000, 200, 20])[0]):
            end = start + rng.randrange(-5_000, 360_000)
            records.append((end, "hangup", rng.randrange(300), call, ("", "")))
    for _ in range(500):
        call = f"yesterday{rng.randrange(400)}"
        records.append((rng.randrange(360_000), "hangup", rng.randrange(300), call, ("", "")))
    rng.shuffle(records)

    for log in records, in_whole_seconds(records):
        report, expected = replay(ceilings, log), plain_replay(ceilings, log)
        assert report.levels == expected.levels
        assert report.still_up == expected.still_up and len(expected.still_up) > 20
        assert report.counts == expected.counts, (report.counts, expected.counts)


def stampede():
    """Ten thousand switches tie for the same places, and then race to hang up the same call."""
    ceilings = {("a", ""): 5_000, ("a", "t"): 10_000}
    records = [(0, "setup", 0, "first", ("a", "t"))]
    for switch in range(10_000):
        records.append((1, "setup", switch, f"c{switch}", ("a", "t")))
        records.append((2, "hangup", switch, "first", ("", "")))
    levels, still_up, counts = replay(ceilings, records)
    numbers = [5_000, 5_000, 5_001, 0, 5_001, 0, 4_999]
    assert levels == [(at, [ceiling, *numbers]) for at, ceiling in ceilings.items()]
    winners = sorted((f"c{switch}" for switch in range(10_000)), key=digest)[:4_999]
    assert [call for call, *_ in still_up] == winners
    assert all(row == [f"c{row[3][1:]}", "a", "t", row[3], timestamp(1)] for row in still_up)
    assert counts["hangups that released a call"] == 1
    assert counts["hangups that were duplicates"] == 9_999


def quiet_trunk():
    """Whole seconds leave each trunk about its share of the rejections, however it's logged."""
    rng = random.Random(2)
    ceilings = {("a", ""): 1_600, ("a", "busy"): 9_999, ("a", "quiet"): 9_999}
    records = []
    for number in range(144_000):
        switch, trunk = rng.choices([(0, "busy"), (1, "quiet")], [9, 1])[0]
        start = rng.randrange(4 * 3_600_000)
        records.append((start, "setup", switch, f"c{number}", ("a", trunk)))
        end = start + rng.randrange(120_000, 240_000)
        records.append((end, "hangup", switch, f"c{number}", ("", "")))
    records.sort()

    exact, coarse = (replay(ceilings, log).levels for log in (records, in_whole_seconds(records)))
    for (at, (_, _, _, expected, *_)), (_, (_, _, _, rejected, *_)) in zip(exact, coarse):
        assert abs(rejected - expected) < expected / 10, (at, rejected, expected)

    moved = [(ms, event, rng.randrange(7), *rest) for ms, event, _, *rest in records]
    rng.shuffle(moved)
    assert replay(ceilings, in_whole_seconds(moved)).levels == coarse


busy_day()
quiet_trunk()
stampede()
