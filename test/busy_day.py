#!/usr/bin/env python3
"""Runs large days through the built program, $PROGRAM. It runs in an empty folder."""
import hashlib
import heapq
import os
import random
import subprocess
from collections import Counter, namedtuple
from datetime import datetime, timedelta

MIDNIGHT = datetime(2027, 1, 6)
VERDICTS = ["admitted", "trunk full", "account full", "both full"]
SETTINGS = ["longest", "lost"]

Report = namedtuple("Report", "levels still_up cleared counts")


def timestamp(ms):
    return (MIDNIGHT + timedelta(milliseconds=ms)).isoformat(timespec="milliseconds") + "Z"


def replay(ceilings, records, settings={}, carry_over=False):
    """Returns every row of the report's sections, in order.

    A key of `settings` is a setting's name with a trunk, an account or "option".
    """
    columns = SETTINGS if settings else []
    with open("ceilings.csv", "w") as file:
        print("account,trunk,ceiling", *columns, sep=",", file=file)
        for at, ceiling in ceilings.items():
            cells = (settings.get((name, at), "") for name in columns)
            print(*at, ceiling, *cells, sep=",", file=file)
    with open("day.csv", "w") as file:
        print("time,switch,event,call,account,trunk", file=file)
        for ms, event, switch, call, (account, trunk) in records:
            file.write(f"{timestamp(ms)},s{switch},{event},{call},{account},{trunk}\n")

    options = [f"--{name}={seconds}" for (name, at), seconds in settings.items() if at == "option"]
    options += ["--carry-over"] if carry_over else []
    command = [os.environ["PROGRAM"], *options, "ceilings.csv", "day.csv"]
    report = subprocess.run(command, check=True, stdout=subprocess.PIPE, text=True).stdout
    table, *lists, counts = (section.splitlines() for section in report.split("\n\n"))
    titles = ["still up", "that were cleared"] if settings else ["that never hung up"]
    assert len(lists) == len(titles)
    for title, lines in zip(titles, lists):
        assert lines[0] == f"Calls {title}: {len(lines[2:])}"
    return Report(
        levels=[
            ((account, trunk.replace("(all)", "")), [int(number) for number in numbers])
            for account, trunk, *numbers in map(str.split, table[1:])
        ],
        still_up=[line.split() for line in lists[0][2:]],
        cleared=[line.split() for line in lists[1][2:]] if settings else [],
        counts={label: int(count) for label, count in (line.rsplit(None, 1) for line in counts)},
    )


def digest(call):
    return hashlib.sha256(call.encode()).hexdigest()


def turn(record):
    """In a tie, "hangup" sorts before "setup", and then the digests of the ids decide."""
    ms, event, _, call, _ = record
    return ms, event, digest(call)


def in_whole_seconds(records):
    return [(ms - ms % 1000, *rest) for ms, *rest in records]


def limit_ms(settings, trunk, has_hangup):
    applying = []
    for name in ["longest"] if has_hangup else SETTINGS:
        keys = [(name, at) for at in (trunk, (trunk[0], ""), "option")]
        applying += [settings[key] * 1000 for key in keys if key in settings][:1]
    return min(applying, default=None)


def plain_replay(ceilings, records, settings={}, carry_over=False):
    """Works out the same answer one record at a time, with a timer for each call that's up."""
    load, peak, verdicts, counts = Counter(), Counter(), Counter(), Counter()
    seen, hung_up, up, rows = set(), set(), {}, {}
    has_setup = {call for _, event, _, call, _ in records if event == "setup"}
    has_hangup = {call for _, event, _, call, _ in records if event == "hangup"}
    timers, cleared_at, hung_up_at = [], {}, {}

    def clear_until(ms):
        while timers and timers[0][0] <= ms:
            due, call = heapq.heappop(timers)
            if call in up:
                cleared_at[call] = timestamp(due)
                verdicts.update((at, "cleared") for at in up[call])
                load.subtract(up.pop(call))

    def start(call, trunk, ms, shown):
        """Returns whether the call is admitted. `shown` is its switch and time in the lists."""
        seen.add(call)
        account = (trunk[0], "")
        trunk_full, account_full = (load[at] == ceilings[at] for at in (trunk, account))
        verdict = VERDICTS[trunk_full + 2 * account_full]
        for at in (trunk, account):
            verdicts[at, verdict] += 1
            if verdict == "admitted":
                peak[at] = max(peak[at], load[at] + 1)
        if verdict == "admitted" and call not in hung_up:
            up[call] = [trunk, account]
            rows[call] = [call, *trunk, *shown]
            load.update(up[call])
            if limit := limit_ms(settings, trunk, call in has_hangup):
                heapq.heappush(timers, (ms + limit, call))
        return verdict == "admitted"

    named = {call: trunk for *_, call, trunk in records if call not in has_setup and all(trunk)}
    carried = named if carry_over else {}
    earliest = min(ms for ms, *_ in records)
    for call in sorted(carried, key=digest):
        start(call, carried[call], earliest, ["unknown", "unknown"])

    for ms, event, switch, call, trunk in sorted(records, key=turn):
        clear_until(ms - 1 if event == "hangup" else ms)
        if event == "hangup":
            if call not in has_setup and call not in carried:
                counts["hangups with no setup in the log"] += 1
            elif call in hung_up:
                counts["hangups that were duplicates"] += 1
            elif call not in seen:
                counts["hangups at or before their setup"] += 1
            elif call in up:
                counts["hangups that released a call"] += 1
            elif call in cleared_at:
                counts["hangups of a cleared call"] += 1
                hung_up_at[call] = timestamp(ms)
            else:
                counts["hangups of a rejected call"] += 1
            hung_up.add(call)
            load.subtract(up.pop(call, []))
        elif call in seen:
            counts["setups that were repeats"] += 1
        elif start(call, trunk, ms, [f"s{switch}", timestamp(ms)]):
            counts["setups admitted"] += 1
        else:
            counts["setups rejected"] += 1
    clear_until(max(ms for ms, *_ in records))

    # If two counts were equal, the report could swap them unnoticed.
    assert len(set(counts.values())) == (9 if settings else 8), counts
    counts["Switches:"] = len({switch for _, _, switch, _, _ in records})
    counts["Records:"] = len(records)
    if carry_over:
        counts["Calls carried over:"] = len(carried)

    levels = []
    for at, ceiling in sorted(ceilings.items()):
        admitted, *rejected = (verdicts[at, verdict] for verdict in VERDICTS)
        endings = [verdicts[at, "cleared"], load[at]] if settings else [load[at]]
        levels.append((at, [ceiling, peak[at], admitted, sum(rejected), *rejected, *endings]))
    cleared = [
        [*row, cleared_at[call], hung_up_at.get(call, "never")]
        for call, row in rows.items()
        if call in cleared_at
    ]
    return Report(levels, [rows[call] for call in up], cleared, dict(counts))


def busy_day():
    """No two calls start at the same time, until the times are cut to whole seconds."""
    rng = random.Random(1)
    trunks = [(f"a{account}", f"t{trunk}") for account in range(20) for trunk in range(4)]
    ceilings = {trunk: rng.randrange(15) for trunk in trunks}
    ceilings.update({(account, ""): rng.randrange(15, 35) for account, _ in trunks})
    records = []
    for number, start in enumerate(rng.sample(range(86_400_000), 250_000)):
        call, trunk = f"c{number}", rng.choice(trunks)
        for delay in rng.choices([[0], [0, 0], [0, rng.randrange(400_000)]], [90, 5, 5])[0]:
            records.append((start + delay, "setup", rng.randrange(300), call, trunk))
        for _ in range(rng.choices([0, 1, 2, 5], [1, 2000, 200, 20])[0]):
            end = start + rng.randrange(-5_000, 360_000)
            records.append((end, "hangup", rng.randrange(300), call, ("", "")))
    for _ in range(500):
        call = f"yesterday{rng.randrange(400)}"
        records.append((rng.randrange(360_000), "hangup", rng.randrange(300), call, ("", "")))
    rng.shuffle(records)

    # In whole seconds, clearings often tie with hangups and setups. Cutting the log at noon leaves
    # calls that are due after its end.
    given = {(name, at): rng.randrange(1, 500) for name in SETTINGS for at in ceilings}
    given = {key: seconds for key, seconds in given.items() if rng.random() < 0.4}
    given["lost", "option"] = 180
    coarse = in_whole_seconds(records)
    cut_short = [record for record in coarse if record[0] < 43_200_000]

    for log, settings in (records, {}), (coarse, {}), (cut_short, given):
        report, expected = replay(ceilings, log, settings), plain_replay(ceilings, log, settings)
        assert report.levels == expected.levels
        assert report.still_up == expected.still_up and len(expected.still_up) > 20
        assert report.cleared == expected.cleared and (len(expected.cleared) > 1000 or not settings)
        assert report.counts == expected.counts, (report.counts, expected.counts)

    # An hour from the middle of the day, in which most hangups name their trunks. More calls are
    # carried over than some of the ceilings allow.
    trunk_of = {call: trunk for _, event, _, call, trunk in records if event == "setup"}
    stretch = [
        (ms, event, switch, call, trunk_of[call] if rng.random() < 0.9 else trunk)
        for ms, event, switch, call, trunk in coarse
        if 46_800_000 <= ms < 50_400_000
    ]
    for settings in {}, given:
        expected = plain_replay(ceilings, stretch, settings, carry_over=True)
        assert replay(ceilings, stretch, settings, carry_over=True) == expected
        assert expected.counts["Calls carried over:"] > 400
        assert sum(row[3] == "unknown" for row in expected.cleared) > 10 or not settings


def stampede():
    """Ten thousand switches tie for the same places, and then race to hang up the same call."""
    ceilings = {("a", ""): 5_000, ("a", "t"): 10_000}
    records = [(0, "setup", 0, "first", ("a", "t"))]
    for switch in range(10_000):
        records.append((1, "setup", switch, f"c{switch}", ("a", "t")))
        records.append((2, "hangup", switch, "first", ("", "")))
    levels, still_up, _, counts = replay(ceilings, records)
    numbers = [5_000, 5_000, 5_001, 0, 5_001, 0, 4_999]
    assert levels == [(at, [ceiling, *numbers]) for at, ceiling in ceilings.items()]
    winners = sorted((f"c{switch}" for switch in range(10_000)), key=digest)[:4_999]
    assert [call for call, *_ in still_up] == winners
    assert all(row == [f"c{row[3][1:]}", "a", "t", row[3], timestamp(1)] for row in still_up)
    assert counts["hangups that released a call"] == 1
    assert counts["hangups that were duplicates"] == 9_999


def mass_clearing():
    """Ten thousand switches clear their calls at one instant, and each place is taken at once."""
    ceilings = {("a", ""): 10_000, ("a", "t"): 10_000}
    records = []
    for switch in range(10_000):
        records.append((0, "setup", switch, f"old{switch}", ("a", "t")))
        records.append((60_000, "setup", switch, f"new{switch}", ("a", "t")))
        if switch % 4 == 0:
            records.append((60_000, "hangup", 9_999 - switch, f"old{switch}", ("", "")))
    levels, _, cleared, counts = replay(ceilings, records, {("longest", "option"): 60})
    assert levels == [(at, [10_000, 10_000, 20_000, 0, 0, 0, 0, 7_500, 10_000]) for at in ceilings]
    overdue = sorted((f"old{switch}" for switch in range(10_000) if switch % 4), key=digest)
    assert [call for call, *_ in cleared] == overdue
    assert counts["hangups that released a call"] == 2_500


def busy_stretch():
    """If the calls that were up at its start all fit, a stretch rejects what the whole day does."""
    rng = random.Random(3)
    trunks = [("a", "east"), ("a", "west")]
    ceilings = {("a", ""): 2_500, trunks[0]: 1_300, trunks[1]: 1_400}
    begin, end = 3_600_000, 4_500_000
    starts = [rng.randrange(begin) for _ in range(20_000)]
    starts += [rng.randrange(begin, end) for _ in range(15_000)]
    records = []
    for number, start in enumerate(starts):
        call, trunk, length = f"c{number}", rng.choice(trunks), rng.randrange(1, 360_000)
        records.append((start, "setup", rng.randrange(20), call, trunk))
        records.append((start + length, "hangup", rng.randrange(20), call, trunk))
    stretch = [record for record in records if begin <= record[0] < end]

    def peaks_and_rejections(report):
        return [(peak, rejected) for _, (_, peak, _, *rejected, _) in report.levels]

    whole = peaks_and_rejections(replay(ceilings, records))
    assert peaks_and_rejections(replay(ceilings, stretch, carry_over=True)) == whole
    assert peaks_and_rejections(replay(ceilings, stretch)) != whole


def quiet_trunk():
    """Whole seconds leave each trunk about its share of the rejections, however it's logged."""
    rng = random.Random(2)
    ceilings = {("a", ""): 1_600, ("a", "busy"): 9_999, ("a", "quiet"): 9_999}
    records = []
    for number in range(144_000):
        switch, trunk = rng.choices([(0, "busy"), (1, "quiet")], [9, 1])[0]
        start = rng.randrange(4 * 3_600_000)
        records.append((start, "setup", switch, f"c{number}", ("a", trunk)))
        end = start + rng.randrange(120_000, 240_000)
        records.append((end, "hangup", switch, f"c{number}", ("", "")))
    records.sort()

    exact, coarse = (replay(ceilings, log).levels for log in (records, in_whole_seconds(records)))
    for (at, (_, _, _, expected, *_)), (_, (_, _, _, rejected, *_)) in zip(exact, coarse):
        assert abs(rejected - expected) < expected / 10, (at, rejected, expected)

    moved = [(ms, event, rng.randrange(7), *rest) for ms, event, _, *rest in records]
    rng.shuffle(moved)
    assert replay(ceilings, in_whole_seconds(moved)).levels == coarse


busy_day()
quiet_trunk()
stampede()
mass_clearing()
busy_stretch()
