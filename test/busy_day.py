#!/usr/bin/env python3
"""Runs large days through the built program, $PROGRAM. It runs in an empty folder."""
import os
import random
import subprocess
from collections import Counter
from datetime import datetime, timedelta

MIDNIGHT = datetime(2027, 1, 6)
VERDICTS = ["admitted", "trunk full", "account full", "both full"]


def replay(ceilings, records):
    """Returns the report's numbers for each level, and the calls that never hung up."""
    with open("ceilings.csv", "w") as file:
        print("account,trunk,ceiling", file=file)
        for (account, trunk), ceiling in ceilings.items():
            print(account, trunk, ceiling, sep=",", file=file)
    with open("day.csv", "w") as file:
        print("time,switch,event,call,account,trunk", file=file)
        for ms, event, switch, call, (account, trunk) in records:
            time = (MIDNIGHT + timedelta(milliseconds=ms)).isoformat()
            file.write(f"{time}Z,s{switch},{event},{call},{account},{trunk}\n")

    command = [os.environ["PROGRAM"], "ceilings.csv", "day.csv"]
    report = subprocess.run(command, check=True, stdout=subprocess.PIPE, text=True).stdout
    table, still_up, _ = (section.splitlines() for section in report.split("\n\n"))
    levels = {}
    for account, trunk, *numbers in map(str.split, table[1:]):
        levels[account, trunk.replace("(all)", "")] = [int(number) for number in numbers]
    return levels, [line.split()[0] for line in still_up[2:]]


def plain_replay(ceilings, records):
    """Works out the same answer one record at a time."""
    load, peak, verdicts = Counter(), Counter(), Counter()
    seen, hung_up, up = set(), set(), {}
    for _, event, _, call, trunk in sorted(records):  # In a tie, "hangup" sorts before "setup".
        if event == "hangup":
            hung_up.add(call)
            load.subtract(up.pop(call, []))
        elif call not in seen:
            seen.add(call)
            account = (trunk[0], "")
            trunk_full, account_full = (load[at] == ceilings[at] for at in (trunk, account))
            verdict = VERDICTS[trunk_full + 2 * account_full]
            for at in (trunk, account):
                verdicts[at, verdict] += 1
                if verdict == "admitted":
                    peak[at] = max(peak[at], load[at] + 1)
            if verdict == "admitted" and call not in hung_up:
                up[call] = [trunk, account]
                load.update(up[call])

    levels = {}
    for at, ceiling in ceilings.items():
        admitted, *rejected = (verdicts[at, verdict] for verdict in VERDICTS)
        levels[at] = [ceiling, peak[at], admitted, sum(rejected), *rejected, load[at]]
    return levels, list(up)


def busy_day():
    """No two calls start at the same time, so there's only one right report."""
    rng = random.Random(1)
    trunks = [(f"a{account}", f"t{trunk}") for account in range(20) for trunk in range(4)]
    ceilings = {trunk: rng.randrange(15) for trunk in trunks}
    ceilings.update({(account, ""): rng.randrange(15, 35) for account, _ in trunks})
    records = []
    for number, start in enumerate(rng.sample(range(86_400_000), 250_000)):
        call, trunk = f"c{number}", rng.choice(trunks)
        for _ in range(2 if rng.random() < 0.01 else 1):
            records.append((start, "setup", rng.randrange(300), call, trunk))
        for _ in range(rng.choices([0, 1, 2, 5], [1, 2000, 200, 20])[0]):
            end = start + rng.randrange(-5_000, 360_000)
            records.append((end, "hangup", rng.randrange(300), call, ("", "")))
    rng.shuffle(records)
    assert replay(ceilings, records) == plain_replay(ceilings, records)


def stampede():
    """Ten thousand switches race for the same places, and then all hang up the same call."""
    ceilings = {("a", ""): 5_000, ("a", "t"): 10_000}
    records = [(0, "setup", 0, "first", ("a", "t"))]
    for switch in range(10_000):
        records.append((1, "setup", switch, f"c{switch}", ("a", "t")))
        records.append((2, "hangup", switch, "first", ("", "")))
    levels, still_up = replay(ceilings, records)
    assert levels == {at: [ceilings[at], 5_000, 5_000, 5_001, 0, 5_001, 0, 4_999] for at in ceilings}
    assert len(set(still_up)) == 4_999 and "first" not in still_up


def fair_race():
    """Switches whose setups tie take turns, so no trunk gets all of the rejections."""
    ceilings = {("a", ""): 30, ("a", "t0"): 30, ("a", "t1"): 30, ("a", "t2"): 30}
    records = [(0, "setup", n // 30, f"c{n}", ("a", f"t{n // 30}")) for n in range(90)]
    levels, _ = replay(ceilings, records)
    assert [levels[at][-1] for at in ceilings] == [30, 10, 10, 10], levels


busy_day()
stampede()
fair_race()
