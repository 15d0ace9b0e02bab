"""Runs the built program, $PROGRAM, on a generated day, and reads its report back.

`ceilings` maps each Place to its ceiling. `settings` maps a setting's name and a Place, or its name
and OPTION, to seconds. The files are written to the working folder.
"""
import os
import subprocess
from collections import namedtuple
from datetime import datetime, timedelta

MIDNIGHT = datetime(2027, 1, 6)
SETTINGS = ["longest", "lost"]
OPTION = "option"

# A trunk, or an account if `trunk` is blank.
Place = namedtuple("Place", "account trunk", defaults=[""])
UNNAMED = Place("", "")

# A row of the log. `ms` counts from midnight, and `switch` is a number.
Record = namedtuple("Record", "ms event switch call place")

# The report's rows. A Level's `cleared` is None if the report has no such column.
Level = namedtuple(
    "Level", "place ceiling peak admitted rejected trunk_full account_full both_full cleared still_up"
)
ListedCall = namedtuple("ListedCall", "call account trunk switch set_up_at")
ClearedCall = namedtuple("ClearedCall", [*ListedCall._fields, "cleared_at", "hung_up_at"])
Report = namedtuple("Report", "levels still_up cleared counts")


def timestamp(ms):
    return (MIDNIGHT + timedelta(milliseconds=ms)).isoformat(timespec="milliseconds") + "Z"


def in_whole_seconds(records):
    return [Record(ms - ms % 1000, *rest) for ms, *rest in records]


def replay(ceilings, records, settings={}, carry_over=False):
    """Returns every row of the report's sections, in order."""
    write_ceilings(ceilings, settings)
    write_log(records)
    options = [f"--{name}={seconds}" for (name, at), seconds in settings.items() if at == OPTION]
    options += ["--carry-over"] if carry_over else []
    command = [os.environ["PROGRAM"], *options, "ceilings.csv", "day.csv"]
    text = subprocess.run(command, check=True, stdout=subprocess.PIPE, text=True).stdout
    return read_report(text, has_settings=bool(settings))


def write_ceilings(ceilings, settings):
    columns = SETTINGS if settings else []
    with open("ceilings.csv", "w") as file:
        print("account,trunk,ceiling", *columns, sep=",", file=file)
        for place, ceiling in ceilings.items():
            cells = (settings.get((name, place), "") for name in columns)
            print(place.account, place.trunk, ceiling, *cells, sep=",", file=file)


def write_log(records):
    with open("day.csv", "w") as file:
        print("time,switch,event,call,account,trunk", file=file)
        for ms, event, switch, call, place in records:
            file.write(f"{timestamp(ms)},s{switch},{event},{call},{place.account},{place.trunk}\n")


def read_report(text, has_settings):
    table, *lists, counts = (section.splitlines() for section in text.split("\n\n"))
    if has_settings:
        up_lines, cleared_lines = lists
        still_up = read_list(up_lines, "Calls still up", ListedCall)
        cleared = read_list(cleared_lines, "Calls that were cleared", ClearedCall)
    else:
        (up_lines,) = lists
        still_up, cleared = read_list(up_lines, "Calls that never hung up", ListedCall), []
    _headings, *rows = table
    return Report(
        levels=[read_level(row, has_settings) for row in rows],
        still_up=still_up,
        cleared=cleared,
        counts={label: int(count) for label, count in (line.rsplit(None, 1) for line in counts)},
    )


def read_level(line, has_settings):
    account, trunk, *cells = line.split()
    *numbers, still_up = map(int, cells)
    cleared = numbers.pop() if has_settings else None
    return Level(Place(account, trunk.replace("(all)", "")), *numbers, cleared, still_up)


def read_list(lines, title, row_type):
    """A list has a title, and then headings and rows unless it's empty."""
    calls = [row_type(*line.split()) for line in lines[2:]]
    assert lines[0] == f"{title}: {len(calls)}"
    return calls
