"""A slow, plain model of the replay, to compare the built program with."""
import hashlib
import heapq
from collections import Counter

from program import OPTION, SETTINGS, ClearedCall, Level, ListedCall, Place, Report, timestamp

VERDICTS = ["admitted", "trunk full", "account full", "both full"]


def digest(call):
    return hashlib.sha256(call.encode()).hexdigest()


def turn(record):
    """In a tie, "hangup" sorts before "setup", and then the digests of the ids decide."""
    return record.ms, record.event, digest(record.call)


def limit_ms(settings, trunk, has_hangup):
    applying = []
    for name in ["longest"] if has_hangup else SETTINGS:
        keys = [(name, at) for at in (trunk, Place(trunk.account), OPTION)]
        applying += [settings[key] * 1000 for key in keys if key in settings][:1]
    return min(applying, default=None)


def plain_replay(ceilings, records, settings={}, carry_over=False):
    """Works out the report one record at a time, with a timer for each call that's up."""
    load, peak, verdicts, counts = Counter(), Counter(), Counter(), Counter()
    seen, hung_up, up, rows = set(), set(), {}, {}
    has_setup = {record.call for record in records if record.event == "setup"}
    has_hangup = {record.call for record in records if record.event == "hangup"}
    timers, cleared_at, hung_up_at = [], {}, {}

    def clear_until(ms):
        while timers and timers[0][0] <= ms:
            due, call = heapq.heappop(timers)
            if call in up:
                cleared_at[call] = timestamp(due)
                verdicts.update((at, "cleared") for at in up[call])
                load.subtract(up.pop(call))

    def start(call, trunk, ms, shown_switch, shown_time):
        """Returns whether the call is admitted."""
        seen.add(call)
        account = Place(trunk.account)
        trunk_full, account_full = (load[at] == ceilings[at] for at in (trunk, account))
        verdict = VERDICTS[trunk_full + 2 * account_full]
        for at in (trunk, account):
            verdicts[at, verdict] += 1
            if verdict == "admitted":
                peak[at] = max(peak[at], load[at] + 1)
        if verdict == "admitted" and call not in hung_up:
            up[call] = [trunk, account]
            rows[call] = ListedCall(call, trunk.account, trunk.trunk, shown_switch, shown_time)
            load.update(up[call])
            if limit := limit_ms(settings, trunk, call in has_hangup):
                heapq.heappush(timers, (ms + limit, call))
        return verdict == "admitted"

    named = {
        record.call: record.place
        for record in records
        if record.call not in has_setup and record.place.account and record.place.trunk
    }
    carried = named if carry_over else {}
    earliest = min(record.ms for record in records)
    for call in sorted(carried, key=digest):
        start(call, carried[call], earliest, "unknown", "unknown")

    for ms, event, switch, call, place in sorted(records, key=turn):
        clear_until(ms - 1 if event == "hangup" else ms)
        if event == "hangup":
            if call not in has_setup and call not in carried:
                counts["hangups with no setup in the log"] += 1
            elif call in hung_up:
                counts["hangups that were duplicates"] += 1
            elif call not in seen:
                counts["hangups at or before their setup"] += 1
            elif call in up:
                counts["hangups that released a call"] += 1
            elif call in cleared_at:
                counts["hangups of a cleared call"] += 1
                hung_up_at[call] = timestamp(ms)
            else:
                counts["hangups of a rejected call"] += 1
            hung_up.add(call)
            load.subtract(up.pop(call, []))
        elif call in seen:
            counts["setups that were repeats"] += 1
        elif start(call, place, ms, f"s{switch}", timestamp(ms)):
            counts["setups admitted"] += 1
        else:
            counts["setups rejected"] += 1
    clear_until(max(record.ms for record in records))

    # If two counts were equal, the report could swap them unnoticed.
    assert len(set(counts.values())) == (9 if settings else 8), counts
    counts["Switches:"] = len({record.switch for record in records})
    counts["Records:"] = len(records)
    if carry_over:
        counts["Calls carried over:"] = len(carried)

    levels = [
        Level(
            place=at,
            ceiling=ceiling,
            peak=peak[at],
            admitted=verdicts[at, "admitted"],
            rejected=sum(verdicts[at, verdict] for verdict in VERDICTS if verdict != "admitted"),
            trunk_full=verdicts[at, "trunk full"],
            account_full=verdicts[at, "account full"],
            both_full=verdicts[at, "both full"],
            cleared=verdicts[at, "cleared"] if settings else None,
            still_up=load[at],
        )
        for at, ceiling in sorted(ceilings.items())
    ]
    cleared = [
        ClearedCall(*row, cleared_at[call], hung_up_at.get(call, "never"))
        for call, row in rows.items()
        if call in cleared_at
    ]
    return Report(levels, [rows[call] for call in up], cleared, dict(counts))
