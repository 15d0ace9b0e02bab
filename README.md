# ceiling-replay

Shows how a proposed set of concurrent-call ceilings would have treated a real day. Each switch in
the day's log gets its own concurrent replayer, and the replayers share the day's clock. A setup is
admitted if both its trunk and its account have room.

    stet build
    tmp/main sample/ceilings.csv sample/day.csv

If no log is named, it's read from standard input. The report begins like this, and ends with a count
of what became of the records ([sample/report.txt](sample/report.txt)):

    account  trunk  ceiling  peak  admitted  rejected  trunk full  account full  both full  still up
    acme     (all)        3     3         4         4           1             2          1         1
    acme     east         2     2         2         3           1             1          1         0
    acme     west         2     2         2         1           0             1          0         1
    bolt     (all)        4     1         2         0           0             0          0         1
    bolt     main         2     1         2         0           0             0          0         1

    Calls that never hung up: 2
    call  account  trunk  switch  set up at
    c4    acme     west   man     2027-01-06T09:03:00.000Z
    c10   bolt     main   gla     2027-01-06T09:31:00.000Z

`trunk full`, `account full` and `both full` divide the rejections by their cause, so they show which
ceiling to raise. The exit code is 1 for a mistake in an input, whose line is named, 2 for a wrong
argument or a file that can't be read, and 3 if the report can't be written.

## Input
Both files are CSV with a header. Rows and columns may be in any order, and extra columns are ignored.

The ceilings have a row for each trunk, and one with a blank trunk for each account:

    account,trunk,ceiling
    acme,,3
    acme,east,2

The log has a row for each setup and hangup, with an RFC 3339 time:

    time,switch,event,call,account,trunk
    2027-01-06T09:00:00Z,lon,setup,c1,acme,east
    2027-01-06T09:10:00Z,lon,hangup,c1,,

Hangups may be duplicated, or come before their setups. [NOTES.md](NOTES.md) has the details.

**Reused ids skew the report.** Each call needs an id of its own for the whole day, across all
switches. A later call with the same id is taken for a repeat, and adds no load.

The whole day is held in memory: ten million calls on 200 switches took about 30 s and 3 GB. With nearly
all of them cleared, and so listed, they took 60 s and 9 GB.

## Calls that lose their hangup or run too long
A call with no hangup holds its place all day, unless one of these settings gives it a limit:
- `longest` is the longest that any call may last.
- `lost` is how long a call is taken to last if it has no hangup anywhere in the log. **It's only an
  estimate, and is best set to a typical call's length.**

Each is a whole number of seconds from 1 to 604800, given as an option or in an optional column of the
ceilings. For each setting, a call takes its trunk's value, else its account's, else the option's. Here
acme's lost calls last two minutes, and calls on its conference trunk may run for an hour:

    account,trunk,ceiling,longest,lost
    acme,,3,,120
    acme,conf,2,3600,

A call's limit is the shorter of the settings that apply to it, and runs from its earliest setup. If
it's still up then, it's cleared, which frees its place at both levels. It still counts as admitted.
The day ends at the log's latest record, so a call that's due after that is still up.

    tmp/main --longest 900 --lost 180 sample/ceilings.csv sample/day.csv

With any setting, the report has a column `cleared` and a count of the hangups of cleared calls, and it
lists the calls like this. c4's hangup was lost, while c2's customer would have been cut off.

    Calls still up: 1
    call  account  trunk  switch  set up at
    c10   bolt     main   gla     2027-01-06T09:31:00.000Z

    Calls that were cleared: 3
    call  account  trunk  switch  set up at                 cleared at                hung up at
    c2    acme     east   lon     2027-01-06T09:01:00.000Z  2027-01-06T09:16:00.000Z  2027-01-06T09:20:00.000Z
    c4    acme     west   man     2027-01-06T09:03:00.000Z  2027-01-06T09:06:00.000Z  never
    c8    acme     east   man     2027-01-06T09:11:00.000Z  2027-01-06T09:14:00.000Z  never

## Calls that were already up when the log began
A replay starts with every trunk empty, so a log of just the busy stretch rejects too few setups. The
missing calls are in it, as hangups with no setup, and `--carry-over` counts them:

    tmp/main --carry-over sample/ceilings.csv stretch.csv

A call is carried over if it has no setup anywhere in the log, and one of its hangups names both an
account and a trunk. Here c1 is, so east is full when c3 comes:

    time,switch,event,call,account,trunk
    2027-01-06T13:00:00Z,lon,setup,c2,acme,east
    2027-01-06T13:01:00Z,lon,setup,c3,acme,east
    2027-01-06T13:02:00Z,man,hangup,c1,acme,east

A carried call is up just before the log's earliest record, and counts in `admitted` and toward `peak`.
Its earliest hangup releases it. Its `longest` runs from the log's earliest record, and if it's cleared,
it's listed first, with `unknown` for its switch and setup time. The report gains a line such as `Calls
carried over: 1`, and its counts of records, switches and setups leave those calls out. The log is
refused if a carried call's hangups name a trunk that has no ceiling, or two different trunks.

The option has these limits:
- **A call that spans the whole log can't be seen,** since it has no record there.
- **A call whose setup was lost is taken to be carried over,** so it holds a place from the log's start.
- **Carried calls can't exceed a ceiling.** They take their places in the order of their ids' digests,
  and one that finds its trunk or account full is rejected. It's counted in the table's `rejected` and
  in `Calls carried over`, and its hangup is one of a rejected call.

## Records with the same time
An earlier time goes first, even by a microsecond. At the same instant, hangups go first, then
clearings, then setups. So a hangup exactly at its call's limit releases it as usual, and a freed place
can be taken at once. The setups are judged one at a time, in the order of the SHA-256 digests of their
call ids, lowest first. The digest is of the id's UTF-8 bytes alone, as from `printf c4 | sha256sum`,
so c4 (0012a3fa…) goes before c6 (6db53c9d…).

That favors no switch, trunk or row. **On coarse times, such as whole seconds, it's fair over many
calls, but it can't tell which particular call was really turned away.**

## What's proved, and what's tested
Proved, each for its own step of the replay:
- **Ceilings.** There's one for each row that was read, and no account or trunk has two. Looking up a
  trunk that has a ceiling finds that trunk and the account that owns it. Any other finds nothing.
- **The log.** There's one record for each row that was read. A row's record has exactly its time,
  event, call id and switch, and a setup ties its call to the trunk that it names. A well-formed row is
  refused exactly when it's a setup whose trunk has no ceiling, or whose call has another trunk.
- **Carried calls.** A call is carried over only with the option, at most once, and never if it has a
  setup. It starts at the time of the log's earliest record. Of the hangups that were picked out as
  naming a trunk, each one's call is carried over on that trunk unless it has a setup, and no other call
  is. This step refuses the log exactly when such a call's hangups name a trunk with no ceiling or two
  trunks, and gives the line of one of them. From here on, a carry-over is one more record, and is
  judged like a setup.
- **Limits.** A call's limit is the shorter of the settings that apply to it, each from its trunk, else
  its account, else the option. A call gets a clearing at its earliest setup, or its carry-over, plus
  its limit, unless it has hung up by then or the log ends sooner. It gets none at any other time. From
  here on, a clearing is sorted and played as one more record.
- **Sorting.** The records are sorted by time. At one instant they go carry-overs, hangups, clearings,
  setups, with the carry-overs and the setups by their ids' digests. None is lost, repeated or changed.
- **Splitting.** Each switch gets just its own records, in order. Each record is set to wait for as
  many records as come before it in the day, except that hangups at one instant don't wait for each
  other, and nor do clearings.
- **The day's order.** A replayer plays each of its records once, only after the shared count of played
  records has reached that number, and adds to the count only afterward. In any order that keeps to
  those waits, no record is played ahead of one that goes before it by time, event or digest.
- **Counts.** Each trunk's and account's count equals the number of calls that it has up. No count or
  peak is above its ceiling, which rests on a check for room that's made on every admission.
- **Setups.** A verdict is "admitted" exactly when the trunk and the account both said that they had
  room, and a rejection names just those that said they were full. Both are given that same verdict. A
  rejected or repeated setup changes no count.
- **Hangups and clearings.** Each is given to both of its call's levels. At each level, it lowers the
  count by one if the call is up and changes no count otherwise. A call that has hung up or been
  cleared is never up again, and only one that's up can be cleared.
- **What became of a record** is what its two levels did with it. Nothing changes a level except
  a replayer that's playing a record.
- **The calls still up,** or that never hung up, are just those that have a setup or a carry-over and are
  up at their trunk. **The calls that were cleared** are just those that their trunk cleared. Each is
  picked once, with its earliest setup or its carry-over, and they're oldest first.

Checked at run time: a call's trunk and account agree on what each of its records did.

Only tested:
- How the replayers fit together, since the proofs follow one at a time. That covers giving each switch
  its replayer, sharing one count of played records, and waking each replayer so that the replay ends.
  So the whole of "rejected only if full when its turn comes" and of "no call stays up past its limit"
  is tested, by comparing generated days with a simple model. So is getting the same results whatever
  the order of the rows and their switches, with any settings, and with or without `--carry-over`.
- Picking out every hangup that names a trunk as the log is read, and refusing the first line at fault.
  A generated stretch of a day, whose carried calls all fit, gets the whole day's peaks and rejections.
- Fairness on coarse times. On a generated day with a busy trunk and a quiet one, cutting the times to
  whole seconds moves each trunk's rejections by less than a tenth.
- No replayer sees or acts on a call that's counted at just one level, and concurrent setups, hangups
  and clearings match some sequential order. Simulations check both ceilings and both counts at every
  step. They also race setups that tie, and a clearing with its call's hangups and other calls' setups,
  which the replay itself never does.
- Parsing the options, the CSV and its times, handing on each as it was parsed, accepting valid
  ceilings, and starting each level with its own ceiling.
- Adding up the rejections, the cleared calls and what became of the records, and writing the report.
  Every row of the built program's report is compared with a simple model's, on 250,000 calls without
  settings, half of them with, and an hour of them with `--carry-over`. Names that differ only in spaces
  or invisible characters look different in it.
- The order of listed calls that have the same time, with carried calls first, and which switch is
  listed for a call that has several setups at one instant.
