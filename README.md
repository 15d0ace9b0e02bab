# ceiling-replay

A voice carrier sets a ceiling on how many calls each account may have up at once, and another for each
trunk inside the account. This program shows how a proposed set of ceilings would have treated a real
day. It reads a log of the day's call setups and hangups, and admits each setup if both its trunk and
its account have room. Each switch in the log gets its own concurrent replayer, and the replayers share
the day's clock.

To build the program and replay the sample day, run these from the project's top folder:

    stet build
    tmp/main sample/ceilings.csv sample/day.csv

If no log is named, it's read from standard input. The report gives the peak and the rejections of each
account and trunk, lists the calls that never hung up, and counts what became of the records. The whole
of it is in [sample/report.txt](sample/report.txt), and it begins like this:

    account  trunk  ceiling  peak  admitted  rejected  trunk full  account full  both full  still up
    acme     (all)        3     3         4         4           1             2          1         1
    acme     east         2     2         2         3           1             1          1         0
    acme     west         2     2         2         1           0             1          0         1
    bolt     (all)        4     1         2         0           0             0          0         1
    bolt     main         2     1         2         0           0             0          0         1

    Calls that never hung up: 2
    call  account  trunk  switch  set up at
    c4    acme     west   man     2027-01-06T09:03:00.000Z
    c10   bolt     main   gla     2027-01-06T09:31:00.000Z

`trunk full`, `account full` and `both full` divide the rejections by their cause, so they show which
ceiling to raise. The exit code is 1 for a mistake in an input, whose line is named, 2 for a wrong
argument or a file that can't be read, and 3 if the report can't be written.

Names and ids are always written whole. A cell that's shown wider than 100 columns, with any quotes and
escapes, doesn't widen its column. It just pushes the rest of its own row to the right.

## Input
Both files are CSV with a header. Rows and columns may be in any order, and extra columns are ignored,
unless one in the ceilings is nearly the name of a setting (see below).

**A row is one line, so a cell can't hold a line break.** A quote that's still open at the end of its
line is refused, even in the header or an extra column. A quoted cell may hold commas, doubled quotes
and a CR with no LF, and lines may end in CR LF.

The ceilings have a row for each trunk, and one with a blank trunk for each account:

    account,trunk,ceiling
    acme,,3
    acme,east,2

The log has a row for each setup and hangup, with an RFC 3339 time:

    time,switch,event,call,account,trunk
    2027-01-06T09:00:00Z,lon,setup,c1,acme,east
    2027-01-06T09:10:00Z,lon,hangup,c1,,

Hangups may be duplicated, or come before their setups. [NOTES.md](NOTES.md) has the details.

The whole day is held in memory: ten million calls on 200 switches took about 30 s and 3 GB. With nearly
all of them cleared, and so listed, they took 60 s and 9 GB.

## Calls that lose their hangup or run too long
A call with no hangup holds its place all day, unless one of these settings gives it a limit:
- `longest` is the longest that any call may last.
- `lost` is how long a call is taken to last if it has no hangup anywhere in the log. **It's only an
  estimate, and is best set to a typical call's length on a whole day's log.**

**Leave `lost` off for a short stretch,** both as an option and in the ceilings. The log can't tell a
lost hangup from one that's past its end, so calls that were really still up are cleared, which can undo
`--carry-over`. One day that lost no record rejected 170 setups from 13:00 to 13:15. That stretch alone
rejected 156 with `--carry-over`, but only 94 with `--lost 180` too.

Each setting is a whole number of seconds from 1 to 604800, given as an option or in an optional column
of the ceilings. For each, a call takes its trunk's value, else its account's, else the option's. Here
acme's lost calls last two minutes, and calls on its conference trunk may run for an hour:

    account,trunk,ceiling,longest,lost
    acme,,3,,120
    acme,conf,2,3600,

A column of the ceilings that would be `longest` or `lost` but for capitals or white space at its ends,
such as `Lost`, is refused. That holds even if its cells are blank, or the exact column is there too.

A call's limit is the shorter of the settings that apply to it, and runs from its earliest setup. If
it's still up then, it's cleared, which frees its place at both levels. It still counts as admitted.
The day ends at the log's latest record, so a call that's due after that is still up.

    tmp/main --longest 900 --lost 180 sample/ceilings.csv sample/day.csv

With any setting, the report has a column `cleared` and a count of the hangups of cleared calls, and it
lists the calls like this. c4's hangup was lost, while c2's customer would have been cut off.

    Calls still up: 1
    call  account  trunk  switch  set up at
    c10   bolt     main   gla     2027-01-06T09:31:00.000Z

    Calls that were cleared: 3
    call  account  trunk  switch  set up at                 cleared at                hung up at
    c2    acme     east   lon     2027-01-06T09:01:00.000Z  2027-01-06T09:16:00.000Z  2027-01-06T09:20:00.000Z
    c4    acme     west   man     2027-01-06T09:03:00.000Z  2027-01-06T09:06:00.000Z  never
    c8    acme     east   man     2027-01-06T09:11:00.000Z  2027-01-06T09:14:00.000Z  never

## Calls that were already up when the log began
A replay starts with every trunk empty, so a log of just the busy stretch rejects too few setups. The
missing calls are in it, as hangups with no setup, and `--carry-over` counts them. A call is carried
over if it has no setup anywhere in the log, and one of its hangups names both an account and a trunk.
In [sample/stretch.csv](sample/stretch.csv), c1 is such a call:

    time,switch,event,call,account,trunk
    2027-01-06T13:00:00Z,lon,setup,c2,acme,east
    2027-01-06T13:01:00Z,lon,setup,c3,acme,east
    2027-01-06T13:02:00Z,man,hangup,c1,acme,east

Run it with the option:

    tmp/main --carry-over sample/ceilings.csv sample/stretch.csv

The report's first rows show that east was full when c3 came:

    account  trunk  ceiling  peak  admitted  rejected  trunk full  account full  both full  still up
    acme     (all)        3     2         2         1           1             0          0         1
    acme     east         2     2         2         1           1             0          0         1

A carried call is up just before the log's earliest record, and counts in `admitted` and toward `peak`.
Its earliest hangup releases it. Its `longest` runs from the log's earliest record, and if it's cleared,
it's listed first, with `unknown` for its switch and setup time. The report gains a line such as `Calls
carried over: 1`, and its counts of records, switches and setups leave those calls out. The log is
refused if a carried call's hangups name a trunk that has no ceiling, or two different trunks.

The option falls short in these ways:
- **A call that spans the whole log can't be seen,** since it has no record there.
- **It's for short stretches, and can invent congestion on a long log.** A call whose setup was lost is
  taken to be carried over, so it holds a place from the log's start until its hangup, even hours later.
  A day of 20,000 calls on a trunk of 80, with about one setup in 200 lost, peaked at 68 and rejected
  nothing. With the option, it rejected 4,969 setups.
- **A setup past the log's end counts as lost.** If its hangup came early and is in the log, the call is
  carried over.
- **A duplicate of a hangup from before the log can carry its call over,** though the call had ended.
- **Carried calls can't exceed a ceiling.** They take their places in the order of their ids' digests,
  and one that finds its trunk or account full is rejected. It's counted in the table's `rejected` and
  in `Calls carried over`, and its hangup is one of a rejected call.

## Records with the same time
An earlier time goes first, even by a microsecond. At the same instant, hangups go first, then
clearings, then setups. So a hangup exactly at its call's limit releases it as usual, and a freed place
can be taken at once. The setups are judged one at a time, in the order of the SHA-256 digests of their
call ids, lowest first. The digest is of the id's UTF-8 bytes alone, as from `printf c4 | sha256sum`,
so c4 (0012a3fa…) goes before c6 (6db53c9d…).

That favors no switch, trunk or row. **On coarse times, such as whole seconds, it's fair over many
calls, but it can't tell which particular call was really turned away.**

## Other ways that a report can mislead
The program gives no warning of these:
- **Reused ids skew the report.** Each call needs an id of its own for the whole day, across all
  switches. A later call with the same id is taken for a repeat, and adds no load.
- **An old hangup with the same id hides a later call,** however early it came. The call is released as
  soon as it's admitted, so it holds no place.
- **One stray time moves the log's start or end,** and so changes which calls are cleared. A record
  that's hours too early starts the carried calls' limits early, and one that's too late clears calls
  that would have been still up.
- **A call looks as if it never hung up** if its only hangup came early, before a stretch began.
- **Some names look alike in the report,** though they're counted apart. Examples are the two ways to
  write é, a Latin and a Cyrillic a, and a name that ends in a blank Braille cell.
- **Right-to-left names can reverse a row's numbers on screen,** though the report's bytes are right.

## What's proved, and what's tested
**Each proof covers one step of the replay. That the steps and the replayers fit together is only
tested.** So "a call is rejected only if its trunk or account is full when its turn comes" and "no call
stays up past its limit" are only tested as a whole.

These steps are proved:
- **Reading.** An open quote never takes in the next line. No account or trunk has two ceilings. Each
  row of the log becomes one record, and a setup is tied to the trunk that it names and to that trunk's
  account.
- **Carried calls.** A call is carried over only with the option, at most once, and never if it has a
  setup. It starts at the log's earliest record, on the trunk that its hangups name. Finding those
  hangups is only tested.
- **Limits.** A call is due to be cleared at the limit that its settings give, unless it has hung up by
  then or the log ends sooner. It's never due at any other time.
- **Order.** Records and clearings are put in the order given above, and none is lost, repeated or
  changed. Each replayer waits for its turn, and plays each of its records once.
- **Setups.** A call is admitted exactly when its trunk and its account both say that they have room.
  Both record the same answer, and a rejected or repeated setup changes no count.
- **Hangups and clearings.** Each goes to both the call's trunk and its account, and lowers a count only
  if the call is up there. A call that has hung up or been cleared is never up again.
- **Counts.** Each count equals the number of calls that its trunk or account has up. No count or peak
  is above its ceiling, which rests on a check for room at every admission.
- **The lists of calls.** They have just the calls that are up at their trunk, or that it cleared, each
  once and oldest first.

The program checks on every record that a call's trunk and account agree on what the record did.

Everything else is only tested:
- The whole replay is compared with a simple model on generated days, with any order of rows, any
  switches and any options. The built program's report is compared with another model's, row by row, on
  up to 250,000 calls.
- Simulations race setups, hangups and clearings, and check that they act as if they came one at a time.
  They check both ceilings and both counts at every step.
- On one generated stretch, with no lost or early records and with carried calls that all fit,
  `--carry-over` gets the whole day's peaks and rejections. On one generated day, cutting the times to
  whole seconds moves each trunk's rejections by less than a tenth.
- Examples and generated inputs cover reading the options and the files, starting each account and trunk
  with its own ceiling, and adding up and writing the report.

To run the proofs and the tests, use `stet prove` and `stet test --scripts`. Each module's tests are
beside it in src/, and the scripts in test/ try the built program.
