# Notes

## Open questions
None.

## Rules that must always hold
1. No trunk and no account ever has more calls up than its ceiling, even with carried calls.
2. An admitted call counts against its trunk and its account together. A rejected one counts against
   neither.
3. A setup or a carried call is rejected only if its trunk or its account is full when its turn comes.
4. A call is released at most once, by a hangup or a clearing, at both levels together, however many
   hangups it has and however early they come. Each admitted call ends released by its hangup, cleared
   or still up. A call that was never admitted is never released or cleared.
5. At the end, each count equals the number of calls still up, and the report lists just those calls.
6. The same records, ceilings and settings give the same peaks, admissions, rejections, clearings and
   calls still up, whatever the order of the rows, and whichever switch each record came from.
7. No call stays up past its limit, and none is cleared before it.
8. A call is carried over at most once, and never if it has a setup in the log.
9. Each line after a header is read as one row, or is blank, or the file is refused.
10. No name or id is ever cut short.

## Other rules
These are the rules that neither SPEC.md nor README.md gives.

### Reading the input
- Names and ids are compared exactly, including case and spaces.
- Times are read to the microsecond, and anything finer is dropped. A leap second is read as the second
  after it.
- A ceiling is a whole number. One of 0 rejects every call, and a trunk's may be above its account's.
- Only an empty cell is blank, and it can't exempt a trunk from its account's setting or the option.
- These are refused, with no report:
  - a malformed row, or text that isn't UTF-8, even in an extra column
  - a header that lacks a required column, or repeats one that's used
  - a file with no ceilings, two ceilings for one trunk or account, or a trunk whose account has none
  - a setting that's out of range or isn't a whole number, even one that no call takes
  - a setup on a trunk with no ceiling, or on another trunk than its call's other setups
- The white space in a heading that's nearly `longest` or `lost` may be of any Unicode kind, such as a
  tab or a no-break space. A missing or repeated column is reported ahead of such a heading.
- A refusal over carried calls gives the first line at fault, but any other mistake in the log is
  reported ahead of it.

### Replaying
- A hangup is matched by its id alone, and may come from any switch. Its account and trunk are ignored
  unless its call is carried over and it gives both. Any hangup after its call's earliest is a duplicate.
- If a hangup comes at or before its setup's time, the setup is judged like any other. If it's admitted,
  the call counts toward the peak and is released in the same step.
- A record of any kind can start or end the log, even a repeat, a duplicate or a hangup with no setup. A
  clearing that's due at the log's last instant happens.

### The report
- Each hangup is counted once, as the first of these that fits: its call has no setup and isn't carried
  over, it's a duplicate, it's at or before its setup, its call was rejected, its call had been cleared,
  or it released its call. A carried call counts as set up before all of its hangups.
- A clearing isn't counted as a record. Any setting adds clearings to the report, even one that applies
  to no call.
- Accounts and trunks are in order of name.
- Only admitted calls are listed, oldest first. Carried calls, and calls with the same time, go by their
  ids' digests, whatever their accounts.
- A call is listed with the switch and time of its earliest setup. If it has several at that instant,
  the first in the log gives the switch.
- The report has no separate count of the carried calls that were rejected.
- A name is put in quotes if it could be misread: it's `(all)`, starts with a quote, has a space at
  either end or two in a row, or has a character that can't be seen. Between quotes, there and in a
  refusal, such a character is written like `\u{200b}`, and `"` and `\` get a backslash.
