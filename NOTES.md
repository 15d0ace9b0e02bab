# Notes

## Open questions
SPEC.md doesn't settle these. Each has the answer that the program gives today.

- **Who gets the last place, when setups on different switches have the same time?** They race, and
  the switches take turns, one setup each. That favors a quiet switch over a busy one, and the same
  switch can win every time. **So with times in whole seconds, a trunk's rejections can be far off.**
  On a generated day with 9 calls a second on one switch and 1 on another, each with its own trunk in
  one account, the quiet trunk had 3,844 rejections with exact times, 3,838 with milliseconds and 160
  with whole seconds. The account's total moved by 1%. The alternative is to draw an order for the
  setups that tie. That gave 3,804, but setups would then never race, so the replay would be
  concurrent only in name.
- **Is a call's id unique for the whole day, across all switches?** It's assumed to be, so a hangup
  may come from any switch. A second setup with the same id is ignored as a repeat, even after the
  first call has hung up, and if it names another trunk, the log is refused. **So if ids are reused,
  load and rejections are too low,** and the only signs are the counts of repeats and duplicates. A
  hangup also releases the call with its id even if it names another account. The alternatives are to
  start a new call at a setup that follows a hangup, to tell calls apart by switch and id, or to
  refuse such a log.
- **What does a hangup that comes before its setup do?** It's remembered. The setup is judged like
  any other, and if it's admitted, the call counts toward the peak and is released in the same step.
  Dropping the hangup instead would hold a place for the rest of the day. It's remembered even if it's
  hours early and the call has a later hangup too, which is then a duplicate. The alternative for that
  call is to hold its place until the later one.
- **Is a rejected call with no hangup one that "never hung up"?** No. Only admitted calls are listed,
  since the others were never up. So the list changes with the ceilings, and doesn't show every
  hangup that the log lacks.

## Rules that must always hold
1. No trunk and no account ever has more calls up than its ceiling.
2. An admitted call counts against its trunk and its account together. A rejected one counts against
   neither.
3. A setup is rejected only if its trunk or its account is full at that time of the day, however the
   day is split among switches.
4. A call is released exactly once, however many hangups it has and however early they come. A
   hangup for a call that was never admitted releases nothing.
5. At the end, each count equals the number of calls still up, and the report lists just those calls.

## Other rules
- At the same instant, hangups go before setups, so a freed place can be taken at once. A call whose
  hangup has its setup's time counts as having hung up early.
- A switch plays its own setups that tie in the log's order.
- Times are read to the microsecond, and anything finer is dropped. A leap second is read as the
  second after it.
- A hangup's account and trunk are ignored, since its setup gives them.
- A hangup with no setup in the log, as for a call from the day before, is only counted.
- Each hangup is counted once, as the first of these that fits: it has no setup in the log, it's a
  duplicate, it's at or before its setup, its call was rejected, or it released its call.
- Names and ids are compared exactly, including case and spaces.
- The report puts a name in quotes if it could be misread: it's `(all)`, starts with a quote, has a
  space at either end or two in a row, or has a character that can't be seen. Between quotes, there
  and in a refusal, such a character is written like `\u{200b}`, and `"` and `\` get a backslash.
  Letters that only look alike, such as a Latin and a Cyrillic a, are shown as they are.
- A ceiling is a whole number. One of 0 rejects every call, and a trunk's may be above its account's.
- These are refused, with no report: a malformed row, a setup on a trunk with no ceiling, a trunk
  whose account has no ceiling, two ceilings for one trunk or account, a file with no ceilings, a
  header that lacks or repeats a column that's used, and text that isn't UTF-8, even in an extra column.
- Accounts and trunks are reported in order of name, and calls that never hung up oldest first.
- A call that never hung up is listed with the switch and time of its earliest setup. Setups with the
  same time are taken in the log's order for this.
