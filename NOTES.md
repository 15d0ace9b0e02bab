# Notes

## Open questions
SPEC.md doesn't settle these. Each has the answer that the program gives today.

- **What does a hangup that comes before its setup do?** It's remembered. The setup is judged like
  any other, and if it's admitted, the call counts toward the peak and is released in the same step.
  Dropping the hangup instead would hold a place for the rest of the day.
- **Who gets the last place, when setups on different switches have the same time?** They race, as
  they did live, and any of them may win. Records with different times never race.
- **Is a call's id unique for the whole day, across all switches?** It's assumed to be, so a hangup
  may come from any switch. A second setup with the same id is ignored as a repeat, and if it names
  another trunk, the log is refused.
- **Is a rejected call with no hangup one that "never hung up"?** No. Only admitted calls are listed,
  since the others were never up.

## Rules that must always hold
1. No trunk and no account ever has more calls up than its ceiling.
2. An admitted call counts against its trunk and its account together. A rejected one counts against
   neither.
3. A setup is rejected only if its trunk or its account is full at that time of the day, however the
   day is split among switches.
4. A call is released exactly once, however many hangups it has and however early they come. A
   hangup for a call that was never admitted releases nothing.
5. At the end, each count equals the number of calls still up, and the report lists just those calls.

## Other rules
- At the same instant, hangups go before setups, so a freed place can be taken at once. A call whose
  hangup has its setup's time counts as having hung up early.
- Switches whose setups tie take turns, one setup each.
- Times are read to the microsecond, and anything finer is dropped.
- A hangup's account and trunk are ignored, since its setup gives them.
- A hangup with no setup in the log, as for a call from the day before, is only counted.
- Each hangup is counted once, as the first of these that fits: it has no setup in the log, it's a
  duplicate, it's at or before its setup, its call was rejected, or it released its call.
- Names and ids are compared exactly, including case and spaces.
- The report puts a name in quotes if it could be misread: it's `(all)`, starts with a quote, has a
  space at either end or two in a row, or has a character that can't be seen. Between quotes, there
  and in a refusal, such a character is written like `\u{200b}`, and `"` and `\` get a backslash.
  Letters that only look alike, such as a Latin and a Cyrillic a, are shown as they are.
- A ceiling is a whole number. One of 0 rejects every call, and a trunk's may be above its account's.
- These are refused, with no report: a malformed row, a setup on a trunk with no ceiling, a trunk
  whose account has no ceiling, two ceilings for one trunk or account, a file with no ceilings, and
  a header that lacks or repeats a column that's used.
- Accounts and trunks are reported in order of name, and calls that never hung up oldest first.
- A call that never hung up is listed with the switch and time of its earliest setup. Setups with the
  same time are taken in the log's order for this.
