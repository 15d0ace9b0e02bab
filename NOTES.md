# Notes

## Open questions
None.

## Rules that must always hold
1. No trunk and no account ever has more calls up than its ceiling, even with carried calls.
2. An admitted call counts against its trunk and its account together. A rejected one counts against
   neither.
3. A setup or a carried call is rejected only if its trunk or its account is full when its turn comes.
4. A call is released at most once, by a hangup or a clearing, at both levels together, however many
   hangups it has and however early they come. Each admitted call ends released by its hangup, cleared
   or still up. A call that was never admitted is never released or cleared.
5. At the end, each count equals the number of calls still up, and the report lists just those calls.
6. The same records, ceilings and settings give the same peaks, admissions, rejections, clearings and
   calls still up, whatever the order of the rows, and whichever switch each record came from.
7. No call stays up past its limit, and none is cleared before it.
8. A call is carried over at most once, and never if it has a setup in the log.
9. Each line after a header is read as one row, or is blank, or the file is refused.
10. No name or id is ever cut short.

## Other rules
- A call whose hangup has its setup's time counts as having hung up early.
- Times are read to the microsecond, and anything finer is dropped, so times within one microsecond
  are the same instant. A leap second is read as the second after it.
- A call's id is unique for the whole day, across all switches. A second setup with the same id is a
  repeat, even after the call has hung up, and if it names another trunk, the log is refused.
- A hangup is matched by its id alone. It may come from any switch, and its account and trunk are
  ignored unless its call is carried over.
- A hangup that comes before its setup is remembered, however early it is, and any later one is a
  duplicate. The setup is judged like any other, and if it's admitted, the call counts toward the peak
  and is released in the same step.
- A hangup with no setup in the log, as for a call from the day before, is only counted, unless its
  call is carried over.
- With `--carry-over`, a call is carried over if it has no setup in the log, and one of its hangups
  names both an account and a trunk. A hangup that gives just one of the two names nothing, so it
  can't disagree with another.
- Carried calls take their places before the log's earliest record, even if that's one of their
  hangups. Their hangups are counted like those of a call that was set up earlier. They add nothing to
  the counts of records, switches or setups.
- Carried calls are judged in the order of their ids' digests, and one that finds its trunk or account
  full is rejected. The log isn't refused for that, and the report has no line for such calls. They're
  counted in the table's `rejected` and in "Calls carried over", but not in "setups rejected".
- The log is refused if a carried call's hangups name a trunk with no ceiling, or two different trunks.
  The refusal gives the first line that does so. That's only known at the log's end, so any other
  mistake in the log is reported first.
- Each hangup is counted once, as the first of these that fits: its call has no setup and isn't carried
  over, it's a duplicate, it's at or before its setup, its call was rejected, its call had been cleared,
  or it released its call.
- For each of the settings `longest` and `lost`, a call takes its trunk's value, else its account's,
  else the option's. `lost` applies only to a call that has no hangup anywhere in the log. A call's
  limit is the shorter of those that apply, and runs from its earliest setup. A carried call's runs
  from the log's earliest record.
- Only an empty cell is blank, and it can't exempt a trunk from its account's setting or the option.
- A call that's still up at its limit is cleared, and still counts as admitted. At one instant, hangups
  go first, then clearings, then setups.
- The day ends at the log's latest record, even one that's a repeat, a duplicate or a hangup with no
  setup. A clearing that's due at that instant happens, and a call that's due later is still up.
- A clearing isn't counted as a record. The report shows clearings if any option or cell gives a
  setting, even one that applies to no call.
- Names and ids are compared exactly, including case and spaces.
- The report puts a name in quotes if it could be misread: it's `(all)`, starts with a quote, has a
  space at either end or two in a row, or has a character that can't be seen. Between quotes, there
  and in a refusal, such a character is written like `\u{200b}`, and `"` and `\` get a backslash.
  Letters that only look alike, such as a Latin and a Cyrillic a, are shown as they are.
- A ceiling is a whole number. One of 0 rejects every call, and a trunk's may be above its account's.
- These are refused, with no report: a malformed row, a setup on a trunk with no ceiling, a trunk
  whose account has no ceiling, two ceilings for one trunk or account, a file with no ceilings, a
  header that lacks a required column or repeats one that's used, text that isn't UTF-8, even in an
  extra column, and a setting that isn't a whole number from 1 to 604800, even one that no call takes.
- A heading that's nearly `longest` or `lost` may have any Unicode white space at its ends, such as a
  tab or a no-break space. A required column that's missing, or a repeated one, is reported first.
- Accounts and trunks are reported in order of name, and calls that are still up or were cleared oldest
  first. Those with the same time are in the order of their ids' digests, whatever their accounts.
  Carried calls that were cleared come first, by digest.
- Only admitted calls are listed, so the lists change with the ceilings.
- A call is listed with the switch and time of its earliest setup. If it has several at that instant,
  the first in the log gives the switch. A carried call has `unknown` for both.
