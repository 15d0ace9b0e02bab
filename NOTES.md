# Notes

## Open questions
SPEC.md doesn't settle these. Each has the answer that the program gives today.

- **What does a hangup that comes before its setup do?** It's remembered. The setup is judged like
  any other, and if it's admitted, the call counts toward the peak and is released in the same step.
  Dropping the hangup instead would hold a place for the rest of the day.
- **Who gets the last place, when setups on different switches have the same time?** They race, as
  they did live, and any of them may win. Records with different times never race.
- **Is a call's id unique for the whole day, across all switches?** It's assumed to be, so a hangup
  may come from any switch. A second setup with the same id is ignored as a repeat, and if it names
  another trunk, the log is refused.
- **Is a rejected call with no hangup one that "never hung up"?** No. Only admitted calls are listed,
  since the others were never up.

## Rules that must always hold
1. No trunk and no account ever has more calls up than its ceiling.
2. An admitted call counts against its trunk and its account together. A rejected one counts against
   neither.
3. A setup is rejected only if its trunk or its account is full at that time of the day, however the
   day is split among switches.
4. A call is released exactly once, however many hangups it has and however early they come. A
   hangup for a call that was never admitted releases nothing.
5. At the end, each count equals the number of calls still up, and the report lists just those calls.
