# Reviews

## 2027-01-07, at b4f5aab
**No bug found.**

### What was tried, on the built program
- 12,000 generated days against a new model, written for this review, comparing every line of the report
  or the line that's refused. They mix ties, repeats, early and duplicate hangups, both settings,
  `--carry-over`, ceilings of 0, time offsets, shuffled rows and columns, quoting, CR LF and byte-order marks.
- Odd times (leap seconds, the years 0 and 9999), numbers, events, options and names, and bad UTF-8.
- The sample log cut at every byte, given twice, and reached through a link or a pipe. A log replaced
  while it was being read, and the report piped back in.
- A million calls on up to a million switches or trunks, all at one instant, all carried over or all
  with one id: at most 5 s each. Ten million with `--carry-over` took 24 s and 3 GB.

### For the owner to decide
Each of these follows the written rules, but can mislead, and comes with exit code 0 and no warning.
Unless it says otherwise, there's one trunk, with a ceiling of 1, and the records name it.

1. **With `--carry-over`, lost setups pile up at the log's start.** README.md names this limit, but not
   its size. A day of 20,000 calls on a trunk of 80, with one setup in 200 lost, peaks at 67 and rejects
   nothing. With the option it rejects 4,584 setups. Should README.md say to use it only on short logs?
2. **An early hangup at the end of a stretch holds a place for all of it,** if its setup is just past
   the cut. Take c1 up from 13:00 to 13:01, and a hangup of c9 at 13:14:59. With `--carry-over`, c1 is
   rejected. Add c9's setup at 13:15:01, and nothing is. SPEC.md says that early hangups are common,
   and README.md's limits mention only setups that were lost.
3. **Carried calls that don't fit are rejected** (the open question in NOTES.md), so the ids decide how
   later setups fare. Take carried calls c4 and c6 that hang up at 13:00 and 13:10, and a setup at 13:05.
   It's admitted, but it's rejected if the two ids are swapped. Either way, the table's `rejected` is
   one more than "setups rejected", and no line says why.
4. **One stray time moves the log's start or end.** Take a setup at 13:00 and a carried call's hangup
   at 13:05, with `--carry-over --longest 3600`. The setup is rejected. Add an unrelated hangup at
   00:00:07, and the carried call is cleared at 01:00:07, so the setup is admitted. In the same way, one
   hangup dated 2037 clears a call that would have been listed as still up.
5. **A setting's column is ignored if its name isn't exact,** as with `Lost`, `Longest` or a space after
   the comma, since it counts as an extra column. With setups at 13:00 and 13:05 and no hangups, a
   column `lost` of 60 admits both, while `Lost` rejects the second. Should a near miss be refused?
6. **A reused id hides a call** (README.md warns of this). With c1 up from 13:00 to 13:01 and again
   from 13:02 to 13:04, a setup at 13:03 is admitted. The only sign is one repeat and one duplicate.
7. **Two names can still look the same.** An `é` written as one character or as two gives two rows that
   look alike. So does a name with a blank Braille cell (U+2800) at its end, which isn't put in quotes.

## 2027-01-07, at b94ed1b
**No bug found.** This second review looked where the one above didn't.

### What was tried, on the built program
- All 23 of the owner's cases, and every Unicode character at the start, middle and end of a call id.
  Each id could be read back exactly from the report.
- Closed, wrong-way and slow standard streams, a report that outgrows its file's limit, signals while
  reading, and odd file names. Gzip, UTF-16, CR alone, semicolons, stray quotes, 100,000 columns, and
  numbers as spreadsheets write them.
- 600,000 repeated and tied setups against a model, for which calls are listed, their order and switch.
- A million calls with 100,000 switches waiting for one instant, in strides, in reverse, or with long
  ids: at most 4 s each.
- The stretch from 13:00 to 13:15 of five overloaded days, at two ceilings, against the whole day. With
  `--carry-over`, its rejections were within a fifth of the day's, on either side.

### For the owner to decide
As above, each follows the written rules, and comes with exit code 0 and no warning. Unless it says
otherwise, there's one trunk, with a ceiling of 1, and the records name it.

8. **On a stretch, `lost` can undo `--carry-over`.** A call whose hangup is past the cut has none in the
   log, so it's cleared as lost. Take c1 up from 13:00 to 13:20, and c2 from 13:05 to 13:14. With
   `--lost 180`, c2 is rejected, but it's admitted if the log ends at 13:15. One generated stretch that
   lost no record rejected 100 setups within its day, 53 alone, 95 with `--carry-over`, and 56 with
   `--lost 180` too, though that was the calls' mean length. Should README.md warn of this?
9. **A stretch's start can add a call that wasn't up.** Take a hangup of c0 at 12:59:59, its duplicate at
   13:00:02, and a setup of c1 at 13:00. Cut at 13:00, c0 is carried over and c1 is rejected. If c0's only
   hangup is early, at 12:59:59, and its setup is at 13:00:01, it "never hung up" and holds its place
   for the whole stretch. The uncut logs reject nothing.
10. **A hangup from yesterday's call can hide today's call with the same id,** even though today's ids are
    all different. With c1 up from 09:00 to 10:00, a setup at 09:30 is rejected. Add a hangup of c1 at
    00:00:07, and it's admitted. Should there be a limit to how early a hangup may be?
11. **Two stray quotes swallow the rows between them,** since that's a valid cell with line breaks. Take
    a last column `note` with `"Bob` in the first row and `Al"` in the fourth. The report has `Records: 1`,
    and the second row's hangup and two setups are gone. A hangup's trunk can do the same.
12. **One long id widens every row of its list.** 20,000 calls that are still up give a report of 1.1 MB.
    Add one with an id of 4 KB, and it's 83 MB. With 64 KB, it's 1.3 GB and takes 2.5 GB of memory.
13. **A right-to-left trunk name can reverse its row's numbers on screen.** With a Hebrew account and
    trunk, the row `3 3 3 7 7 0 0 3` is laid out by Unicode's rules (tried with FriBidi) as
    `3 0 0 7 7 3 3 3`, out of line with the header. The report's bytes are right.
