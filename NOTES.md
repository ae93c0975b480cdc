# Notes

## Open questions
None.

## Rules that must always hold
1. For every home and minute, the credits add up to exactly the seconds viewed, in whole seconds.
2. A minute that straddles a program change is split by the seconds viewed on each side.
3. A sample is credited only to a program on its own channel, and reading one channel's schedule
   never changes another channel's credits.
4. A revision changes only the minutes that overlap the slots it changed, and reports each one that it
   changes. It never changes the seconds viewed, or another channel's credits.
5. Applying the same schedule twice changes nothing.
6. No second is counted twice, and a late sample changes only its own home's minutes that it falls in.
7. A refused sample or schedule, or a failed read, leaves every credit as it was.
8. Credits don't depend on the order in which the accepted samples and the current schedules arrived.
9. A CSV row that's listed for one channel never gives credit to viewing of another.
10. CSV that's cut anywhere but right after the header's or a row's line break is refused.

## Other rules
- A sample stands for the ten seconds from its time, or until the home's next sample if that's sooner.
  Gaps aren't filled, so samples that come 11 and 9 seconds apart in turn give 57 seconds a minute.
- Viewing that no slot covers goes to the channel, with no program.
- A schedule replaces all of its channel's slots, so a slot that it leaves out is withdrawn. The one
  applied last wins, even if it was read first.
- A home has one receiver. A second channel for the same home and second is refused.
- A change in just the order of a minute's programs is no correction, though `credits` lists them in
  the new order.
- A source that answers for another channel is stopped: the read panics, and nothing is applied.
- Ids and program names are compared exactly, with their case and spaces.
- A program is known by its channel and name. Two slots of the same name share one credit in a minute,
  so cutting a slot in two corrects nothing.
- A slot has the second that it starts at, and not the one that it ends at.
- A channel's first schedule counts as a revision of the samples that were already recorded.
- Minutes are listed earliest first, homes in order of their ids, and a minute's credits in the order
  that they were watched.
- A schedule read may take 60 seconds. An answer that was cut short isn't applied.
- CSV with only a header is a schedule with no slots. Text without the header is refused, and so is a
  blank program name or channel. One bad row refuses the whole text, whichever channel it's for, but
  rows with nothing in them are skipped. An empty line counts as such a row, so a cut right after one
  isn't noticed.
