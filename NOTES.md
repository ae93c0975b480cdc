# Notes

## Open questions
- **Should a byte order mark inside the first name's quotes be dropped too?** The ticket drops marks that
  come before the first name, and has names compared exactly otherwise. One after the opening quote is
  taken to be in the name, as it always was. So it still hides a `channel` column, as `Channel` does.

## Rules that must always hold
1. For every home and minute, the credits add up to exactly the seconds viewed, in whole seconds.
2. A minute that straddles a program change is split by the seconds viewed on each side.
3. A sample is credited only to a program on its own channel, and reading one channel's schedule
   never changes another channel's credits.
4. A revision changes only the minutes that overlap the slots it changed, and reports each one that it
   changes. It never changes the seconds viewed, or another channel's credits. For an edition, the
   changed slots are its own and those that it hides or replaces.
5. Applying the same schedule or edition twice changes nothing, even if the edition was withdrawn in
   between. A withdrawn edition that's applied, or read from a source, stays withdrawn.
6. No second is counted twice, and a late sample changes only its own home's minutes that it falls in.
7. A refused sample, schedule, edition, answer or withdrawal, or a failed read, changes nothing.
8. Credits don't depend on the order in which the accepted samples, the remaining editions and the
   current plain schedules arrived, or on how often they did.
9. A CSV row that's listed for one channel never gives credit to viewing of another.
10. CSV that's cut anywhere but right after the header's or a row's line break is refused.
11. Each second of a channel is decided by the highest-numbered remaining edition whose span has it,
    even if that has no slot there. The plain schedule counts only where no such edition's span does.
12. Applying an edition never changes a second outside its span, or one that a higher edition decides.
13. No two remaining editions of a channel have the same number and overlapping spans, even where a
    higher one has replaced both. A withdrawn edition clashes with nothing.
14. A source's answer is applied whole or not at all, and corrects each home and minute once at most.
15. A withdrawal takes away one edition, and changes only the seconds that it decided. It never changes
    the seconds viewed, and reports each home and minute whose credits it changes, and no other.
16. Replacing is never refused, and leaves the edition given in force, even if it was withdrawn. It
    withdraws every edition that clashes with that one, whole, and no other. It never changes the seconds
    viewed, and corrects from before the whole step to after it. Doing it twice is the same as once.
17. Re-crediting takes about as long on many channels as on one, and a list of editions about as long in
    one call as in a call for each channel.

## Other rules
- A sample stands for the ten seconds from its time, or until the home's next sample if that's sooner.
  Gaps aren't filled, so samples that come 11 and 9 seconds apart in turn give 57 seconds a minute.
- Viewing that no slot covers goes to the channel, with no program.
- A plain schedule replaces the whole of its channel's last plain schedule, so a slot that it leaves
  out is withdrawn. The one applied last wins, even if it was read first.
- An edition's number may be zero or negative, and it still lies over the plain schedule.
- A span that ends before it starts has no length, and a span with no length overlaps nothing.
- A repeat has the same slots as they were given, so an edition that differs from an accepted one only
  in the part of a slot that's outside the span is a clash.
- An edition that comes twice in one answer is a repeat, and not a clash. If several clash, the refusal
  names the first of them in the answer.
- An edition in an answer is applied even if it doesn't overlap the span that was asked for.
- The fake source of editions counts reads for each host and channel, whatever their spans. If nothing
  is published for a channel, it answers with no editions, and not that the channel is unknown.
- A home has one receiver. A second channel for the same home and second is refused.
- A change in just the order of a minute's programs is no correction, though `credits` lists them in
  the new order.
- A source that answers for another channel, even in one edition, is stopped: the read panics, and
  nothing is applied.
- Ids and program names are compared exactly, with their case and spaces.
- A program is known by its channel and name. Two slots of the same name share one credit in a minute,
  so cutting a slot in two corrects nothing.
- A slot has the second that it starts at, and not the one that it ends at.
- A channel's first schedule counts as a revision of the samples that were already recorded.
- Minutes are listed earliest first, homes in order of their ids, and a minute's credits in the order
  that they were watched.
- A read of a schedule or of editions may take 60 seconds. An answer that was cut short isn't applied.
- CSV with only a header is a schedule with no slots. Text without the header is refused, and so is a
  blank program name or channel. One bad row refuses the whole text, whichever channel it's for, but
  rows with nothing in them are skipped. An empty line counts as such a row, so a cut right after one
  isn't noticed.
