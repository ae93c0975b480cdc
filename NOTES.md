# Notes

## Rules that must always hold
1. For every home and minute, the credits add up to exactly the seconds viewed, in whole seconds. No
   second is counted twice.
2. A minute that straddles a program change is split by the seconds viewed on each side.
3. A sample is credited only to a program on its own channel. A CSV row that's listed for one channel
   never gives credit to viewing of another, and reading or revising one channel's schedules never
   changes another's credits.
4. Each second of a channel is decided by the highest-numbered remaining edition whose span has it, even
   if that has no slot there. The plain schedule counts only where no such edition's span does.
5. No two remaining editions of a channel have the same number and overlapping spans, even where a higher
   one hides both. A withdrawn edition clashes with nothing.
6. Credits don't depend on the order in which the recorded samples, the remaining editions and the current
   plain schedules arrived, or on how often they did.
7. A late sample changes only its own home's minutes that it falls in.
8. A revision changes only the minutes that overlap the slots it changed. For an edition, those are its
   own and the ones that it hides or replaces. Applying one never changes a second outside its span, or
   one that a higher edition decides, and withdrawing one changes only the seconds that it decided.
9. Applying, withdrawing and replacing never change the seconds viewed. Each call reports every home and
   minute whose credits it changed, once, from before the whole call to after it, and reports no other.
10. A withdrawal takes away one edition. Replacing is never refused: it withdraws every edition that
    clashes with the one given, whole, and no other, and leaves that one in force even if it was withdrawn.
11. Applying the same schedule or edition twice, or replacing twice, is the same as doing it once. A
    withdrawn edition that's applied again, or read from a source, stays withdrawn.
12. A refusal or a failed read changes nothing, so a source's answer is applied whole or not at all.
13. CSV that's cut anywhere but right after the header's or a row's line break is refused.
14. Re-crediting takes about as long on many channels as on one, and a list of editions about as long in
    one call as in a call for each channel.

## Other rules
- Ids and program names are compared exactly, with their case and spaces.
- A program is known by its channel and name. Two slots of the same name share one credit in a minute,
  so cutting a slot in two corrects nothing.
- A slot has the second that it starts at, and not the one that it ends at.
- A span that ends before it starts has no length, and a span with no length overlaps nothing.
- An edition's number may be zero or negative, and it still lies over the plain schedule.
- A repeat has the same slots as they were given, so an edition that differs from a remaining one only
  in the part of a slot that's outside the span is a clash.
- An edition that comes twice in one answer is a repeat, and not a clash.
- An edition in an answer is applied even if it doesn't overlap the span that was asked for.
- The fake source of editions counts reads for each host and channel, whatever their spans. If nothing
  is published for a channel, it answers with no editions, and not that the channel is unknown.
- CSV without the header is refused, and so is a blank program name or channel. One bad row refuses the
  whole text, whichever channel it's for, but rows with nothing in them are skipped. An empty line counts
  as such a row, so a cut right after one isn't noticed.
