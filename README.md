# crediter
This package tells an audience panel's analysts which programs each home watched. Every ten seconds, a
receiver in each home logs the channel that it hears. You put those samples and the broadcast schedules
in a `Ledger`, and it credits each second of viewing to a program, minute by minute. When a schedule is
corrected after air, it tells you which minutes changed.

## Crediting a minute
Add the package to a Stet project with `stet add DIR panel/crediter`, where DIR is this folder. It needs
no grants. Put this in src/main.stet, and run it with `stet run src/main.stet`.

```stet
import panel/crediter { Ledger, Sample, Schedule, Second, Slot }

fn main() {
  var ledger = Ledger()
  ledger.apply(Schedule("north", [
    Slot { program: "News", start: 0, end: 25 },
    Slot { program: "Quiz", start: 25, end: 1800 },
  ]))

  for at in 0..60 by 10 { ledger.record(Sample { home: "ames", at: Second(at), channel: "north" }) }

  // This prints "News 25" and "Quiz 35".
  for airing, seconds in ledger.credits("ames", 0).credits {
    Console.print("{airing.program else "unscheduled"} {seconds}")
  }
}
```

A sample stands for the ten seconds that start at its time, or until the home's next sample if that's
sooner. Seconds that no slot covers go to the channel, with no program. A `Second` and a `Minute` count
from 1970, in UTC, and you make them with `Second.of(moment)` and `Minute.containing(second)`.

- `record` takes samples in any order, and returns the minutes that a new one falls in.
- `apply` sets a channel's *plain schedule*. It replaces the **whole** of the last one, so a slot that you
  leave out is withdrawn. Like every call that changes a schedule, it returns a `Correction`, with
  `before` and `after`, for each home and minute whose credits changed.
- `credits` returns a `Viewing`, which has the seconds viewed and each program's share, in the order watched.
- `minutes()` lists the minutes with any viewing, earliest first, and `report(minute)` has the `Viewing` of
  each home that watched, in order of their ids.
- `viewing.adds_up()` checks the sum of credits that you've stored or adjusted.

demo/main.stet is a longer example, with real dates and a revision. Build it with
`stet build demo/main.stet -o tmp/demo`, and run tmp/demo.

## Reading schedules
`parse_schedule(channel, text)` reads CSV with the columns `program`, `start` and `end`. Times are RFC 3339,
in whole seconds. If a column is named `channel`, just that channel's rows are used, so only they can
overlap or have no length. Otherwise every row is used. Byte order marks and empty lines before the header
are skipped, and a header alone is a schedule with no slots.

To read from a host, provide the port `ScheduleSource`, and pass its answer to `refresh`. In a .tests file,
`with crediter` provides a fake source. `publish` revises it at once, and `publish_after` does so after
that many more reads of the channel.

```stet
import panel/crediter { Ledger, Program, Sample, Schedule, ScheduleSource, Slot, refresh }

fn showing(program: Program) -> Schedule {
  Schedule("north", [Slot { program, start: 0, end: 1800 }])
}

test "the schedule changes partway through the run" with crediter {
  ScheduleSource.publish("tv.example", showing("Film"))
  ScheduleSource.publish_after(1, "tv.example", showing("Breaking News"))

  var ledger = Ledger()
  refresh(edit ledger, ScheduleSource.read("tv.example", "north"))
  ledger.record(Sample { home: "ames", at: 0, channel: "north" })
  corrections = refresh(edit ledger, ScheduleSource.read("tv.example", "north"))
  expect corrections.size == 1
  expect corrections[0].after.credits.keys()[0].program == Program("Breaking News")
}
```

## Editions
An `Edition` is a schedule with a span of time and a number, where higher means issued later. Each second
is decided by the highest-numbered edition whose span has it, even if that has no slot there. Its slots count
only inside its span, and the plain schedule counts only where no edition's span does. Once the ledger has
accepted an edition, it *remains* until it's withdrawn, and only remaining editions decide anything.

Two different editions of a channel *clash* if they have the same number and overlapping spans, even where
a higher one hides both. One with the same number, span and slots as an accepted one is a repeat.

Pass an edition to `apply_edition`, or a list to `apply_editions`. `stretches(channel, span)` says which
number decides each part of a span. To read editions from a host, provide the port `EditionSource`, and
pass its answer to `refresh_editions`. It should answer with every edition that overlaps the span, whole,
as its fake does with all that have been published.

```stet
import panel/crediter {
  Edition, EditionSource, Ledger, Program, Sample, Schedule, Slot, Span, refresh_editions,
}

fn showing(program: Program, span: Span, number: Int) -> Edition {
  Edition(Schedule("north", [Slot { program, start: span.start, end: span.end }]), span, number)
}

test "a plan that comes late doesn't undo the patch" with crediter {
  hour = Span { start: 0, end: 3600 }
  EditionSource.publish("tv.example", showing("Breaking News", Span { start: 0, end: 600 }, 2))
  EditionSource.publish_after(1, "tv.example", showing("Film", hour, 1))

  var ledger = Ledger()
  ledger.record(Sample { home: "ames", at: 0, channel: "north" })
  refresh_editions(edit ledger, EditionSource.read("tv.example", "north", hour))
  expect ledger.stretches("north", hour).map(stretch => stretch.number) == [2, none]

  corrections = refresh_editions(edit ledger, EditionSource.read("tv.example", "north", hour))
  expect corrections.is_empty()
  expect ledger.stretches("north", hour).map(stretch => stretch.number) == [2, 1]
}
```

### Mending a wrong edition
Pass the corrected edition to `replace_edition`, under the same number, since a higher number of your own
could clash with the broadcaster's next. Every remaining edition that clashes with it is withdrawn
**whole**, even where its span goes beyond the corrected one's.

```stet
import panel/crediter { Edition, Ledger, Program, Sample, Schedule, Slot, Span }

test "a log that was cut off is replaced by the whole one" {
  hour = Span { start: 0, end: 3600 }
  news = Slot { program: "News", start: 0, end: 600 }
  film = Slot { program: "Film", start: 600, end: 3600 }
  cut = Edition(Schedule("north", [news]), hour, 2)
  whole = Edition(Schedule("north", [news, film]), hour, 2)

  var ledger = Ledger()
  ledger.record(Sample { home: "ames", at: 600, channel: "north" })
  ledger.apply_edition(cut)

  corrections = ledger.replace_edition(whole)
  expect corrections[0].after.credits.keys()[0].program == Program("Film")

  // Neither a retry nor a host that still has both changes anything.
  expect ledger.replace_edition(whole).is_empty()
  expect ledger.apply_editions([cut, whole]).is_empty()
}
```

If nothing takes the edition's place, call `withdraw_edition(channel, number, at)`, where `at` is any second
that you know is in its own span. A stretch doesn't tell you that, since neighboring editions with the same
number share one.

**Only replacing brings a withdrawn edition back.** Applying it again succeeds and changes nothing, so you
can go on polling a host that still has it.

## Limits
**Samples and credits**
- Gaps between samples aren't filled. Ones that come 11 and 9 seconds apart in turn give 57 seconds a minute.
- If a minute's programs only change their order, `credits` shows that, but there's no correction.
- `adds_up` only checks the sum. It passes 600 seconds viewed, with credits of 700 and -100.

**CSV**
- Text that doesn't end in LF or CRLF may have been cut off, so it fails with
  `BadListing.no_last_line_break`, even if it's only a header. If you know that it's whole, add one.
- **A cut right after a line break still reads as a shorter schedule,** and applying that withdraws the
  missing rows, so check that a download is whole. If you made an edition of it, the whole one will clash,
  and you'll need `replace_edition`.
- The column has to be named exactly `channel`. One named `Channel` is ignored, and then every row goes to
  the channel that you named.
- A byte order mark after the header has begun is part of its name or its cell. So one inside the first
  name's quotes hides a `channel` column.
- A slip in one row's channel isn't noticed. A row for `north ` among rows for `north` is left out.

**Sources**
- A read may take 60 seconds at most.
- An answer has to name the channel that was asked for, in every edition, or the read panics. `stet check`
  warns of a provider where that could happen. If the name comes from the host, compare it first, and
  return `failed`.
- The plain schedule that's applied last wins. Finish one read of a channel before you start the next, or
  an older answer may undo a newer one.
- **A new ledger doesn't know what an earlier one withdrew,** so if a host has both a wrong edition and the
  corrected one, its whole answer is refused. Before you poll, pass the wrong one to `apply_edition`, and
  then the corrected one to `replace_edition`. Replacing alone only withdraws editions that the ledger has.

**Time and memory**
- The ledger is in memory. A week of 1,000 homes that watch four hours a day, or ten million samples, takes
  about 800 MB, and a second or two each to record and to report. Re-crediting all of it takes about three
  seconds on one channel, and up to about half as long again on 100.
- Apply schedules before samples if you can, since a first schedule that comes later returns a correction
  for every minute watched.
- With a year of editions, three for each day, reporting takes about a tenth longer. One list of those for
  100 channels is applied in under a second, in any order.
- A new edition re-credits its whole span, though a repeat doesn't. So many long spans are slow, as with
  editions "until further notice", or a log that's reissued daily for the whole year so far. With a year's
  viewing, those can take minutes.
- Recording may be slower for homes that change channel all the time. It takes two or three times as long
  if they do so at every sample.

## What's proved
The proofs start from the samples, schedules and editions that you pass in.

**Credits**
- For every home and minute, the credits add up to exactly the seconds viewed, which are at most 60. Each
  second that a sample stands for counts once. `adds_up` answers correctly for any `Viewing`.
- Each program gets exactly the seconds in which the home was on its channel and it was on air, by the
  deciding edition or else the plain schedule.
- Credits depend only on the home's recorded samples, the remaining editions and the latest plain schedules,
  and not on when or how often they arrived. Order does decide which of two conflicting samples or clashing
  editions is refused, and what a withdrawal or a replacement finds.
- `minutes` and `report` list just the minutes and homes with viewing, once each and in order.
- Stretches cover their span exactly and in order. Each has the number that decides all of its seconds, or
  none, and neighbors always differ in that. A span with no length has no stretches.

**Changes**
- A sample changes only its own home's credits, in the minutes that it falls in.
- A plain schedule changes only its own channel's credits, in minutes that overlap a slot that it added,
  removed or altered. It leaves the editions alone, and no call for editions changes a plain schedule.
- Applying an edition never changes a second of another channel, one outside its span, or one that a higher
  edition decides. A withdrawal takes just the edition named, and changes only the seconds that it decided.
- Replacing is never refused. Afterward the edition given remains, and just those that clashed with it have
  been withdrawn.
- None of those changes to schedules alters the seconds viewed. Their corrections are true, complete and
  never repeated, and they come by minute and then by home.
- Repeating a sample, a channel's current plain schedule, an accepted edition or the replacement that you
  just made changes nothing, whatever order the slots are listed in. Nor does a refusal or a failed read.
- Refreshing one channel changes no other's credits. That rests on the answer naming the right channel,
  which is checked on every read.

**Refusals.** Each of these calls fails in just the case given, and names what's at fault.
- A sample fails with `Conflict` if its home has another channel at that second.
- A schedule fails with `BadSchedule` if slots overlap, or one has no length.
- Making an edition fails with `BadEdition` if its span has no length, or a slot is wholly outside it.
- Applying editions fails with `Clash` if one clashes with a remaining one, or with another in the same call,
  and then none is applied. Withdrawn ones don't count, and stay withdrawn.
- A withdrawal fails with `NoSuchEdition` if no remaining edition fits.

**Sources and CSV**
- `refresh` and `refresh_editions` pass on a source's `unknown_channel` or `failed`, and never call a channel
  unknown unless it did. A read that timed out, was canceled, broke or was cut short fails with `no_answer`.
- `parse_schedule` gives the schedule the channel that you named, and refuses text with no last line break.
  If it finds a `channel` column, it takes all of that channel's rows and no others, and refuses text that
  only has other channels' rows.

## What's only tested
- The order of a minute's credits is compared with a second-by-second model, in generated runs.
- Generated and broken CSV tests the rest of reading it: skipping byte order marks, finding the `channel`
  column, using every row without one, reading each row, and refusing a cut inside quotes.
- Tests show that a `Clash` names the first edition in the list that clashes, that `refresh_editions` passes
  it on, and that other channels' rows alone fail with `BadListing.channel_not_listed`.
- The fake sources are tested with tasks that use them at the same time, and the one for plain schedules
  against a model.
- Scripts check that many channels, or a long list of editions, cost little more time.
- The time limit on a read and the wording of the messages are tested, and a script runs the four examples
  above in a new program.
