# crediter
Credits a panel's ten-second channel samples to broadcast programs. For each home and minute, it
gives the whole seconds spent on each program. When a schedule is corrected after air, it re-credits
the minutes that the revision touched, and tells you which they were.

Add it to a Stet project with `stet add DIR panel/crediter`, where DIR is this folder. It needs no
grants.

```stet
import panel/crediter { Ledger, Sample, Schedule, Second, Slot }

fn main() {
  var ledger = Ledger()
  ledger.apply(Schedule("north", [
    Slot { program: "News", start: 0, end: 25 },
    Slot { program: "Quiz", start: 25, end: 1800 },
  ]))

  for at in 0..60 by 10 { ledger.record(Sample { home: "ames", at: Second(at), channel: "north" }) }

  // This prints "News 25" and "Quiz 35".
  for airing, seconds in ledger.credits("ames", 0).credits {
    Console.print("{airing.program else "unscheduled"} {seconds}")
  }
}
```

demo/main.stet is a longer example, with real dates, a schedule source and a revision. Build it with
`stet build demo/main.stet -o tmp/demo`, and run tmp/demo.

| Call | What it does |
|-|-|
| `Schedule(channel, slots)` | Makes a channel's schedule. Fails if slots overlap, or one has no length. |
| `parse_schedule(channel, text)` | The same, from CSV with the columns `program`, `start` and `end`. Times are RFC 3339, in whole seconds. |
| `ledger.record(sample)` | Adds a sample, in any order, and returns the minutes that it falls in. A repeat returns no minutes. Fails if the home has another channel at that second. |
| `ledger.apply(schedule)` | Replaces the **whole** of the channel's last plain schedule. Returns a `Correction`, with `before` and `after`, for each home and minute whose seconds changed. |
| `refresh(edit ledger, answer)` | Applies the answer of `ScheduleSource.read(host, channel)`, or fails if it has no schedule. |
| `Edition(schedule, span, number)` | Makes a numbered edition for a `Span { start, end }`. Fails if the span has no length, or a slot is wholly outside it. |
| `ledger.apply_edition(edition)` | Lays it over the lower editions and the plain schedule, and returns corrections as `apply` does. Fails with a `Clash`. |
| `ledger.apply_editions(editions)` | The same for several, as one step. If any clashes, none is applied. |
| `refresh_editions(edit ledger, answer)` | Applies the answer of `EditionSource.read(host, channel, span)` in that way, or fails if the read did. |
| `ledger.replace_edition(edition)` | Withdraws every edition that it clashes with and accepts it, as one step, and returns corrections as `apply` does. It's never refused. |
| `ledger.withdraw_edition(channel, number, at)` | Withdraws the edition with that number whose span has the second `at`, and returns corrections as `apply` does. Fails with `NoSuchEdition`. |
| `ledger.stretches(channel, span)` | Lists the span's stretches in order. Each has a `start`, an `end` and the deciding edition's `number`, or none. |
| `ledger.credits(home, minute)` | Returns a `Viewing`: the seconds viewed, and the seconds of each channel and program. |
| `ledger.minutes()`, `ledger.report(minute)` | List the minutes with any viewing, and each home's `Viewing` for one of them. |
| `viewing.adds_up()` | Checks the sum rule, for credits that you've stored or adjusted. |

A `Second` and a `Minute` count from 1970, in UTC. Make them with `Second.of(moment)` and
`Minute.containing(second)`. A sample stands for the ten seconds that start at its time, or until the
home's next sample if that's sooner. Seconds that no slot covers go to the channel, with no program.

The ledger is in memory. A week of 1,000 homes that watch four hours a day, or ten million samples,
takes about 800 MB, and a second or two each to record and to report. Re-crediting all of it takes about
three seconds on one channel, and up to about half as long again on 100. Apply schedules before samples
if you can, since a first schedule that comes later returns a correction for every minute watched.

## Reading CSV
If the header has a column named exactly `channel`, in any position, `parse_schedule` uses just the
rows of the channel that you name. Overlaps, and slots with no length, only count among those. If there
are rows but none for that channel, it fails with `BadListing.channel_not_listed`, so that a misspelled
name can't withdraw every slot. Without that column, every row is the named channel's.

Byte order marks and empty lines before the header are skipped, however many there are and in any order.
A mark anywhere else is part of its name or its cell.

Text that doesn't end in a line break, LF or CRLF, may have been cut off, so it fails with
`BadListing.no_last_line_break`, even if it's only a header. If you know that the text is whole, add
the line break yourself. That rule can't catch every cut: **one right after a row's line break still
reads as a shorter schedule,** and one right after the header's as a schedule with no slots. Applying
either withdraws the missing rows.

## Reading schedules, and testing with revisions
Your program provides the port `ScheduleSource`, in whatever protocol its host speaks. Its schedule
has to name the channel that was asked for, or the read panics, and `stet check` warns of a provider
where that could happen. If the name comes from the host, compare it first, and return `failed`.

In a .tests file, `with crediter` provides a fake source. `publish` revises it at once, and
`publish_after` after that many more reads of the channel, which suits a run that the test starts with
one call.

```stet
import panel/crediter { Ledger, Program, Sample, Schedule, ScheduleSource, Slot, refresh }

fn showing(program: Program) -> Schedule {
  Schedule("north", [Slot { program, start: 0, end: 1800 }])
}

test "the schedule changes partway through the run" with crediter {
  ScheduleSource.publish("tv.example", showing("Film"))
  ScheduleSource.publish_after(1, "tv.example", showing("Breaking News"))

  var ledger = Ledger()
  refresh(edit ledger, ScheduleSource.read("tv.example", "north"))
  ledger.record(Sample { home: "ames", at: 0, channel: "north" })
  corrections = refresh(edit ledger, ScheduleSource.read("tv.example", "north"))
  expect corrections.size == 1
  expect corrections[0].after.credits.keys()[0].program == Program("Breaking News")
}
```

## Editions
An edition is a schedule with a span and a number, where higher means issued later. Each second is
decided by the highest-numbered edition whose span has it, so they may arrive in any order. If that
edition has no slot there, the second has no program. A slot counts only inside its edition's span.
The plain schedule, which `apply` and `refresh` replace, counts only where no edition's span does.

Editions of a channel may share a number if their spans don't overlap. One with the same number, span
and slots as an accepted one is a repeat, and changes nothing. Any other with the same number and an
overlapping span is a `Clash`, even where a higher one has replaced both.

To read editions from a host, provide the port `EditionSource`. It answers with the channel's editions
that overlap the span, each one whole, and every one has to name that channel, or the read panics.
`with crediter` provides a fake of it too, which answers with all that are published and overlap.

```stet
import panel/crediter {
  Edition, EditionSource, Ledger, Program, Sample, Schedule, Slot, Span, refresh_editions,
}

fn showing(program: Program, span: Span, number: Int) -> Edition {
  Edition(Schedule("north", [Slot { program, start: span.start, end: span.end }]), span, number)
}

test "a plan that comes late doesn't undo the patch" with crediter {
  hour = Span { start: 0, end: 3600 }
  EditionSource.publish("tv.example", showing("Breaking News", Span { start: 0, end: 600 }, 2))
  EditionSource.publish_after(1, "tv.example", showing("Film", hour, 1))

  var ledger = Ledger()
  ledger.record(Sample { home: "ames", at: 0, channel: "north" })
  refresh_editions(edit ledger, EditionSource.read("tv.example", "north", hour))
  expect ledger.stretches("north", hour).map(stretch => stretch.number) == [2, none]

  corrections = refresh_editions(edit ledger, EditionSource.read("tv.example", "north", hour))
  expect corrections.is_empty()
  expect ledger.stretches("north", hour).map(stretch => stretch.number) == [2, 1]
}
```

With a year of editions, three for each day, reporting takes about a tenth longer than with a plain
schedule. Applying a new edition credits again the channel's viewing in its span, and a repeat doesn't.
A list of many channels' editions takes about as long in one call as in a call for each channel, in any
order: under a second for a year of 100 channels.

## Mending a wrong edition
Pass the corrected edition to `replace_edition`, under the same number. A higher number of your own
could clash with the broadcaster's next.

Every remaining edition that it clashes with is withdrawn, **whole**, even where its span goes beyond
the corrected one's. There may be none. All other editions stay, and higher ones still decide over it.
The corrections go from before the whole step to after it. If the edition already remains, nothing
changes, so it's safe to retry.

```stet
import panel/crediter { Edition, Ledger, Program, Sample, Schedule, Slot, Span }

test "a log that was cut off is replaced by the whole one" {
  hour = Span { start: 0, end: 3600 }
  news = Slot { program: "News", start: 0, end: 600 }
  film = Slot { program: "Film", start: 600, end: 3600 }
  cut = Edition(Schedule("north", [news]), hour, 2)
  whole = Edition(Schedule("north", [news, film]), hour, 2)

  var ledger = Ledger()
  ledger.record(Sample { home: "ames", at: 600, channel: "north" })
  ledger.apply_edition(cut)

  corrections = ledger.replace_edition(whole)
  expect corrections[0].after.credits.keys()[0].program == Program("Film")

  // Neither a retry nor a host that still has both changes anything.
  expect ledger.replace_edition(whole).is_empty()
  expect ledger.apply_editions([cut, whole]).is_empty()
}
```

Use `withdraw_edition` for an edition that nothing takes the place of. Name it by its channel, its number
and a second that you know is in its own span, even one that a higher edition decides. A stretch doesn't
tell you that, since neighboring editions with the same number share one. Each second that it decided
goes to the highest-numbered remaining edition whose span has it, or else to the plain schedule.

**Only replacing brings a withdrawn edition back.** If you apply it again, or read it from a source, it's
a repeat: the call succeeds, and the edition changes nothing and clashes with nothing. So you can go on
polling a host that still has it. If you withdraw one by mistake, pass it to `replace_edition`.

**A new ledger doesn't know what an earlier one withdrew,** so if a host has both the wrong edition and
the corrected one, its whole answer is refused as a `Clash`. Before you poll, pass the wrong one to
`apply_edition`, and then the corrected one to `replace_edition`. Replacing alone isn't enough, since it
only withdraws editions that the ledger has.

## Limits
- Gaps between samples aren't filled. Ones that come 11 and 9 seconds apart in turn give 57 seconds a
  minute.
- A slip in one CSV row's channel isn't noticed. A row for `north ` among rows for `north` is left out.
- A byte order mark inside the first name's quotes is part of that name, so it hides a `channel` column.
- `adds_up` only checks the sum. It passes 600 seconds viewed, with credits of 700 and -100.
- Long spans are slow when there are many of them, as with editions "until further notice", or a log
  that's reissued each day for the whole year so far. With a year's viewing, those can take minutes.
- Recording is slower for homes that change channel all the time: two or three times as long if they do
  so at every sample.

There are more under "What's proved", where it says what's up to you.

## What's proved
**Credits**
- For every home and minute, the credits add up to exactly the seconds viewed, which are at most 60.
  For any `Viewing`, `adds_up` tells you correctly whether its credits add up.
- A second counts as viewed, once, if the home has a sample at it or in the nine seconds before. The
  latest such sample gives its channel.
- Each program gets exactly the seconds in which the home was on its channel and it was on air. The
  highest-numbered edition whose span has the second says what was on air, leaving out withdrawn ones.
  If there's none, the plain schedule does.
- No channel is credited unless that home has a sample of it that falls in the minute, and no program
  unless that channel has a slot for it there.
- Credits depend only on the home's accepted samples, the editions that remain and the latest plain
  schedules, and not on when or how often they arrived. Order does decide which of two conflicting
  samples or clashing editions is accepted, which editions a withdrawal or a replacement finds, and
  which plain schedule is the latest.
- `minutes` and `report` list every minute and home with any viewing, once and in order, and no other.
- Stretches cover their span exactly and in order, and each has the number of the edition that decides
  all of its seconds, or none if no edition does. Neighbors always differ in that. A span with no length
  has no stretches.

**What a call changes**
- A new sample changes only its own home's credits, in the minutes that it falls in.
- A plain schedule changes only its own channel's credits, in minutes that overlap a slot that it
  added, removed or altered. It leaves the editions alone.
- Applying an edition never changes a second of another channel, one outside its span, or one that a
  higher edition decides. It leaves the plain schedule alone.
- A withdrawal takes away just the edition that you named, and changes only the seconds that it decided.
  It leaves the plain schedule alone.
- Replacing is never refused. It leaves the edition that you gave in force, even if it was withdrawn,
  and withdraws just the remaining ones that clash with it. It leaves the plain schedule alone. If the
  edition already remains, nothing changes, so doing it twice is the same as doing it once.
- No schedule, edition, withdrawal or replacement changes the seconds viewed. Each returns one true
  correction for every home and minute whose credits changed, and for no other, by minute and then by
  home. A change in just the order of a minute's programs gets none.
- A repeat changes nothing. That's a sample that's already recorded, the plain schedule that a channel
  already has, or applying an edition that was accepted before, even one that's been withdrawn. It
  doesn't matter what order the slots were listed in.
- A refusal or a failed read changes nothing.
- Reading and refreshing one channel, from either source, changes no other channel's credits. That
  rests on the answer naming the right channel, which is checked on every read.

**What's refused**
- A sample is refused just when its home has another channel at that second, and the refusal names
  that channel.
- A schedule is refused just when slots overlap or one has no length, and the refusal names slots that
  are at fault.
- Making an edition fails just when its span has no length or a slot is wholly outside it, and the
  refusal names that span or such a slot.
- Applying editions fails just when one clashes with an accepted one, or with another in the same call.
  Otherwise all of them are accepted. Withdrawn ones clash with nothing, and stay withdrawn.
- A clash is reported as a `Clash`, with the channel and number of an edition that clashes. That's proved
  for `apply_edition` and `apply_editions`, and only tested for `refresh_editions`.
- A withdrawal is refused just when no remaining edition of the channel has that number and that second
  in its span. The refusal has the channel and the number.
- If a source answers `unknown_channel` or `failed`, `refresh` and `refresh_editions` fail with the same.
  They never call a channel unknown unless the source did. A read that timed out, was canceled, broke or
  was cut short fails with `no_answer`.

**CSV**
- `parse_schedule` gives the schedule the channel that you named.
- If there's a `channel` column, the schedule has the slots of all that channel's rows, and no others.
  Text that only has other channels' rows is refused. Skipping byte order marks, finding the column and
  reading each row are only tested, and so is using every row when there's no such column.
- Text that doesn't end in a line break is refused. Refusing a cut after a line break inside quotes is
  only tested.

The proofs start from the samples, schedules and editions that you pass in, so these are up to you:
- Check that a download is whole. CSV that was cut right after a line break may read as a shorter
  schedule. If you make an edition of that, the whole one clashes with it, so use `replace_edition`.
- If a CSV has several channels' rows, see that its column is named exactly `channel`. One named
  `Channel` is ignored like any other, and then every row goes to the channel that you named.
- Finish one read of a channel's plain schedule before you start the next, or an older answer may undo
  a newer one.

## What's only tested
- That a minute's credits are in the order watched. Generated runs are compared with a
  second-by-second model.
- Reading slots from CSV, on generated schedules and listings, on those cut at every length, and on
  broken rows.
- The fake sources, with tasks that use them at the same time. The one for plain schedules is also
  compared with a model.
- That a refusal names the first edition in the list that clashes.
- That many channels, or a long list of editions, cost little more. Scripts compare the times.
- The 60-second limit on a read, and the wording of the error messages.
- That the four examples above run in a program that adds the package with no grants.
