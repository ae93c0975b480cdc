# crediter
Credits a panel's ten-second channel samples to broadcast programs. For each home and minute, it
gives the whole seconds spent on each program. When a schedule is corrected after air, it re-credits
the minutes that the revision touched, and tells you which they were.

Add it to a Stet project with `stet add DIR panel/crediter`, where DIR is this folder. It needs no
grants.

```stet
import panel/crediter { Ledger, Sample, Schedule, Second, Slot }

fn main() {
  var ledger = Ledger()
  ledger.apply(Schedule("north", [
    Slot { program: "News", start: 0, end: 25 },
    Slot { program: "Quiz", start: 25, end: 1800 },
  ]))

  for at in 0..60 by 10 { ledger.record(Sample { home: "ames", at: Second(at), channel: "north" }) }

  // This prints "News 25" and "Quiz 35".
  for airing, seconds in ledger.credits("ames", 0).credits {
    Console.print("{airing.program else "unscheduled"} {seconds}")
  }
}
```

demo/main.stet is a longer example, with real dates, a schedule source and a revision. Build it with
`stet build demo/main.stet -o tmp/demo`, and run tmp/demo.

| Call | What it does |
|-|-|
| `Schedule(channel, slots)` | Makes a channel's schedule. Fails if slots overlap, or one has no length. |
| `parse_schedule(channel, text)` | The same, from CSV with the columns `program`, `start` and `end`. Times are RFC 3339, in whole seconds. |
| `ledger.record(sample)` | Adds a sample, in any order, and returns the minutes that it falls in. A repeat returns no minutes. Fails if the home has another channel at that second. |
| `ledger.apply(schedule)` | Replaces **all** of the channel's slots. Returns a `Correction`, with `before` and `after`, for each home and minute that changed. |
| `refresh(edit ledger, answer)` | Applies the answer of `ScheduleSource.read(host, channel)`, or fails if it has no schedule. |
| `ledger.credits(home, minute)` | Returns a `Viewing`: the seconds viewed, and the seconds of each channel and program. |
| `ledger.minutes()`, `ledger.report(minute)` | List the minutes with any viewing, and each home's `Viewing` for one of them. |
| `viewing.adds_up()` | Checks the sum rule, for credits that you've stored or adjusted. |

A `Second` and a `Minute` count from 1970, in UTC. Make them with `Second.of(moment)` and
`Minute.containing(second)`. A sample stands for the ten seconds that start at its time, or until the
home's next sample if that's sooner. Seconds that no slot covers go to the channel, with no program.

The ledger is in memory. A week of 1,000 homes, or ten million samples, takes about 800 MB, a second
to record and another to report.

## Reading schedules, and testing with revisions
Your program provides the port `ScheduleSource`, in whatever protocol its host speaks. In a .tests
file, `with crediter` provides a fake one. `publish` revises it at once, and `publish_after` after
that many more reads of the channel, which suits a run that the test starts with one call.

```stet
import panel/crediter { Ledger, Program, Sample, Schedule, ScheduleSource, Slot, refresh }

fn showing(program: Program) -> Schedule {
  Schedule("north", [Slot { program, start: 0, end: 1800 }])
}

test "the schedule changes partway through the run" with crediter {
  ScheduleSource.publish("tv.example", showing("Film"))
  ScheduleSource.publish_after(1, "tv.example", showing("Breaking News"))

  var ledger = Ledger()
  refresh(edit ledger, ScheduleSource.read("tv.example", "north"))
  ledger.record(Sample { home: "ames", at: 0, channel: "north" })
  corrections = refresh(edit ledger, ScheduleSource.read("tv.example", "north"))
  expect corrections.size == 1
  expect corrections[0].after.credits.keys()[0].program == Program("Breaking News")
}
```

## What's proved
- For every home and minute, the credits add up to exactly the seconds viewed, which are at most 60.
- Each program gets exactly the seconds in which the home was on its channel and it was on air.
- No channel is credited unless that home has a sample of it that falls in the minute, and no program
  unless that channel has a slot for it there.
- A revision changes only minutes that overlap a slot that it added, removed or altered. `apply`
  returns a true correction for every home and minute that changed, and for no other.
- Applying the schedule that a channel already has changes nothing.
- A sample is refused only if its home has another channel at that second. A new one changes only its
  own home's minutes that it falls in. A repeat, a refusal or a failed read changes nothing.
- `minutes` and `report` leave out no minute and no home that has a sample.

## What's only tested
- The order of what `minutes`, `report` and `apply` return, and that they list nothing twice and
  `minutes` and `report` nothing empty. Generated runs are compared with a second-by-second model.
- That `refresh` passes on the corrections, parsing CSV, the error messages and the fake source.
