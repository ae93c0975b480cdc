// Re-credits minutes in which several channels, samples or schedules meet.

import crediter { Channel, Edition, Home, Ledger, Sample, Schedule, Viewing }
import ./helpers { at, changes, credits, slot, span, stretch }

// An edition whose one slot fills its span.
fn showing(channel: Channel, number: Int, program: Str, start: Str, end: Str) -> Edition {
  Edition(Schedule(channel, [slot(program, start, end)]), span(start, end), number)
}

// Records a sample at each of these seconds past 20:00:00.
fn watch(edit ledger: Ledger, home: Home, channel: Channel, seconds: [Int]) {
  for second in seconds {
    ledger.record(Sample { home, at: at("20:00:{second.zero_pad(2)}"), channel })
  }
}

fn with_channels(viewing: Viewing) -> Text {
  parts = viewing.credits.map((airing, seconds) => {
    "{airing.program else "none"} on {airing.channel} {seconds}"
  })

  "{viewing.home}: {parts.join(", ")}"
}

test "a home that heard two channels in a minute gets one correction from each call" {
  var ledger = Ledger()
  watch(edit ledger, "ames", "north", [0, 10, 20])
  watch(edit ledger, "ames", "south", [30, 40, 50])
  watch(edit ledger, "bell", "south", [0])

  applied = ledger.apply_editions([
    showing("south", 1, "Film", "20:00:00", "21:00:00"),
    showing("north", 1, "News", "20:00:00", "21:00:00"),
  ])

  expect applied.map(correction => with_channels(correction.after))
    == ["ames: News on north 30, Film on south 30", "bell: Film on south 10"]

  replaced = ledger.replace_edition(showing("south", 1, "Sport", "20:00:00", "21:00:00"))
  expect replaced.map(correction => with_channels(correction.after))
    == ["ames: News on north 30, Sport on south 30", "bell: Sport on south 10"]

  withdrawn = ledger.withdraw_edition("north", 1, at("20:00:00"))
  expect withdrawn.map(correction => with_channels(correction.after))
    == ["ames: none on north 30, Sport on south 30"]
}

test "a minute that a sample only runs into is re-credited" {
  var ledger = Ledger()
  watch(edit ledger, "ames", "north", [55])
  expect changes(ledger.apply_edition(showing("north", 1, "News", "20:01:00", "21:00:00")))
    == ["07 20:01:00 none 5 -> News 5"]
  expect credits(ledger) == ["20:00:00 none 5", "20:01:00 News 5"]
}

test "a shorter replacement uncovers the plain schedule and a lower edition in one correction" {
  var ledger = Ledger()
  watch(edit ledger, "ames", "north", [0, 10, 20, 30, 40, 50])
  ledger.apply(Schedule("north", [slot("Sport", "20:00:00", "21:00:00")]))
  ledger.apply_edition(showing("north", 1, "Quiz", "20:00:40", "21:00:00"))
  ledger.apply_edition(showing("north", 2, "Film", "20:00:00", "21:00:00"))

  expect changes(ledger.replace_edition(showing("north", 2, "News", "20:00:00", "20:00:20")))
    == ["07 20:00:00 Film 60 -> News 20, Sport 20, Quiz 20"]
  expect ledger.stretches("north", span("20:00:00", "20:01:00")) == [
    stretch("20:00:00", "20:00:20", 2),
    stretch("20:00:20", "20:00:40", none),
    stretch("20:00:40", "20:01:00", 1),
  ]
}
