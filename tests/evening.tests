// An evening on the channel north, with three editions of it, which the tests of editions share.

import crediter { Edition, Ledger, Sample, Schedule, Second, Slot, Span }
import ./helpers { at, slot, span, the_day }

pub fn edition(number: Int, during: Span, slots: [Slot]) -> Edition {
  Edition(Schedule("north", slots), during, number)
}

pub fn plan(news_ends: Str = "20:01:25") -> Edition {
  edition(1, the_day(), [slot("News", "20:00:00", news_ends), slot("Quiz", news_ends, "21:00:00")])
}

pub fn altered_plan() -> Edition { plan("20:01:26") }

pub fn log() -> Edition {
  edition(2, the_day(), [slot("Film", "20:00:00", "21:00:00")])
}

pub fn patch() -> Edition {
  edition(3, span("20:01:00", "20:02:30"), [slot("News", "20:00:00", "20:02:10")])
}

// Ames watches north from 20:00 to 20:03, and then these are applied one at a time.
pub fn ledger_after(editions: [Edition]) -> Ledger {
  var ledger = Ledger()
  for n in 0..18 {
    ledger.record(Sample { home: "ames", at: at("20:00:00") + Second(n * 10), channel: "north" })
  }

  for each_edition in editions { ledger.apply_edition(each_edition) }
  ledger
}

pub const as_planned: List<Text> = [
  "20:00:00 News 60",
  "20:01:00 News 25, Quiz 35",
  "20:02:00 Quiz 60",
]

pub const patch_over_plan: List<Text> = ["20:01:00 News 60", "20:02:00 News 10, none 20, Quiz 30"]

pub const after_all_three: List<Text> = [
  "20:00:00 Film 60",
  "20:01:00 News 60",
  "20:02:00 News 10, none 20, Film 30",
]
