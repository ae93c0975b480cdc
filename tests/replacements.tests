// Mends wrong editions, given the corrected ones.

import crediter { Edition, Ledger, Sample, Second, Span }
import ./evening { at, credits, edition, slot, the_day }

fn the_next_day() -> Span { Span { start: at("06:00:00", 8), end: at("06:00:00", 9) } }

fn good_log() -> Edition {
  edition(2, the_day(), [slot("Film", "20:00:00", "21:00:00")])
}

fn wrong_log() -> Edition {
  edition(2, the_next_day(), [slot("Quiz", "20:00:00", "21:00:00", 8)])
}

fn corrected_log() -> Edition {
  edition(2, the_next_day(), [slot("Sport", "20:00:00", "21:00:00", 8)])
}

// Ames watches north for the minute 20:00 on the 7th and the 8th, and then these are applied.
fn two_evenings(editions: [Edition]) -> Ledger {
  var ledger = Ledger()
  for day in [7, 8] {
    for n in 0..6 {
      ledger.record(Sample { home: "ames", at: at("20:00:{n}0", day), channel: "north" })
    }
  }

  for each_edition in editions { ledger.apply_edition(each_edition) }
  ledger
}

// This is how README.md says to mend an edition.
fn mend(edit ledger: Ledger, corrected: Edition, second: Second) {
  ledger.withdraw_edition("north", corrected.number, second)
  _ = ledger.apply_edition(corrected) catch _ {}
}

test "mending one day's log leaves the day before's" {
  var ledger = two_evenings([good_log(), wrong_log()])
  the_8th = Span { start: at("00:00:00", 8), end: at("00:00:00", 9) }
  mend(edit ledger, corrected_log(), ledger.stretches("north", the_8th)[0].start)
  expect credits(ledger) == ["20:00:00 Film 60", "20:00:00 Sport 60"]
}

test "mending twice leaves the corrected log in force" {
  var ledger = two_evenings([good_log(), wrong_log()])
  for _ in 0..2 { mend(edit ledger, corrected_log(), at("20:00:00", 8)) }
  expect credits(ledger) == ["20:00:00 Film 60", "20:00:00 Sport 60"]
}
