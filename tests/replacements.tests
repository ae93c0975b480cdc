// Mends wrong editions, given the corrected ones.

import crediter {
  Clash, Correction, Edition, EditionSource, Ledger, NoSuchEdition, Sample, Slot, Span,
  refresh_editions,
}
import ./evening { edition }
import ./helpers { at, changes, credits, host, slot, the_day, the_next_day }

fn good_log() -> Edition {
  edition(2, the_day(), [slot("Film", "20:00:00", "21:00:00")])
}

fn wrong_log() -> Edition {
  edition(2, the_next_day(), [slot("Quiz", "20:00:00", "21:00:00", 8)])
}

fn corrected_log() -> Edition {
  edition(2, the_next_day(), [slot("Sport", "20:00:00", "21:00:00", 8)])
}

fn all_three() -> List<Edition> { [good_log(), wrong_log(), corrected_log()] }

// Ames watches north for the minute 20:00 on the 7th and the 8th, and then these are applied.
fn two_evenings(editions: [Edition]) -> Ledger {
  var ledger = Ledger()
  for day in [7, 8] {
    for n in 0..6 {
      ledger.record(Sample { home: "ames", at: at("20:00:{n}0", day), channel: "north" })
    }
  }

  for each_edition in editions { ledger.apply_edition(each_edition) }
  ledger
}

const mended: List<Text> = ["20:00:00 Film 60", "20:00:00 Sport 60"]

fn poll(edit ledger: Ledger) -> List<Correction> {
  both_days = Span { start: the_day().start, end: the_next_day().end }
  refresh_editions(edit ledger, EditionSource.read(host, "north", both_days))
}

test "mending one day's log leaves the day before's" {
  var ledger = two_evenings([good_log(), wrong_log()])
  expect changes(ledger.replace_edition(corrected_log())) == ["08 20:00:00 Quiz 60 -> Sport 60"]
  expect credits(ledger) == mended
}

test "mending twice leaves the corrected log in force" {
  var ledger = two_evenings([good_log(), wrong_log()])
  ledger.replace_edition(corrected_log())
  expect ledger.replace_edition(corrected_log()).is_empty()
  expect credits(ledger) == mended
}

test "a host that still has the replaced log can be polled as before" with crediter {
  for log in all_three() { EditionSource.publish(host, log) }
  var ledger = two_evenings([good_log(), wrong_log()])
  ledger.replace_edition(corrected_log())
  expect poll(edit ledger).is_empty()
  expect credits(ledger) == mended
}

test "a new ledger can poll such a host once it has replaced the wrong log" with crediter {
  for log in all_three() { EditionSource.publish(host, log) }
  var ledger = two_evenings([])
  expect poll(edit ledger) fails Clash { channel: "north", number: 2 }

  ledger.apply_edition(wrong_log())
  ledger.replace_edition(corrected_log())
  expect changes(poll(edit ledger)) == ["07 20:00:00 none 60 -> Film 60"]
  expect credits(ledger) == mended
}

test "only replacing brings a withdrawn log back, and it can be withdrawn again" {
  var ledger = two_evenings([good_log(), wrong_log()])
  for _ in 0..2 {
    expect changes(ledger.withdraw_edition("north", 2, at("00:00:00", 8)))
      == ["07 20:00:00 Film 60 -> none 60"]
    expect ledger.apply_edition(good_log()).is_empty()
    expect credits(ledger) == ["20:00:00 none 60", "20:00:00 Quiz 60"]

    expect changes(ledger.replace_edition(good_log())) == ["07 20:00:00 none 60 -> Film 60"]
    expect credits(ledger) == ["20:00:00 Film 60", "20:00:00 Quiz 60"]
  }
}

test "every edition that clashes is withdrawn whole, even outside the new one's span" {
  (start, end) = (at("20:00:30"), at("20:00:30", 8))
  across = edition(2, Span { start, end }, [Slot { program: "News", start, end }])
  var ledger = two_evenings([good_log(), wrong_log()])
  expect changes(ledger.replace_edition(across))
    == ["07 20:00:00 Film 60 -> none 30, News 30", "08 20:00:00 Quiz 60 -> News 30, none 30"]
  expect changes(ledger.replace_edition(good_log()))
    == ["07 20:00:00 none 30, News 30 -> Film 60", "08 20:00:00 News 30, none 30 -> none 60"]
}

test "there may be nothing to withdraw, and a higher edition still decides" {
  news = slot("News", "20:00:00", "20:00:20", 8)
  var ledger = two_evenings([edition(3, Span { start: news.start, end: news.end }, [news])])
  expect changes(ledger.replace_edition(wrong_log()))
    == ["08 20:00:00 News 20, none 40 -> News 20, Quiz 40"]
  expect changes(ledger.replace_edition(corrected_log()))
    == ["08 20:00:00 News 20, Quiz 40 -> News 20, Sport 40"]
  expect changes(ledger.replace_edition(wrong_log()))
    == ["08 20:00:00 News 20, Sport 40 -> News 20, Quiz 40"]
}

test "a minute that both logs agree on isn't corrected" {
  shorter = edition(2, the_next_day(), [slot("Quiz", "20:00:00", "20:30:00", 8)])
  var ledger = two_evenings([wrong_log()])
  expect ledger.replace_edition(shorter).is_empty()

  // The wrong log is gone all the same, so there's just one to withdraw.
  expect changes(ledger.withdraw_edition("north", 2, at("20:00:00", 8)))
    == ["08 20:00:00 Quiz 60 -> none 60"]
  expect ledger.withdraw_edition("north", 2, at("20:00:00", 8)) fails NoSuchEdition { .. }
}
