// Applies long lists of editions in one call, which may take three times as long at most as a call
// for each channel, whatever the list's order and shape. The longest have 109,500 editions.

import crediter { Edition, Ledger, Schedule }
import random
import ./timing { cpu_time }
import ./world { channel_of, days_in_year, edition_of, hour, hours, whole_days }

// Each channel has three editions a day, and they're listed by channel.
fn archive(channels: Size, days: Size) -> List<Edition> {
  var all = List<Edition>()
  for number in 0..channels {
    channel = channel_of(number)
    for day in 0..days {
      all.push(edition_of(channel, "Show", whole_days(day), 1, slot_length: hour))
      all.push(edition_of(channel, "Show", whole_days(day), 2, slot_length: hour))
      all.push(edition_of(channel, "Show", hours(day, 20, 21), 3, slot_length: hour))
    }
  }

  all
}

// Returns how long the calls took, and the message of a refusal, if there was one.
fn time_calls(edit ledger: Ledger, calls: [List<Edition>]) -> (Duration, Text) {
  start = cpu_time()
  var message = ""
  for editions in calls {
    _ = ledger.apply_editions(editions) catch e { message = "{e}" }
  }

  (cpu_time() - start, message)
}

// The list is applied to an empty ledger, and then again, as a source that's polled would send it.
// A busy machine can spoil one timing, so there are three turns to come within the bound.
fn compare(name: Str, take all: List<Edition>, refusal: Str = "") {
  by_channel = all.group_by(edition => edition.channel()).values()
  one_call: List<List<Edition>> = [all]
  for _ in 0..3 {
    var apart = Ledger(), together = Ledger(), is_slow = false
    for pass in ["new", "again"] {
      (apart_time, _) = time_calls(edit apart, by_channel)
      (time, message) = time_calls(edit together, one_call)
      Console.print("{name}, {pass}: {time} in one call, and {apart_time} in one for each channel")
      if message != refusal { panic("the wrong list was refused") }
      if time > apart_time * 3 { is_slow = true }
    }

    expected = if refusal.is_empty() { apart } else { Ledger() }
    for editions in by_channel {
      (channel, year) = (editions[0].channel(), whole_days(0, days_in_year))
      if together.stretches(channel, year) != expected.stretches(channel, year) {
        panic("the wrong editions were accepted")
      }
    }

    if not is_slow { return }
  }

  panic("one call is slower than a call for each channel")
}

fn main() {
  var rng = random.new(1)
  for (channels, days) in [(2000, 10), (500, 30), (100, days_in_year)] {
    var shuffled = archive(channels, days)
    rng.shuffle(edit shuffled)
    compare("{channels} channels, shuffled", shuffled)
  }

  year = archive(100, days_in_year)
  compare("by channel", year)
  compare("by day", year.sorted_by(edition => Int(edition.span.start) / 86_400))

  clashing = Edition(Schedule(channel_of(99), []), hours(364, 20, 21), 3)
  refusal = "channel 99 has two different editions numbered 3, and their spans overlap"
  compare("refused", year + [clashing], refusal)
}
