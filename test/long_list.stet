// Applies a year of 100 channels' editions in one call, which may take three times as long at most
// as a call for each channel. There are 109,500 of them, and no samples.

import crediter { Channel, Edition, Ledger, Schedule, Second, Slot, Span }
import ./panel { cpu_time }

const channels = 100
const days = 365

fn channel_of(number: Int) -> Channel { Channel("channel {number}") }

fn hours(day: Int, first: Int, end: Int) -> Span {
  Span { start: Second((day * 24 + first) * 3600), end: Second((day * 24 + end) * 3600) }
}

fn edition_of(channel: Int, day: Int, number: Int, first: Int, end: Int) -> Edition {
  slots = List.filled_by(end - first, n => {
    span = hours(day, first + n, first + n + 1)
    Slot { program: "Show", start: span.start, end: span.end }
  })

  Edition(Schedule(channel_of(channel), slots), hours(day, first, end), number)
}

fn year_of(channel: Int) -> List<Edition> {
  List
    .filled_by(days, day => [
      edition_of(channel, day, 1, 0, 24),
      edition_of(channel, day, 2, 0, 24),
      edition_of(channel, day, 3, 20, 21),
    ])
    .flat_map(three => three)
}

// Returns how long the calls took, and the message of a refusal, if there was one.
fn time_calls(edit ledger: Ledger, calls: [List<Edition>]) -> (Duration, Text) {
  start = cpu_time()
  var message = ""
  for editions in calls {
    _ = ledger.apply_editions(editions) catch e { message = "{e}" }
  }

  (cpu_time() - start, message)
}

fn stretch_counts(ledger: Ledger) -> List<Int> {
  List.filled_by(channels, n => ledger.stretches(channel_of(n), hours(0, 0, days * 24)).size)
}

// A busy machine can spoil one timing, so the call has three turns to come within the bound.
fn compare(name: Str, take all: List<Edition>, refusal: Str = "") {
  by_channel = all.group_by(edition => edition.channel()).values()
  one_call: List<List<Edition>> = [all]
  for _ in 0..3 {
    var apart = Ledger(), together = Ledger()
    (apart_time, _) = time_calls(edit apart, by_channel)
    (time, message) = time_calls(edit together, one_call)
    Console.print("{name}: {time} in one call, and {apart_time} in a call for each channel")

    // A channel with no editions has one stretch.
    count = if refusal.is_empty() { 2 * days + 1 } else { 1 }
    if message != refusal or stretch_counts(together) != List.filled(channels, count) {
      panic("the wrong editions were accepted")
    }

    if time <= apart_time * 3 { return }
  }

  panic("one call is slower than a call for each channel")
}

fn main() {
  all = List.filled_by(channels, year_of).flat_map(year => year)
  compare("by channel", all)
  compare("by day", all.sorted_by(edition => Int(edition.span.start) / 86_400))

  clashing = Edition(Schedule(channel_of(99), []), hours(days - 1, 20, 21), 3)
  compare(
    "refused",
    all + [clashing],
    "channel 99 has two different editions numbered 3, and their spans overlap",
  )
}
