// Runs a year of daily editions through the package: a plan, a log and a patch for each day of 20
// channels, which is 21,900 editions. 20 homes each watch four hours a day, or ten million samples.
// Then every day's log is withdrawn.

import crediter { Channel, Edition, Home, Ledger, Program, Sample, Schedule, Second, Slot, Span }

const homes = 20
const channels = 20
const days = 365
const samples_a_day = 4 * 60 * 6
const half_hour = 1800

fn channel_of(number: Int) -> Channel { Channel("channel {number % channels}") }

fn half_hours(day: Int, first: Int, end: Int) -> Span {
  Span { start: Second((day * 48 + first) * half_hour), end: Second((day * 48 + end) * half_hour) }
}

// The program changes every half hour, but keeps the edition's name.
fn edition_of(channel: Int, day: Int, name: Str, number: Int, first: Int, end: Int) -> Edition {
  slots = List.filled_by(end - first, n => {
    span = half_hours(day, first + n, first + n + 1)
    Slot { program: Program(name), start: span.start, end: span.end }
  })

  Edition(Schedule(channel_of(channel), slots), half_hours(day, first, end), number)
}

// The patch is for 20:00 to 21:00.
fn editions_of(channel: Int, day: Int) -> List<Edition> {
  [
    edition_of(channel, day, "Plan", 1, 0, 48),
    edition_of(channel, day, "Patch", 3, 40, 42),
    edition_of(channel, day, "Log", 2, 0, 48),
  ]
}

// A home watches one channel from 18:00.
fn record_day(edit ledger: Ledger, day: Int) {
  for number in 0..homes {
    home = Home("home {number}")
    channel = channel_of(number)
    for n in 0..samples_a_day {
      ledger.record(Sample { home, at: Second(day * 86_400 + 18 * 3600 + n * 10), channel })
    }
  }
}

fn main() {
  var ledger = Ledger()
  for day in 0..days { record_day(edit ledger, day) }

  // Half of the channels get their editions one at a time, latest day first, and the rest get the
  // whole year as one answer.
  for channel in 0..channels {
    year = List.filled_by(days, n => editions_of(channel, days - 1 - n)).flat_map(three => three)
    var corrected = 0
    if channel % 2 == 0 {
      for edition in year { corrected += ledger.apply_edition(edition).size }
    } else {
      corrected = ledger.apply_editions(year).size
    }

    // One at a time, each minute is corrected by the plan, and then by the patch or the log.
    minutes = homes / channels * days * 4 * 60
    if corrected != if channel % 2 == 0 { 2 * minutes } else { minutes } {
      panic("the wrong number of minutes was corrected")
    }

    if not ledger.apply_editions(year).is_empty() { panic("a repeat corrected something") }

    stretches = ledger.stretches(channel_of(channel), half_hours(0, 0, days * 48))
    if stretches.size != 2 * days + 1 { panic("the days' logs weren't joined") }
  }

  check_credits(ledger, "Log")
  for channel in 0..channels { withdraw_logs(edit ledger, channel) }
  check_credits(ledger, "Plan")
}

// Each log is named by a second that the patch decides.
fn withdraw_logs(edit ledger: Ledger, channel: Int) {
  for day in 0..days {
    corrections = ledger.withdraw_edition(channel_of(channel), 2, half_hours(day, 40, 42).start)
    if corrections.size != homes / channels * 3 * 60 {
      panic("a withdrawal corrected the wrong number of minutes")
    }
  }

  year = List.filled_by(days, day => editions_of(channel, day)).flat_map(three => three)
  if not ledger.apply_editions(year).is_empty() { panic("a withdrawn log came back") }
}

// The patch has one of each day's four hours, and this program has the rest.
fn check_credits(ledger: Ledger, program: Program) {
  var seconds = Map<Program?, Int>()
  for minute in ledger.minutes() {
    for viewing in ledger.report(minute) {
      for airing, credit in viewing.credits { seconds.get_or_insert(airing.program, 0) += credit }
    }
  }

  hour = homes * days * 3600
  if seconds != Map.of_pairs([(some(program), 3 * hour), (some(Program("Patch")), hour)]) {
    panic("the wrong editions were credited")
  }
}
