// Runs a year of daily editions through the package: a plan, a log and a patch for each day of 20
// channels, which is 21,900 editions. 20 homes each watch four hours a day, or ten million samples.
// Then every day's log is withdrawn.

import crediter { Edition, Ledger, Program, Sample }
import ./world {
  channel_of, days_in_year, edition_of, evening, home_of, hour, hours, minutes_an_evening,
  samples_an_evening, whole_days,
}

const homes = 20
const channels = 20

// The patch is for 20:00 to 21:00.
fn editions_of(channel: Int, day: Int) -> List<Edition> {
  [
    edition_of(channel_of(channel), "Plan", whole_days(day), 1),
    edition_of(channel_of(channel), "Patch", hours(day, 20, 21), 3),
    edition_of(channel_of(channel), "Log", whole_days(day), 2),
  ]
}

// A home watches one channel from 18:00.
fn record_day(edit ledger: Ledger, day: Int) {
  for number in 0..homes {
    home = home_of(number)
    channel = channel_of(number % channels)
    for n in 0..samples_an_evening {
      ledger.record(Sample { home, at: evening(day, n * 10), channel })
    }
  }
}

fn main() {
  var ledger = Ledger()
  for day in 0..days_in_year { record_day(edit ledger, day) }

  // Half of the channels get their editions one at a time, latest day first, and the rest get the
  // whole year as one answer.
  for channel in 0..channels {
    year = List
      .filled_by(days_in_year, n => editions_of(channel, days_in_year - 1 - n))
      .flat_map(three => three)
    var corrected = 0
    if channel % 2 == 0 {
      for edition in year { corrected += ledger.apply_edition(edition).size }
    } else {
      corrected = ledger.apply_editions(year).size
    }

    // One at a time, each minute is corrected by the plan, and then by the patch or the log.
    minutes = homes / channels * days_in_year * minutes_an_evening
    if corrected != if channel % 2 == 0 { 2 * minutes } else { minutes } {
      panic("the wrong number of minutes was corrected")
    }

    if not ledger.apply_editions(year).is_empty() { panic("a repeat corrected something") }

    stretches = ledger.stretches(channel_of(channel), whole_days(0, days_in_year))
    if stretches.size != 2 * days_in_year + 1 { panic("the days' logs weren't joined") }
  }

  check_credits(ledger, "Log")
  for channel in 0..channels { withdraw_logs(edit ledger, channel) }
  check_credits(ledger, "Plan")
}

// Each log is named by a second that the patch decides.
fn withdraw_logs(edit ledger: Ledger, channel: Int) {
  for day in 0..days_in_year {
    corrections = ledger.withdraw_edition(channel_of(channel), 2, hours(day, 20, 21).start)
    if corrections.size != homes / channels * 3 * 60 {
      panic("a withdrawal corrected the wrong number of minutes")
    }
  }

  year = List.filled_by(days_in_year, day => editions_of(channel, day)).flat_map(three => three)
  if not ledger.apply_editions(year).is_empty() { panic("a withdrawn log came back") }
}

// The patch has one of each day's four hours, and this program has the rest.
fn check_credits(ledger: Ledger, program: Program) {
  var seconds = Map<Program?, Int>()
  for minute in ledger.minutes() {
    for viewing in ledger.report(minute) {
      for airing, credit in viewing.credits { seconds.get_or_insert(airing.program, 0) += credit }
    }
  }

  share = homes * days_in_year * hour
  if seconds != Map.of_pairs([(some(program), 3 * share), (some(Program("Patch")), share)]) {
    panic("the wrong editions were credited")
  }
}
