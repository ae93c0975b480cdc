// Runs a week of a regional panel through the package: 1,000 homes that each watch four hours a day
// on 20 channels, which is ten million samples. Then it revises one boundary.

import crediter { Ledger, Program, Sample, Schedule, Second, Slot }
import ./world { channel_of, days_in_week, evening, half_hour, home_of, samples_an_evening }

const homes = 1000
const channels = 20

// Programs change every half hour, but the one that's due at 20:00 on the first day starts late.
fn delayed_schedule(channel: Int, delay: Int) -> Schedule {
  changes = List.filled_by(
    days_in_week * 48 + 1,
    n => Second(n * half_hour + if n == 40 { delay } else { 0 }),
  )
  slots = List.filled_by(days_in_week * 48, n => Slot {
    program: Program("Show {n}"),
    start: changes[n],
    end: changes[n + 1],
  })

  Schedule(channel_of(channel), slots)
}

// A home watches from about 18:00, and changes channels every hour. Its log is uploaded backward.
fn record_home(edit ledger: Ledger, number: Int) {
  home = home_of(number)
  for day in reverse 0..days_in_week {
    for n in reverse 0..samples_an_evening {
      at = evening(day, n * 10 + number % 10)
      ledger.record(Sample { home, at, channel: channel_of((number + n / 360) % channels) })
    }
  }
}

fn main() {
  var ledger = Ledger()
  for channel in 0..channels { ledger.apply(delayed_schedule(channel, 0)) }
  for number in 0..homes { record_home(edit ledger, number) }

  // 50 homes join channel 2 at 20:00:00, and another 50 leave it a second later.
  corrections = ledger.apply(delayed_schedule(2, 100))
  minutes = corrections.map(correction => Int(correction.after.minute) - 20 * 60)
  if minutes != List.filled(100, 0) + List.filled(50, 1) {
    panic("the wrong minutes were corrected")
  }

  var total = 0
  for minute in ledger.minutes() {
    for viewing in ledger.report(minute) {
      if not viewing.adds_up() { panic("a minute doesn't add up") }
      total += viewing.seconds_viewed
    }
  }

  if total != homes * days_in_week * samples_an_evening * 10 {
    panic("seconds were lost or counted twice")
  }
}
