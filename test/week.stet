// Runs a week of a regional panel through the package: 1,000 homes that each watch four hours a day
// on 20 channels, which is ten million samples. Then it revises one boundary.

import crediter { Channel, Home, Ledger, Program, Sample, Schedule, Second, Slot }

const homes = 1000
const channels = 20
const days = 7
const samples_a_day = 4 * 60 * 6
const half_hour = 1800

// Programs change every half hour, but the one that's due at 20:00 on the first day starts late.
fn schedule_of(channel: Int, delay: Int) -> Schedule {
  changes =
    List.filled_by(days * 48 + 1, n => Second(n * half_hour + if n == 40 { delay } else { 0 }))
  slots = List.filled_by(days * 48, n => Slot {
    program: Program("Show {n}"),
    start: changes[n],
    end: changes[n + 1],
  })

  Schedule(Channel("channel {channel}"), slots)
}

// A home watches from about 18:00, and changes channels every hour. Its log is uploaded backward.
fn record_home(edit ledger: Ledger, number: Int) {
  home = Home("home {number}")
  for day in reverse 0..days {
    for n in reverse 0..samples_a_day {
      at = Second(day * 86_400 + 18 * 3600 + n * 10 + number % 10)
      ledger.record(Sample {
        home,
        at,
        channel: Channel("channel {(number + n / 360) % channels}"),
      })
    }
  }
}

fn main() {
  var ledger = Ledger()
  for channel in 0..channels { ledger.apply(schedule_of(channel, 0)) }
  for number in 0..homes { record_home(edit ledger, number) }

  // 50 homes join channel 2 at 20:00:00, and another 50 leave it a second later.
  corrections = ledger.apply(schedule_of(2, 100))
  minutes = corrections.map(correction => Int(correction.after.minute) - 20 * 60)
  if minutes != List.filled(100, 0) + List.filled(50, 1) {
    panic("the wrong minutes were corrected")
  }

  var total = 0
  for minute in ledger.minutes() {
    for viewing in ledger.report(minute) {
      if not viewing.adds_up() { panic("a minute doesn't add up") }
      total += viewing.seconds_viewed
    }
  }

  if total != homes * days * samples_a_day * 10 { panic("seconds were lost or counted twice") }
}
