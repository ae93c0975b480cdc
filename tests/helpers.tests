// Writes the tests' times, and puts the package's answers into words that a test can compare.

import crediter { Correction, Ledger, Program, Second, Slot, Span, Stretch, Viewing }
import net { Host }
import time

pub const host: Host = "schedules.example"

// A time of day on 7 January 2027, or on another day of that month.
pub fn at(clock: Str, day: Int = 7) -> Second {
  Second.of(time.parse("2027-01-{day.zero_pad(2)}T{clock}Z") else panic("not a time"))
}

pub fn span(start: Str, end: Str) -> Span { Span { start: at(start), end: at(end) } }

// A broadcaster's day runs from 06:00 to 06:00.
pub fn the_day() -> Span { Span { start: at("06:00:00"), end: at("06:00:00", 8) } }

pub fn the_next_day() -> Span { Span { start: at("06:00:00", 8), end: at("06:00:00", 9) } }

pub fn slot(program: Str, start: Str, end: Str, day: Int = 7) -> Slot {
  Slot { program: Program(program), start: at(start, day), end: at(end, day) }
}

pub fn stretch(start: Str, end: Str, number: Int?) -> Stretch {
  Stretch { start: at(start), end: at(end), number }
}

fn programs_of(viewing: Viewing) -> Text {
  viewing.credits.map((airing, seconds) => "{airing.program else "none"} {seconds}").join(", ")
}

pub fn describe(viewing: Viewing) -> Text {
  "{time.time_of_day(viewing.minute.moment())} {programs_of(viewing)}"
}

pub fn credits(ledger: Ledger) -> List<Text> {
  ledger.minutes().flat_map(minute => ledger.report(minute)).map(describe)
}

pub fn corrected(corrections: [Correction]) -> List<Text> {
  corrections.map(correction => describe(correction.after))
}

// Each correction's day of the month and time, and its credits before and after.
pub fn changes(corrections: [Correction]) -> List<Text> {
  corrections.map(Correction { before, after } => {
    expect before.minute == after.minute
    day = "{before.minute.moment()}"[8..10]
    "{day} {describe(before)} -> {programs_of(after)}"
  })
}

// The message that the call fails with, or none if it succeeds.
pub fn refusal<T, E: Shown>(call: fn() -> T fails E) -> Text? {
  _ = call() catch e { return "{e}" }
  none
}
