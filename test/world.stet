// The calendar, the names and the schedules that the large scripts share. Days count from 1970.

import crediter { Channel, Edition, Home, Program, Schedule, Second, Slot, Span }

pub const half_hour = 1800
pub const hour = 3600
pub const days_in_week = 7
pub const days_in_year = 365

// A home watches from 18:00 to 22:00, and its receiver logs every ten seconds.
pub const minutes_an_evening = 4 * 60
pub const samples_an_evening = minutes_an_evening * 6

pub fn channel_of(number: Int) -> Channel { Channel("channel {number}") }

pub fn home_of(number: Int) -> Home { Home("home {number}") }

// The time this many seconds after the day's 18:00.
pub fn evening(day: Int, seconds: Int) -> Second { Second((day * 24 + 18) * hour + seconds) }

// From one hour of the day up to another.
pub fn hours(day: Int, first: Int, end: Int) -> Span {
  Span { start: Second((day * 24 + first) * hour), end: Second((day * 24 + end) * hour) }
}

pub fn whole_days(first: Int, count: Int = 1) -> Span { hours(first, 0, count * 24) }

// Fills the span with slots of one program.
pub fn schedule_of(
  channel: Channel,
  program: Program,
  span: Span,
  slot_length: Int = half_hour,
) -> Schedule {
  slots = List.filled_by((Int(span.end) - Int(span.start)) / slot_length, n => {
    start = Int(span.start) + n * slot_length
    Slot { program, start: Second(start), end: Second(start + slot_length) }
  })

  Schedule(channel, slots)
}

pub fn edition_of(
  channel: Channel,
  program: Program,
  span: Span,
  number: Int,
  slot_length: Int = half_hour,
) -> Edition {
  Edition(schedule_of(channel, program, span, slot_length), span, number)
}
