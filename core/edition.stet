// One numbered issue of a channel's schedule, which speaks only for its own span of time.

import ./schedule as scheduling { Schedule, Slot }
import ./terms { Channel, Second }

// The time from `start` up to, but not including, `end`.
pub data Span { start: Second, end: Second }

pub fn Span.covers(self, second: Int) -> Bool { Int(@start) <= second < Int(@end) }

// Whether the two have a second in common, which a span with no length never does.
pub fn Span.overlaps(self, other: Span) -> Bool { max(@start, other.start) < min(@end, other.end) }

// A higher number was issued later. The slots are kept as they were given, even where they cross
// the span's edge, since that's how a repeat is told from a clash.
pub type Edition {
  pub readonly number: Int,
  pub readonly span: Span,
  pub readonly schedule: Schedule,
}
  claim @span.start < @span.end

Edition is Equal

pub type BadEdition = empty_span(Span) | outside_span(Slot)

BadEdition is Shown {
  fn text(self) -> Text {
    match self {
      :empty_span(span) =>
        "the edition's span from {span.start.moment()} doesn't end after it starts"
      :outside_span(slot) => "{scheduling.describe(slot)} is outside the edition's span"
    }
  }
}

// A slot that's wholly outside the span is refused, since that's likely the wrong day's listing.
pub fn Edition.new(take schedule: Schedule, span: Span, number: Int) -> Edition fails BadEdition {
  if span.end <= span.start { fail :empty_span(span) }
  if schedule.slots.first_where(slot => slot.end <= span.start or span.end <= slot.start)
      is some(stray) {
    fail :outside_span(stray)
  }

  Edition { number, span, schedule }
}

pub fn Edition.channel(self) -> read Channel { @schedule.channel }

// Whether both would decide a second under the same number. A repeat is no clash.
pub fn Edition.clashes_with(self, other: Edition) -> Bool {
  @number == other.number
    and @span.overlaps(other.span)
    and @channel() == other.channel()
    and self != other
}

// A second is decided by the highest-numbered edition whose span has it.
pub spec fn deciding(editions: [Edition], second: Int) -> Edition? {
  editions.filter(edition => edition.span.covers(second)).max_by(edition => edition.number)
}
