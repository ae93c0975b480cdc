// One numbered issue of a channel's schedule, which speaks only for its own span of time.

import ./schedule as scheduling { Schedule, Slot }
import ./terms { Channel, Second }

// The time from `start` up to, but not including, `end`.
pub data Span { start: Second, end: Second }

pub fn Span.covers(self, second: Int) -> Bool { Int(@start) <= second < Int(@end) }

// Whether the two have a second in common, which a span with no length never does.
pub fn Span.overlaps(self, other: Span) -> Bool { max(@start, other.start) < min(@end, other.end) }

// A higher number was issued later. The slots are kept as they were given, even where they cross
// the span's edge, since that's how a repeat is told from a clash.
pub type Edition {
  pub readonly number: Int,
  pub readonly span: Span,
  pub readonly schedule: Schedule,
}
  claim @span.start < @span.end

Edition is Equal

pub type BadEdition = empty_span(Span) | outside_span(Slot)

BadEdition is Shown {
  fn text(self) -> Text {
    match self {
      :empty_span(span) =>
        "the edition's span from {span.start.moment()} doesn't end after it starts"
      :outside_span(slot) => "{scheduling.describe(slot)} is outside the edition's span"
    }
  }
}

// A slot that's wholly outside the span is refused, since that's likely the wrong day's listing.
pub fn Edition.new(take schedule: Schedule, span: Span, number: Int) -> Edition fails BadEdition {
  spec start = Int(span.start)
  spec end = Int(span.end)
  claim succeeds
    == (start < end and every slot in (old schedule).slots { slot.overlaps(start, end) })
  claim (fails :empty_span(span)) == (end <= start)
  claim if fails :outside_span(stray) {
    (old schedule).slots.has(stray) and not stray.overlaps(start, end)
  }

  claim if succeeds {
    result.schedule == old schedule and result.span == span and result.number == number
  }

  if span.end <= span.start { fail :empty_span(span) }
  if schedule.slots.first_where(slot => slot.end <= span.start or span.end <= slot.start)
      is some(stray) {
    fail :outside_span(stray)
  }

  Edition { number, span, schedule }
}

pub fn Edition.channel(self) -> read Channel { @schedule.channel }

// Whether both would decide a second under the same number. A repeat is no clash.
pub fn Edition.clashes_with(self, other: Edition) -> Bool {
  claim result == clash(self, other)

  @number == other.number
    and @span.overlaps(other.span)
    and @channel() == other.channel()
    and self != other
}

// The claims are written in terms of these definitions.

pub spec fn Edition.spans(self, second: Int) -> Bool { Int(@span.start) <= second < Int(@span.end) }

pub spec fn clash(a: Edition, b: Edition) -> Bool {
  a.schedule.channel == b.schedule.channel
    and a.number == b.number
    and a.span.start < b.span.end
    and b.span.start < a.span.end
    and (a.span != b.span or a.schedule.slots != b.schedule.slots)
}

// A second is decided by the highest-numbered edition whose span has it.
pub spec fn deciding(editions: [Edition], second: Int) -> Edition? {
  claim match result {
    some(edition) => editions.has(edition) and is_highest(edition, editions, second)
    none => every edition in editions { not edition.spans(second) }
  }

  editions.filter(edition => edition.spans(second)).max_by(edition => edition.number)
}

pub spec fn is_highest(edition: Edition, editions: [Edition], second: Int) -> Bool {
  edition.spans(second)
    and every other in editions { other.number <= edition.number or not other.spans(second) }
}
