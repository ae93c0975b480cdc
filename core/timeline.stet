// One channel's editions, laid over its plain schedule, and which of them decides each second.

import ./edition as editing { Edition, Span }
import ./schedule as scheduling { Schedule }
import ./terms { Channel, Program, Second }

// `editions` has every one that was accepted, since even one that's hidden can still be clashed
// with. `handovers` is an index of them, in order of time, with an entry at each edge of a span.
pub type Timeline {
  pub readonly plain: Schedule,
  pub readonly editions: List<Edition>,
  handovers: List<Handover>,
}

// From `at` until the next handover, the edition at this position decides, or else none does.
data Handover { at: Second, decider: Size? }

// From `start` up to `end`, an edition with this number decides, or else none does.
pub data Stretch { start: Second, end: Second, number: Int? }

pub fn Timeline.new(channel: Channel) -> Timeline {
  Timeline { plain: Schedule.empty(channel), editions: [], handovers: [] }
}

pub fn Timeline.replace_plain(edit self, take schedule: Schedule) { @plain = schedule }

// The edition takes over each part of its span that no higher one decides. A repeat changes
// nothing.
pub fn Timeline.add(edit self, take edition: Edition) {
  if @editions.has(edition) { return }

  cut_at(edit @handovers, edition.span.start)
  cut_at(edit @handovers, edition.span.end)
  for edit handover in @handovers {
    is_higher = handover.decider is not some(at) or @editions[at].number < edition.number
    if edition.span.covers(Int(handover.at)) and is_higher { handover.decider = @editions.size }
  }

  @editions.push(edition)
}

// Makes sure that there's a handover at this second, without changing who decides any.
fn cut_at(edit handovers: List<Handover>, at: Second) {
  next = handovers.partition_point(handover => handover.at <= at)
  latest = handovers.get(next - 1)
  if latest?.at != at {
    handovers.insert(next, Handover { at, decider: latest?.decider })
  }
}

// Returns the position of the edition that decides `start`, if any, and a time until which it does,
// which is `end` at the latest.
fn Timeline.decider_from(self, start: Int, end: Int) -> (Size?, Int) {
  require start < end

  next = @handovers.partition_point(handover => Int(handover.at) <= start)
  until = if @handovers.get(next) is some(handover) { min(Int(handover.at), end) } else { end }
  (@handovers.get(next - 1)?.decider, until)
}

// Returns the program that's on at `start`, or none in a gap, and a time until which that's so,
// which is `end` at the latest.
pub fn Timeline.on_air(self, start: Int, end: Int) -> (Program?, Int) {
  require start < end
  claim start < result.1 <= end
  claim every second in start..result.1 { @program_at(second) == result.0 }

  (decider, until) = @decider_from(start, end)
  at = decider else return @plain.on_air(start, until)
  @editions[at].schedule.on_air(start, until)
}

// Covers the span with stretches, in order of time. Neighbors with the same number are joined.
pub fn Timeline.stretches(self, span: Span) -> List<Stretch> {
  var stretches = List<Stretch>(), start = span.start
  while start < span.end {
    decreases Int(span.end) - Int(start)

    (decider, until) = @decider_from(Int(start), Int(span.end))
    number = decider.map(at => @editions[at].number)
    end = Second(until)
    if edit stretches.last() is some(last) and last.number == number {
      last.end = end
    } else {
      stretches.push(Stretch { start, end, number })
    }

    start = end
  }

  stretches
}

pub spec fn Timeline.program_at(self, second: Int) -> Program? {
  match editing.deciding(@editions, second) {
    some(edition) => edition.schedule.program_at(second)
    none => @plain.program_at(second)
  }
}
