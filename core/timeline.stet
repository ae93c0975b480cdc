// One channel's editions, laid over its plain schedule, and which of them decides each second.

import ./edition as editing { Edition, Span, clash, deciding, is_highest }
import ./schedule as scheduling { Schedule }
import ./terms { Channel, Program, Second }

// `editions` has every one that remains, since even one that's hidden can still be clashed with, or
// be uncovered. `handovers` is an index of them, in order of time, with an entry at each edge of a
// span. `withdrawn` is kept so that those editions are known when they come again.
pub type Timeline {
  pub readonly plain: Schedule,
  pub readonly editions: List<Edition>,
  pub readonly withdrawn: List<Edition>,
  handovers: List<Handover>,
}
  claim every edition in @editions { edition.schedule.channel == @plain.channel }
  claim every a in @editions {
    every b in @editions { not clash(a, b) }
  }
  claim @editions.all_distinct(edition => edition)
  claim every edition in @editions { not @withdrawn.has(edition) }
  claim are_in_order(@handovers)
  claim every edition in @editions { has_edges(@handovers, edition.span) }
  claim every handover in @handovers {
    handover.decider is not some(position) or position < @editions.size
  }
  claim every second: Int {
    is_decider(decider_at(@handovers, second), @editions, second)
  }

// From `at` until the next handover, the edition at this position decides, or else none does.
data Handover { at: Second, decider: Size? }

// From `start` up to `end`, an edition with this number decides, or else none does.
pub data Stretch { start: Second, end: Second, number: Int? }

pub fn Timeline.new(channel: Channel) -> Timeline {
  Timeline { plain: Schedule.empty(channel), editions: [], withdrawn: [], handovers: [] }
}

pub fn Timeline.replace_plain(edit self, take schedule: Schedule) {
  proved require schedule.channel == @plain.channel

  @plain = schedule
}

// The edition takes over each part of its span that no higher one decides. A repeat changes
// nothing.
pub fn Timeline.add(edit self, take edition: Edition) {
  proved require edition.schedule.channel == @plain.channel
  proved require every other in @editions { not clash(edition, other) }
  proved require not @withdrawn.has(edition)
  claim @plain == old @plain and @withdrawn == old @withdrawn
  claim every other: Edition {
    @editions.has(other) == (other == old edition or (old @editions).has(other))
  }

  if @editions.has(edition) { return }

  cut_at(edit @handovers, edition.span.start)
  cut_at(edit @handovers, edition.span.end)
  prove has_edges(@handovers, edition.span)
  prove every other in @editions { has_edges(@handovers, other.span) }

  hand_over(edit @handovers, edition, @editions)
  @editions.push(edition)
}

// Gives the edition, which is about to be put after the others, each handover that it wins.
fn hand_over(edit handovers: List<Handover>, edition: Edition, others: [Edition]) {
  proved require are_in_order(handovers)
  proved require every handover in handovers {
    handover.decider is not some(position) or position < others.size
  }

  claim handovers.size == (old handovers).size
  claim every span: Span { has_edges(handovers, span) == has_edges(old handovers, span) }
  claim every i, before in old handovers {
    wins = edition.spans(Int(before.at))
      and (before.decider is not some(position) or others[position].number < edition.number)
    handovers[i]
      == Handover { at: before.at, decider: if wins { some(others.size) } else { before.decider } }
  }

  for edit handover in handovers {
    is_higher = handover.decider is not some(position) or others[position].number < edition.number
    if edition.span.covers(Int(handover.at)) and is_higher { handover.decider = others.size }
  }
}

// Each part of the span that the edition decided goes to the highest one that remains, if any. The
// handovers at its edges stay, since other editions may share them.
pub fn Timeline.withdraw(edit self, edition: Edition) {
  proved require @editions.has(edition)
  claim @plain == old @plain and @withdrawn == old @withdrawn + [edition]
  claim every other: Edition {
    @editions.has(other) == (other != edition and (old @editions).has(other))
  }

  position = @editions.find(edition) else panic("the caller found this edition here")
  @withdrawn.push(@editions.remove(position))
  hand_back(edit @handovers, position, @editions)
}

// Lets a withdrawn edition be added again.
pub fn Timeline.forget_withdrawal(edit self, edition: Edition) {
  claim @plain == old @plain and @editions == old @editions
  claim every other: Edition {
    @withdrawn.has(other) == (other != edition and (old @withdrawn).has(other))
  }

  @withdrawn.retain(other => other != edition)
}

// Updates the handovers, now that the edition at the position `removed` has been taken from among
// the others.
fn hand_back(edit handovers: List<Handover>, removed: Size, others: [Edition]) {
  claim handovers.size == (old handovers).size
  claim every i, before in old handovers {
    handovers[i].at == before.at and match before.decider {
      some(position) if position == removed =>
        is_decider(handovers[i].decider, others, Int(before.at))
      some(position) if position > removed => handovers[i].decider == position - 1
      else => handovers[i].decider == before.decider
    }
  }

  for edit handover in handovers {
    position = handover.decider else continue
    if position == removed {
      handover.decider = find_decider(others, Int(handover.at))
    } else if position > removed {
      handover.decider = position - 1
    }
  }
}

// Returns the position of the edition that decides this second, without the index.
fn find_decider(editions: [Edition], second: Int) -> Size? {
  claim is_decider(result, editions, second)

  var decider: Size? = none
  for position, edition in editions {
    is_higher = decider is not some(best) or editions[best].number < edition.number
    if edition.span.covers(second) and is_higher { decider = position }
  }

  decider
}

// Makes sure that there's a handover at this second, without changing who decides any.
fn cut_at(edit handovers: List<Handover>, at: Second) {
  proved require are_in_order(handovers)
  claim are_in_order(handovers) and any handover in handovers { handover.at == at }
  claim every handover in old handovers { handovers.has(handover) }
  claim every second: Int {
    decider_at(handovers, second) == decider_at(old handovers, second)
  }

  next = handovers.partition_point(handover => handover.at <= at)
  latest = handovers.get(next - 1)
  if latest?.at != at {
    handovers.insert(next, Handover { at, decider: latest?.decider })
  }
}

// Returns the position of the edition that decides `start`, if any, and a time until which it does,
// which is `end` at the latest.
fn Timeline.decider_from(self, start: Int, end: Int) -> (Size?, Int) {
  require start < end
  claim start < result.1 <= end
  claim result.0 is not some(position) or position < @editions.size
  claim every second in start..result.1 {
    deciding(@editions, second) == result.0.map(position => @editions[position])
  }

  next = @handovers.partition_point(handover => Int(handover.at) <= start)
  until = if @handovers.get(next) is some(handover) { min(Int(handover.at), end) } else { end }
  (@handovers.get(next - 1)?.decider, until)
}

// Returns the program that's on at `start`, or none in a gap, and a time until which that's so,
// which is `end` at the latest.
pub fn Timeline.on_air(self, start: Int, end: Int) -> (Program?, Int) {
  require start < end
  claim start < result.1 <= end
  claim every second in start..result.1 { @program_at(second) == result.0 }

  (decider, until) = @decider_from(start, end)
  position = decider else return @plain.on_air(start, until)
  @editions[position].schedule.on_air(start, until)
}

// Covers the span with stretches, in order of time. Neighbors with the same number are joined.
pub fn Timeline.stretches(self, span: Span) -> List<Stretch> {
  claim are_stretches_of(result, span, @editions)

  var stretches = List<Stretch>(), start = span.start
  while start < span.end {
    decreases Int(span.end) - Int(start)
    invariant span.start <= start and (start == span.start or start <= span.end)
    invariant are_stretches_of(stretches, Span { start: span.start, end: start }, @editions)

    (decider, until) = @decider_from(Int(start), Int(span.end))
    number = decider.map(position => @editions[position].number)
    end = Second(until)
    if edit stretches.last() is some(last) and last.number == number {
      last.end = end
    } else {
      stretches.push(Stretch { start, end, number })
    }

    start = end
  }

  stretches
}

// The claims are written in terms of these definitions.

pub spec fn Timeline.program_at(self, second: Int) -> Program? {
  match deciding(@editions, second) {
    some(edition) => edition.schedule.program_at(second)
    none => @plain.program_at(second)
  }
}

// They cover the span exactly, no neighbors have the same number, and each has the number that
// decides every one of its seconds.
pub spec fn are_stretches_of(stretches: [Stretch], span: Span, editions: [Edition]) -> Bool {
  if span.end <= span.start { return stretches.is_empty() }

  stretches.first()?.start == span.start
    and stretches.last()?.end == span.end
    and (every i in 1..stretches.size {
      stretches[i - 1].end == stretches[i].start and stretches[i - 1].number != stretches[i].number
    })
    and every stretch in stretches {
      stretch.start < stretch.end and every second in Int(stretch.start)..Int(stretch.end) {
        deciding(editions, second)?.number == stretch.number
      }
    }
}

spec fn are_in_order(handovers: [Handover]) -> Bool {
  every i, handover in handovers {
    every j in 0..i { handovers[j].at < handover.at }
  }
}

spec fn has_edges(handovers: [Handover], span: Span) -> Bool {
  (any handover in handovers { handover.at == span.start })
    and any handover in handovers { handover.at == span.end }
}

spec fn decider_at(handovers: [Handover], second: Int) -> Size? {
  handovers.last_where(handover => Int(handover.at) <= second)?.decider
}

spec fn is_decider(decider: Size?, editions: [Edition], second: Int) -> Bool {
  match decider {
    some(position) => position < editions.size and is_highest(editions[position], editions, second)
    none => every edition in editions { not edition.spans(second) }
  }
}
