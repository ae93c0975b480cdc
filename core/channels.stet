// Reads what the ledger holds for a channel, which is its plain schedule and its editions. One that
// was accepted either remains or has been withdrawn.

part of ledger

// Says which edition decides each part of the span, and where there's none, in order of time.
pub fn Ledger.stretches(self, channel: Channel, span: Span) -> List<Stretch> {
  claim timing.are_stretches_of(result, span, @editions_of(channel))

  timeline = @timelines.get(channel) else return Timeline(channel).stretches(span)
  timeline.stretches(span)
}

// The code reads editions by these two lookups, and the claims by the definitions below.

fn Ledger.look_up_remaining(self, channel: Channel) -> [Edition] {
  claim result == @editions_of(channel)

  if @timelines.get(channel) is some(timeline) { timeline.editions } else { [] }
}

fn Ledger.look_up_is_withdrawn(self, edition: Edition) -> Bool {
  claim result == @has_withdrawn(edition)

  @timelines.get(edition.channel()) is some(timeline) and timeline.withdrawn.has(edition)
}

// The claims are written in terms of these definitions.

pub spec fn Ledger.plain_slots_of(self, channel: Channel) -> [Slot] {
  if @timelines.get(channel) is some(timeline) { timeline.plain.slots } else { [] }
}

// The editions that remain.
pub spec fn Ledger.editions_of(self, channel: Channel) -> [Edition] {
  if @timelines.get(channel) is some(timeline) { timeline.editions } else { [] }
}

pub spec fn Ledger.withdrawn_from(self, channel: Channel) -> [Edition] {
  if @timelines.get(channel) is some(timeline) { timeline.withdrawn } else { [] }
}

pub spec fn Ledger.has_edition(self, edition: Edition) -> Bool {
  @editions_of(edition.schedule.channel).has(edition)
}

pub spec fn Ledger.has_withdrawn(self, edition: Edition) -> Bool {
  @withdrawn_from(edition.schedule.channel).has(edition)
}

spec fn Ledger.has_samples_and_plain_slots_of(self, other: Ledger) -> Bool {
  identical(@logs, other.logs)
    and every channel: Channel { @plain_slots_of(channel) == other.plain_slots_of(channel) }
}

// Whether the two ledgers credit from the same things, except perhaps for these editions.
pub spec fn Ledger.differs_only_in(self, other: Ledger, changed: [Edition]) -> Bool {
  @has_samples_and_plain_slots_of(other) and every edition: Edition {
    changed.has(edition) or @has_edition(edition) == other.has_edition(edition)
  }
}

// A second keeps its deciding edition unless that one goes, or a new one has it, with a higher
// number.
pub proof fn decider_stays(unrevised: Ledger, revised: Ledger, channel: Channel, second: Int) {
  spec before = deciding(unrevised.editions_of(channel), second)

  require before is not some(decider) or revised.has_edition(decider)
  require every edition in revised.editions_of(channel) {
    unrevised.has_edition(edition)
      or not edition.spans(second)
      or before is some(decider) and edition.number <= decider.number
  }

  claim deciding(revised.editions_of(channel), second) == before

  prove every edition in revised.editions_of(channel) { edition.schedule.channel == channel }

  if deciding(revised.editions_of(channel), second) is some(after) and before is some(decider) {
    // Two editions that share a number and a second, and don't clash, are the same one.
    prove not clash(after, decider)
  }
}
