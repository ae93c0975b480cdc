// What one channel aired, and when.

import ./terms { Channel, Program, Second }

// The program is on from `start` up to, but not including, `end`.
pub data Slot { program: Program, start: Second, end: Second }

// All of a channel's slots, in order of time. There may be gaps between them.
pub type Schedule { pub readonly channel: Channel, pub readonly slots: List<Slot> }
  claim are_in_order(@slots)

Schedule is Equal

pub type BadSchedule = no_length(Slot) | overlap(Slot, Slot)

BadSchedule is Shown {
  fn text(self) -> Text {
    match self {
      :no_length(slot) => "{describe(slot)} doesn't end after it starts"
      :overlap(first, second) => "{describe(first)} overlaps {describe(second)}"
    }
  }
}

pub fn describe(slot: Slot) -> Text { "{slot.program} at {slot.start.moment()}" }

// Takes the slots in any order. Two that overlap are refused, since the seconds that they share
// could go to either program.
pub fn Schedule.new(channel: Channel, slots: [Slot]) -> Schedule fails BadSchedule {
  claim succeeds == are_in_order(slots.sorted_by(slot => slot.start))

  // A refusal names slots that were given, and that really are at fault.
  claim if fails :no_length(bad) { slots.has(bad) and bad.end <= bad.start }
  claim if fails :overlap(first, second) {
    slots.has(first)
      and slots.has(second)
      and (first != second or slots.count_of(first) > 1)
      and first.covers(Int(second.start))
      and second.covers(Int(second.start))
  }

  claim if succeeds {
    result.channel == channel and is_permutation(result.slots, slots)
  }

  sorted = slots.sorted_by(slot => slot.start)
  for position, slot in sorted {
    invariant are_in_order(sorted[..position])

    if slot.end <= slot.start { fail :no_length(slot) }
    if position > 0 and slot.start < sorted[position - 1].end {
      fail :overlap(sorted[position - 1], slot)
    }
  }

  Schedule { channel, slots: sorted }
}

// A schedule with no slots, which stands for a channel that hasn't had one yet.
pub fn Schedule.empty(channel: Channel) -> Schedule {
  claim result.channel == channel and result.slots.is_empty()

  Schedule { channel, slots: [] }
}

// Returns the program that's on at `start`, or none in a gap, and when that stops being so, which
// is `end` at the latest.
pub fn Schedule.on_air(self, start: Int, end: Int) -> (Program?, Int) {
  require start < end
  claim start < result.1 <= end
  claim every second in start..result.1 { @program_at(second) == result.0 }

  next = @slots.partition_point(slot => Int(slot.end) <= start)
  slot = @slots.get(next) else return (none, end)
  if start < Int(slot.start) { return (none, min(Int(slot.start), end)) }
  (slot.program, min(Int(slot.end), end))
}

// Whether a revision added, removed or altered a slot that overlaps this time.
pub fn Schedule.differs_during(self, revised: Schedule, start: Int, end: Int) -> Bool {
  require start < end
  claim result == has_changed_slot(@slots, revised.slots, start, end)

  before = @slots_during(start, end)
  after = revised.slots_during(start, end)
  before.any(slot => not after.has(slot)) or after.any(slot => not before.has(slot))
}

fn Schedule.slots_during(self, start: Int, end: Int) -> [Slot] {
  require start < end
  claim every slot: Slot {
    result.has(slot) == (@slots.has(slot) and slot.overlaps(start, end))
  }

  first = @slots.partition_point(slot => Int(slot.end) <= start)
  @slots[first..@slots.partition_point(slot => Int(slot.start) < end)]
}

pub spec fn has_changed_slot(before: [Slot], after: [Slot], start: Int, end: Int) -> Bool {
  (any slot in before { slot.overlaps(start, end) and not after.has(slot) })
    or any slot in after { slot.overlaps(start, end) and not before.has(slot) }
}

pub spec fn Slot.overlaps(self, start: Int, end: Int) -> Bool {
  Int(@start) < end and start < Int(@end)
}

pub spec fn Slot.covers(self, second: Int) -> Bool { Int(@start) <= second < Int(@end) }

pub spec fn Schedule.program_at(self, second: Int) -> Program? {
  @slots.first_where(slot => slot.covers(second))?.program
}

// Each slot has some length, and is over by the time that any later one starts.
pub spec fn are_in_order(slots: [Slot]) -> Bool {
  every i, slot in slots {
    slot.start < slot.end and every j in 0..i { slots[j].end <= slot.start }
  }
}
