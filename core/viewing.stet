// Splits one home's minute among the programs that it watched.

import maps
import ./receiver_log { ReceiverLog }
import ./terms { Channel, Home, Minute, Program }
import ./timeline as timing { Timeline }

// What a second is credited to. There's no program if the schedule that counts has no slot for it.
pub data Airing { channel: Channel, program: Program? }

// One home's minute. `credits` has the seconds of each airing that it watched, in the order seen.
pub data Viewing { home: Home, minute: Minute, seconds_viewed: Int, credits: Map<Airing, Int> }

// This is proved of every Viewing that the package returns. A tool can run it on one that it has
// stored or adjusted.
pub fn Viewing.adds_up(self) -> Bool {
  // Other claims are written in terms of this function, so here the rule is stated without it.
  claim result == (@credits.values().sum() == @seconds_viewed)

  maps.sum(@credits, seconds => seconds) == @seconds_viewed
}

pub fn Viewing.seconds_of(self, airing: Airing) -> Int {
  // Other claims rely on this one too.
  claim result == if @credits.has(airing) { @credits[airing] } else { 0 }

  @credits.get(airing) else 0
}

pub fn credit(
  home: Home,
  minute: Minute,
  log: ReceiverLog,
  timelines: Map<Channel, Timeline>,
) -> Viewing {
  claim result.home == home and result.minute == minute
  claim result.adds_up() and 0 <= result.seconds_viewed <= 60
  claim result.seconds_viewed == seconds_viewed(log, minute.start(), minute.end())
  claim every _, seconds in result.credits { seconds > 0 }
  claim every airing: Airing {
    result.seconds_of(airing)
      == seconds_watching(airing, log, timelines, minute.start(), minute.end())
  }

  var credits = Map<Airing, Int>(), viewed = 0, second = minute.start()
  while second < minute.end() {
    decreases minute.end() - second

    // The total and the credits are both right for the part of the minute that's done.
    invariant viewed == seconds_viewed(log, minute.start(), second)
    invariant maps.sum(credits, seconds => seconds) == viewed  // This is the sum rule.
    invariant every airing: Airing {
      (credits.get(airing) else 0)
        == seconds_watching(airing, log, timelines, minute.start(), second)
    }

    (watched, until) = watched_from(second, minute.end(), log, timelines)
    proof add_seconds(watched, log, timelines, minute.start(), second, until)
    if watched is some(airing) {
      credits.get_or_insert(airing, 0) += until - second
      viewed += until - second
    }

    second = until
  }

  Viewing { home, minute, seconds_viewed: viewed, credits }
}

// Returns what was being watched at `start`, if anything, and a time until which that's so.
fn watched_from(
  start: Int,
  end: Int,
  log: ReceiverLog,
  timelines: Map<Channel, Timeline>,
) -> (Airing?, Int) {
  require start < end
  claim start < result.1 <= end
  claim every second in start..result.1 { watched_at(log, timelines, second) == result.0 }

  (tuned, tuned_until) = log.tuned_to(start, end)
  channel = tuned else return (none, tuned_until)
  timeline = timelines.get(channel) else return (Airing { channel, program: none }, tuned_until)
  (program, until) = timeline.on_air(start, tuned_until)
  (Airing { channel, program }, until)
}

// The claims define the credits one second at a time, where the code takes several at once.

pub spec fn watched_at(
  log: ReceiverLog,
  timelines: Map<Channel, Timeline>,
  second: Int,
) -> Airing? {
  channel = try log.channel_at(second)
  Airing { channel, program: timelines.get(channel)?.program_at(second) }
}

pub spec fn seconds_viewed(log: ReceiverLog, start: Int, end: Int) -> Int {
  range_list(start, end).count(second => log.channel_at(second) is not none)
}

pub spec fn seconds_watching(
  airing: Airing,
  log: ReceiverLog,
  timelines: Map<Channel, Timeline>,
  start: Int,
  end: Int,
) -> Int {
  range_list(start, end).count(second => watched_at(log, timelines, second) == airing)
}

// Crediting the seconds from `from` up to `to` at once is the same as crediting each in turn.
proof fn add_seconds(
  watched: Airing?,
  log: ReceiverLog,
  timelines: Map<Channel, Timeline>,
  start: Int,
  from: Int,
  to: Int,
) {
  require start <= from <= to
  require every second in from..to { watched_at(log, timelines, second) == watched }
  decreases to - from
  claim seconds_viewed(log, start, to)
    == seconds_viewed(log, start, from) + if watched is none { 0 } else { to - from }
  claim every airing: Airing {
    seconds_watching(airing, log, timelines, start, to)
      == seconds_watching(airing, log, timelines, start, from)
        + if watched == airing { to - from } else { 0 }
  }

  if from < to { add_seconds(watched, log, timelines, start, from, to - 1) }
}
