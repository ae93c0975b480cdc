// Holds a run's samples and schedules. Credits are worked out from those when they're asked for, so
// they can't go stale, and don't depend on the order in which things arrived.

// These say what the ledger holds, and what its credits mean.
part audiences, channels, meaning

// These have the calls that change the schedules, and the re-crediting that they share.
part revisions, reissues, clashes, withdrawals, replacements
part affected, recrediting

import ./edition as editing { Edition, Span, clash, deciding }
import ./receiver_log { Reading, ReceiverLog, sample_seconds }
import ./schedule as scheduling { Schedule, Slot, has_changed_slot }
import ./terms { Channel, Home, Minute, Second }
import ./timeline as timing { Stretch, Timeline }
import ./viewing as crediting { Airing, Viewing, credit }

// The home's receiver heard this channel's identifier at this time.
pub data Sample { home: Home, at: Second, channel: Channel }

// The receiver had already logged another channel for the same second.
pub data Conflict { sample: Sample, already_logged: Channel }

Conflict is Shown {
  fn text(self) -> Text {
    "{@sample.home} logged both {@already_logged} and {@sample.channel} at {@sample.at.moment()}"
  }
}

// A sample that runs into the next minute is in both minutes' logs, so that a minute's credits only
// depend on its own log. `audiences` is an index of the logs.
pub type Ledger {
  logs: Map<Minute, Map<Home, ReceiverLog>>,
  audiences: Audiences,
  timelines: Map<Channel, Timeline>,
}
  claim is_index_of(@audiences, @logs)
  claim every channel, timeline in @timelines { timeline.plain.channel == channel }
  claim has_no_empty_logs(@logs)
  claim every home: Home {
    every minute: Minute {
      every reading: Reading {
        is_logged(@logs, home, minute, reading)
          == (reaches(reading.at, minute)
            and is_logged(@logs, home, Minute.containing(reading.at), reading))
      }
    }
  }

const empty_log = ReceiverLog.new()

fn log_of(
  logs: Map<Minute, Map<Home, ReceiverLog>>,
  home: Home,
  minute: Minute,
) -> read ReceiverLog {
  logs.get(minute)?.get(home) else empty_log
}

pub fn Ledger.new() -> Ledger {
  claim every sample: Sample { not result.has_sample(sample) }
  claim every channel: Channel {
    result.plain_slots_of(channel).is_empty()
      and result.editions_of(channel).is_empty()
      and result.withdrawn_from(channel).is_empty()
  }

  Ledger { logs: Map(), audiences: Map(), timelines: Map() }
}

// Adds a sample, and returns the one or two minutes that it falls in, whose credits it may have
// changed. Samples may come in any order. One that's been recorded before returns no minutes.
pub fn Ledger.record(edit self, sample: Sample) -> ignorable List<Minute> fails Conflict {
  claim fails == any other: Channel {
    other != sample.channel and (old self).has_sample(Sample { ..sample, channel: other })
  }

  claim if fails Conflict { sample: refused, already_logged } {
    refused == sample
      and already_logged != sample.channel
      and @has_sample(Sample { ..sample, channel: already_logged })
  }

  claim if fails or (old self).has_sample(sample) { identical(self, old self) }
  claim identical(@timelines, old @timelines)
  claim if succeeds {
    every other: Sample {
      @has_sample(other) == (other == sample or (old self).has_sample(other))
    }
  }

  claim if succeeds {
    every minute: Minute {
      result.has(minute) == (reaches(sample.at, minute) and not (old self).has_sample(sample))
    }
  }

  claim if succeeds { result.strictly_sorted((a, b) => a < b) }

  claim if succeeds {
    every home: Home {
      every minute: Minute {
        (home == sample.home and result.has(minute))
          or identical(log_of(@logs, home, minute), log_of(old @logs, home, minute))
      }
    }
  }

  minute = Minute.containing(sample.at)
  if add_to_log(edit @logs, edit @audiences, minute, sample) is some(already_logged) {
    if already_logged != sample.channel { fail Conflict { sample, already_logged } }
    return []
  }

  if Int(sample.at) + sample_seconds <= minute.end() { return [minute] }

  // The next minute's log only has a sample from this second if this minute's did, and that didn't.
  // So the second call finds no conflict or repeat to report.
  prove log_of(@logs, sample.home, minute + 1).logged_at(sample.at) is none
  _ = add_to_log(edit @logs, edit @audiences, minute + 1, sample)
  [minute, minute + 1]
}

// Returns one home's credits for one minute, which are empty if it wasn't viewing.
pub fn Ledger.credits(self, home: Home, minute: Minute) -> Viewing {
  claim result.home == home and result.minute == minute and @agrees_with(result)
  claim 0 <= result.seconds_viewed <= 60

  // No channel is credited unless this home heard it, and no program unless that channel aired it.
  claim every airing, _ in result.credits { @could_have_watched(home, minute, airing) } by {
    credit_has_a_source(self, home, minute, airing)
  }

  credit(home, minute, log_of(@logs, home, minute), @timelines)
}

// Returns the minutes in which anyone was viewing, earliest first.
pub fn Ledger.minutes(self) -> List<Minute> {
  claim every home: Home {
    every minute: Minute {
      log_of(@logs, home, minute).readings.is_empty() or result.has(minute)
    }
  }

  claim every minute in result {
    any home: Home { not log_of(@logs, home, minute).readings.is_empty() }
  } by {
    // Without a home to try, the search for one is long.
    prove @logs.has(minute) and not @logs[minute].is_empty()
    prove not log_of(@logs, @logs[minute].key_at(0), minute).readings.is_empty()
  }

  claim result.strictly_sorted((a, b) => a < b)

  @logs.keys().sorted()
}

// Returns the credits of each home that was viewing in this minute, in order of their ids.
pub fn Ledger.report(self, minute: Minute) -> List<Viewing> {
  claim every viewing in result { viewing.minute == minute and @agrees_with(viewing) }
  claim every home: Home {
    log_of(@logs, home, minute).readings.is_empty()
      or any viewing in result { viewing.home == home }
  }

  claim every viewing in result { viewing.seconds_viewed > 0 } by {
    logged_minute_is_viewed(self, viewing.home, minute)
  }

  claim result.strictly_sorted((a, b) => a.home < b.home)

  homes = @logs.get(minute) else return []
  homes.keys().sorted().map(home => @credits(home, minute))
}

// The claims are written in terms of these definitions.

pub spec fn Ledger.seconds_watching(self, home: Home, minute: Minute, airing: Airing) -> Int {
  crediting.seconds_watching(
    airing,
    log_of(@logs, home, minute),
    @timelines,
    minute.start(),
    minute.end(),
  )
}

// Whether these are the credits that the ledger's samples and schedules call for.
pub spec fn Ledger.agrees_with(self, viewing: Viewing) -> Bool {
  log = log_of(@logs, viewing.home, viewing.minute)
  viewing.adds_up()
    and viewing.seconds_viewed
      == crediting.seconds_viewed(log, viewing.minute.start(), viewing.minute.end())
    and (every _, seconds in viewing.credits { seconds > 0 })
    and @has_credits_of(viewing)
}

pub spec fn Ledger.has_credits_of(self, viewing: Viewing) -> Bool {
  every airing: Airing {
    viewing.seconds_of(airing) == @seconds_watching(viewing.home, viewing.minute, airing)
  }
}

pub spec fn Ledger.could_have_watched(self, home: Home, minute: Minute, airing: Airing) -> Bool {
  was_heard = any at: Second {
    reaches(at, minute) and @has_sample(Sample { home, at, channel: airing.channel })
  }

  was_aired = airing.program is none
    or any second in minute.start()..minute.end() { @was_on_air(airing, second) }

  was_heard and was_aired
}

pub spec fn Ledger.has_sample(self, sample: Sample) -> Bool {
  is_logged(@logs, sample.home, Minute.containing(sample.at), Reading {
    at: sample.at,
    channel: sample.channel,
  })
}

spec fn has_no_empty_logs(logs: Map<Minute, Map<Home, ReceiverLog>>) -> Bool {
  every _, homes in logs {
    not homes.is_empty() and every _, log in homes { not log.readings.is_empty() }
  }
}

spec fn is_logged(
  logs: Map<Minute, Map<Home, ReceiverLog>>,
  home: Home,
  minute: Minute,
  reading: Reading,
) -> Bool {
  log_of(logs, home, minute).readings.has(reading)
}

// Whether any of the ten seconds from `at` are in the minute.
pub spec fn reaches(at: Second, minute: Minute) -> Bool {
  minute.start() - 10 < Int(at) < minute.end()
}

// A credit has at least one second, which leads to its sample and its slot.
proof fn credit_has_a_source(ledger: Ledger, home: Home, minute: Minute, airing: Airing) {
  claim ledger.seconds_watching(home, minute, airing) == 0
    or ledger.could_have_watched(home, minute, airing)

  log = log_of(ledger.logs, home, minute)
  seconds = range_list(minute.start(), minute.end())
  if seconds.first_where(second => crediting.watched_at(log, ledger.timelines, second) == airing)
      is some(second) {
    prove minute.start() <= second < minute.end() and log.channel_at(second) == airing.channel
    if log.readings.first_where(reading => reading.channel == airing.channel) is some(reading) {
      prove is_logged(ledger.logs, home, minute, reading)
      prove reaches(reading.at, minute)
        and ledger.has_sample(Sample { home, at: reading.at, channel: airing.channel })
    }
  }
}

// Each sample in a minute's log has a second in that minute.
proof fn logged_minute_is_viewed(ledger: Ledger, home: Home, minute: Minute) {
  spec log = log_of(ledger.logs, home, minute)
  claim log.readings.is_empty() or crediting.seconds_viewed(log, minute.start(), minute.end()) > 0

  if log.readings.first() is some(reading) {
    second = max(Int(reading.at), minute.start())
    prove range_list(minute.start(), minute.end())[second - minute.start()] == second
  }
}
