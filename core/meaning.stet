// Proves what a credit means, in terms of just the samples and the slots. The other claims go by a
// minute's log and a search of it, and don't say that this finds the right sample.

part of ledger

// A program gets exactly the seconds in which the home was on its channel and it was on air.
pub proof fn credits_follow_samples_and_slots(
  ledger: Ledger,
  home: Home,
  minute: Minute,
  airing: Airing,
) {
  spec seconds = range_list(60 * Int(minute), 60 * Int(minute) + 60)
  claim ledger.credits(home, minute).seconds_of(airing) == seconds.count(second => {
    ledger.was_tuned_to(home, airing.channel, second) and ledger.was_on_air(airing, second)
  })

  log = log_of(ledger.logs, home, minute)
  prove every second in minute.start()..minute.end() {
    (crediting.watched_at(log, ledger.timelines, second) == airing)
      == (ledger.was_tuned_to(home, airing.channel, second) and ledger.was_on_air(airing, second))
  } by {
    log_follows_samples(ledger, home, minute, airing.channel, second)
  }
}

// A second is viewed if the home has a sample in the ten seconds up to it. It counts once, however
// many there are.
pub proof fn seconds_viewed_follow_samples(ledger: Ledger, home: Home, minute: Minute) {
  spec seconds = range_list(60 * Int(minute), 60 * Int(minute) + 60)
  claim ledger.credits(home, minute).seconds_viewed
    == seconds.count(second => ledger.was_viewing(home, second))

  log = log_of(ledger.logs, home, minute)
  prove every second in minute.start()..minute.end() {
    (log.channel_at(second) is not none) == ledger.was_viewing(home, second)
  } by {
    log_has_recent_samples(ledger, home, minute, second)
  }
}

pub spec fn Ledger.was_viewing(self, home: Home, second: Int) -> Bool {
  any sample: Sample { @is_recent(sample, home, second) }
}

// Whether the latest of the home's recent samples is of this channel.
pub spec fn Ledger.was_tuned_to(self, home: Home, channel: Channel, second: Int) -> Bool {
  any sample: Sample {
    sample.channel == channel and @is_latest(sample, home, second)
  }
}

pub spec fn Ledger.is_latest(self, sample: Sample, home: Home, second: Int) -> Bool {
  @is_recent(sample, home, second)
    and every other: Sample { other.at <= sample.at or not @is_recent(other, home, second) }
}

// Whether the home logged this sample at this second, or in the nine before it.
pub spec fn Ledger.is_recent(self, sample: Sample, home: Home, second: Int) -> Bool {
  @has_sample(sample) and sample.home == home and second - 10 < Int(sample.at) <= second
}

// An airing with no program is on air whenever its channel has no slot.
pub spec fn Ledger.was_on_air(self, airing: Airing, second: Int) -> Bool {
  match airing.program {
    some(program) => any slot in @slots_at(airing.channel, second) {
      slot.program == program and slot.covers(second)
    }
    none => every slot in @slots_at(airing.channel, second) { not slot.covers(second) }
  }
}

// The slots that count at this second are the deciding edition's, or else the plain schedule's.
pub spec fn Ledger.slots_at(self, channel: Channel, second: Int) -> [Slot] {
  match deciding(@editions_of(channel), second) {
    some(edition) => edition.schedule.slots
    none => @plain_slots_of(channel)
  }
}

proof fn log_has_recent_samples(ledger: Ledger, home: Home, minute: Minute, second: Int) {
  require minute.start() <= second < minute.end()

  spec log = log_of(ledger.logs, home, minute)
  claim every sample: Sample {
    not ledger.is_recent(sample, home, second)
      or log.readings.has(Reading { at: sample.at, channel: sample.channel })
  }

  claim every reading in log.readings {
    ledger.has_sample(Sample { home, at: reading.at, channel: reading.channel })
  }
}

proof fn log_follows_samples(
  ledger: Ledger,
  home: Home,
  minute: Minute,
  channel: Channel,
  second: Int,
) {
  require minute.start() <= second < minute.end()

  spec log = log_of(ledger.logs, home, minute)
  claim (log.channel_at(second) == channel) == ledger.was_tuned_to(home, channel, second)

  log_has_recent_samples(ledger, home, minute, second)
  if log.readings.last_where(reading => 0 <= second - Int(reading.at) < 10) is some(reading) {
    latest = Sample { home, at: reading.at, channel: reading.channel }
    prove ledger.is_latest(latest, home, second)

    // Only one sample is the latest, so the home was tuned to no other channel.
    prove every other: Sample { other == latest or not ledger.is_latest(other, home, second) }
  }
}
