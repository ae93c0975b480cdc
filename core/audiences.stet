// Keeps an index of the logs, which finds the homes that heard a channel without looking at any
// other channel's viewers.

part of ledger

// For each channel and minute, the homes that heard it, as positions in that minute's Map of logs.
// No home ever leaves that Map, so its position stays. Copies of the ids would add a third to the
// time of recording.
type Audiences = Map<Channel, Map<Minute, List<Size>>>

const never_heard = Map<Minute, List<Size>>()

fn audiences_of(audiences: Audiences, channel: Channel) -> read Map<Minute, List<Size>> {
  audiences.get(channel) else never_heard
}

// Adds the sample to its home's log for this minute, and keeps the index up. If the log already has
// a sample at that second, this returns its channel and changes nothing. Checking and adding share
// one lookup of the log, which pays for keeping the index.
fn add_to_log(
  edit logs: Map<Minute, Map<Home, ReceiverLog>>,
  edit audiences: Audiences,
  minute: Minute,
  sample: Sample,
) -> Channel? {
  proved require is_index_of(audiences, logs)
  proved require has_no_empty_logs(logs)
  claim is_index_of(audiences, logs) and has_no_empty_logs(logs)
  claim result == log_of(old logs, sample.home, minute).logged_at(sample.at)
  claim result is none or identical(logs, old logs) and identical(audiences, old audiences)
  claim every home: Home {
    every other: Minute {
      (home == sample.home and other == minute)
        or identical(log_of(logs, home, other), log_of(old logs, home, other))
    }
  }

  claim if result is none {
    every reading: Reading {
      is_logged(logs, sample.home, minute, reading)
        == (reading == Reading { at: sample.at, channel: sample.channel }
          or is_logged(old logs, sample.home, minute, reading))
    }
  }

  edit homes = logs.get_or_insert(minute, Map())
  position = homes.position_or_insert(sample.home, ReceiverLog.new())
  edit log = homes.value_at(position)
  if log.logged_at(sample.at) is some(already_logged) { return already_logged }

  if not log.has_heard(sample.channel) {
    audiences.get_or_insert(sample.channel, Map()).get_or_insert(minute, []).push(position)
  }

  log.add(Reading { at: sample.at, channel: sample.channel })
  none
}

// Returns the homes that heard the channel in this minute, in any order.
fn Ledger.heard_in(self, minute: Minute, channel: Channel) -> List<(Minute, Home)> {
  claim every home: Home {
    every other: Minute {
      result.has((other, home))
        == (other == minute and log_of(@logs, home, minute).has_heard(channel))
    }
  }

  claim result.all_distinct(pair => pair)

  positions = audiences_of(@audiences, channel).get(minute) else return []
  positions.map(position => (minute, @logs[minute].key_at(position)))
}

// The claims are written in terms of these definitions.

spec fn Ledger.was_heard(self, channel: Channel, minute: Minute) -> Bool {
  audiences_of(@audiences, channel).has(minute)
}

// Each home that heard a channel in a minute is listed for them once, and no other is.
spec fn is_index_of(audiences: Audiences, logs: Map<Minute, Map<Home, ReceiverLog>>) -> Bool {
  opaque

  every channel: Channel {
    every minute: Minute {
      audience(audiences, channel, minute).all_distinct(position => position)
        and every position: Size {
          audience(audiences, channel, minute).has(position)
            == (logs.get(minute) is some(homes)
              and position < homes.size
              and homes.value_at(position).has_heard(channel))
        }
    }
  }
}

spec fn audience(audiences: Audiences, channel: Channel, minute: Minute) -> [Size] {
  if audiences_of(audiences, channel).get(minute) is some(positions) { positions } else { [] }
}
