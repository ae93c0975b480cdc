// Which channel a home was watching at each second, going by its receiver's samples.

import ./terms { Channel, Second }

// A sample stands for this many seconds, unless the receiver logs the next one sooner.
pub const sample_seconds = 10

pub data Reading { at: Second, channel: Channel }

pub type ReceiverLog { pub readonly readings: List<Reading> }
  claim every i, reading in @readings {
    every j in 0..i { @readings[j].at < reading.at }
  }

pub fn ReceiverLog.new() -> ReceiverLog { ReceiverLog { readings: [] } }

// Returns the channel of the sample that was logged at exactly this second.
pub fn ReceiverLog.logged_at(self, at: Second) -> Channel? {
  claim every channel: Channel {
    (result == channel) == @readings.has(Reading { at, channel })
  }

  claim (result is none) == every reading in @readings { reading.at != at }

  @readings.first_where(reading => reading.at == at)?.channel
}

pub fn ReceiverLog.has_heard(self, channel: Channel) -> Bool {
  // The claims about revisions call this function, so it needs one of its own.
  claim result == any reading in @readings { reading.channel == channel }

  @readings.any(reading => reading.channel == channel)
}

// Readings may be added in any order.
pub fn ReceiverLog.add(edit self, take reading: Reading) {
  proved require every other in @readings { other.at != reading.at }
  claim every other: Reading {
    @readings.has(other) == (other == old reading or (old @readings).has(other))
  }

  @readings.insert(@readings.partition_point(other => other.at < reading.at), reading)
}

// Returns the channel being watched at `start`, if any, and a time until which that's so, which is
// `end` at the latest.
pub fn ReceiverLog.tuned_to(self, start: Int, end: Int) -> (Channel?, Int) {
  require start < end
  claim start < result.1 <= end
  claim every second in start..result.1 { @channel_at(second) == result.0 }

  next = @readings.partition_point(reading => Int(reading.at) <= start)
  until = if @readings.get(next) is some(reading) { min(Int(reading.at), end) } else { end }
  latest = @readings.get(next - 1) else return (none, until)
  runs_out = Int(latest.at) + sample_seconds
  if start < runs_out { (latest.channel, min(runs_out, until)) } else { (none, until) }
}

// A second belongs to the latest sample that was logged less than ten seconds before it.
pub spec fn ReceiverLog.channel_at(self, second: Int) -> Channel? {
  @readings.last_where(reading => 0 <= second - Int(reading.at) < 10)?.channel
}
