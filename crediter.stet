// Credits a panel's ten-second channel samples to broadcast programs, minute by minute.

pub module

import csv
import net { Host }
import ./core/ledger as ledgers
import ./core/schedule as schedules
import ./core/schedule_csv
import ./core/terms
import ./core/viewing

must only panic explicitly

pub type Home = terms.Home
pub type Channel = terms.Channel
pub type Program = terms.Program
pub type Second = terms.Second
pub type Minute = terms.Minute

pub type Slot = schedules.Slot
pub type Schedule = schedules.Schedule
pub type BadSchedule = schedules.BadSchedule

pub type Airing = viewing.Airing
pub type Viewing = viewing.Viewing

pub type Sample = ledgers.Sample
pub type Conflict = ledgers.Conflict
pub type Ledger = ledgers.Ledger
pub type Correction = ledgers.Correction

// Where schedules come from. The program provides this, in whatever protocol its host speaks.
pub port ScheduleSource {
  // Returns all of the channel's slots as the host now has them, in any order.
  read(host: Host, channel: Channel) dials host within 60s
    -> found(List<Slot>) | unknown_channel | failed(Text)
}

// `failed` has the provider's reason. `no_answer` means that the read timed out, was canceled or
// broke.
pub type ReadProblem = unknown_channel | failed(Text) | no_answer | bad_schedule(BadSchedule)

pub data RefreshError { channel: Channel, problem: ReadProblem }

RefreshError is Shown {
  fn text(self) -> Text {
    reason = match @problem {
      :unknown_channel => "the host doesn't have that channel"
      :failed(why) => why
      :no_answer => "no complete answer came"
      :bad_schedule(bad) => "{bad}"
    }

    "can't refresh the schedule of {@channel}: {reason}"
  }
}

// Reads a channel's schedule from the host, and applies it as `Ledger.apply` does.
pub fn refresh(edit ledger: Ledger, host: Host, channel: Channel) -> ignorable List<Correction>
    fails RefreshError uses ScheduleSource.read {
  claim before ScheduleSource.read(asked_host, asked_channel) {
    identical(asked_host, host) and asked_channel == channel
  }

  claim ScheduleSource.read.calls.size == 1
  claim if fails { identical(ledger, old ledger) }
  claim if succeeds {
    last ScheduleSource.read returned :found(slots)
      and is_permutation(ledger.slots_of(channel), slots)
  }

  slots = match ScheduleSource.read(host, channel) {
    :found(found) => found
    :unknown_channel => fail RefreshError { channel, problem: :unknown_channel }
    :failed(why) => fail RefreshError { channel, problem: :failed(why) }
    // An answer that was cut short may lack slots, and applying it would withdraw them.
    :timed_out | :canceled | :malformed | :cut_short(_) => fail RefreshError {
      channel,
      problem: :no_answer,
    }
  }

  schedule = Schedule(channel, slots) catch bad {
    fail RefreshError { channel, problem: :bad_schedule(bad) }
  }

  ledger.apply(schedule)
}

// Reads slots from CSV with the columns program, start and end, whose times are in RFC 3339.
pub fn parse_slots(text: Str) -> List<Slot> fails csv.ParseError | csv.RecordError {
  schedule_csv.parse_slots(text)
}
