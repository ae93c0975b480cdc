// Credits a panel's ten-second channel samples to broadcast programs, minute by minute.

pub module

import csv
import net { Host }
import ./core/edition as editing
import ./core/ledger as ledgers
import ./core/schedule as schedules
import ./core/schedule_csv
import ./core/terms
import ./core/timeline
import ./core/viewing

must only panic explicitly

pub type Home = terms.Home
pub type Channel = terms.Channel
pub type Program = terms.Program
pub type Second = terms.Second
pub type Minute = terms.Minute

pub type Slot = schedules.Slot
pub type Schedule = schedules.Schedule
pub type BadSchedule = schedules.BadSchedule
pub type BadListing = schedule_csv.BadListing

pub type Span = editing.Span
pub type Edition = editing.Edition
pub type BadEdition = editing.BadEdition
pub type Stretch = timeline.Stretch

pub type Airing = viewing.Airing
pub type Viewing = viewing.Viewing

pub type Sample = ledgers.Sample
pub type Conflict = ledgers.Conflict
pub type Clash = ledgers.Clash
pub type NoSuchEdition = ledgers.NoSuchEdition
pub type Ledger = ledgers.Ledger
pub type Correction = ledgers.Correction

// Where schedules come from. The program provides this, in whatever protocol its host speaks.
pub port ScheduleSource {
  // Returns the channel's whole schedule, as the host now has it.
  read(host: Host, channel: Channel) dials host within 60s
    -> found(Schedule) | unknown_channel | failed(Text)
    // `refresh` goes by the channel that the schedule names, so a provider that names another one
    // panics. If the name comes from the host, compare it first, and return `failed`.
    guarded claim if result is :found(schedule) { schedule.channel == channel }
}

// Where editions come from. A program that only reads plain schedules needn't provide this.
pub port EditionSource {
  // Returns the channel's editions that overlap the span, each one whole, in any order. There may
  // be none.
  read(host: Host, channel: Channel, span: Span) dials host within 60s
    -> found(List<Edition>) | unknown_channel | failed(Text)
    // As with a ScheduleSource, a provider that names another channel panics.
    guarded claim if result is :found(editions) {
      editions.all(edition => edition.schedule.channel == channel)
    }
}

// `failed` has the provider's reason. `no_answer` means that the read timed out, was canceled or
// broke.
pub type ReadError = unknown_channel | failed(Text) | no_answer

ReadError is Shown {
  fn text(self) -> Text {
    match self {
      :unknown_channel => "the schedule host doesn't have that channel"
      :failed(reason) => "can't read the schedule: {reason}"
      :no_answer => "no complete answer came from the schedule host"
    }
  }
}

// Applies what a read returned, as in `refresh(edit ledger, ScheduleSource.read(host, channel))`.
// The caller makes the read, because a package that dialed a host itself would have to be trusted.
pub fn refresh(edit ledger: Ledger, answer: ScheduleSource.read) -> ignorable List<Correction>
    fails ReadError {
  claim if answer is :found(schedule) {
    succeeds
      and ledger.is_revision_of(old ledger, schedule)
      and ledgers.corrects_exactly(result, old ledger, ledger)
      and ledgers.are_all_touched(result, old ledger, schedule)
  } else {
    fails and identical(ledger, old ledger)
  }

  // A channel is only called unknown if the host said so, since a caller may stop asking for it.
  claim (fails :unknown_channel) == (answer is :unknown_channel)
  claim if answer is :failed(reason) { fails :failed(reason) }
  claim (fails :no_answer) == (answer is not (:found(_) | :unknown_channel | :failed(_)))

  match answer {
    :found(schedule) => ledger.apply(schedule)
    :unknown_channel => fail :unknown_channel
    :failed(reason) => fail :failed(reason)
    // An answer that was cut short may lack slots, and applying it would withdraw them.
    :timed_out | :canceled | :malformed | :cut_short(_) => fail :no_answer
  }
}

// Applies what a read of editions returned, as one step. If any of them clashes, none is applied.
pub fn refresh_editions(
  edit ledger: Ledger,
  answer: EditionSource.read,
) -> ignorable List<Correction> fails ReadError | Clash {
  claim succeeds
    == (answer is :found(editions)
      and every edition in editions { not (old ledger).has_clash(edition, editions) })
  claim if fails { identical(ledger, old ledger) }
  claim if succeeds and answer is :found(editions) {
    ledger.is_reissue_of(old ledger, editions)
      and ledgers.corrects_exactly(result, old ledger, ledger)
  }

  claim (fails ReadError.unknown_channel) == (answer is :unknown_channel)
  claim if answer is :failed(reason) { fails ReadError.failed(reason) }
  claim (fails ReadError.no_answer) == (answer is not (:found(_) | :unknown_channel | :failed(_)))

  match answer {
    :found(editions) => ledger.apply_editions(editions)
    :unknown_channel => fail ReadError.unknown_channel
    :failed(reason) => fail ReadError.failed(reason)
    // An answer that was cut short may lack editions, or hold only part of one.
    :timed_out | :canceled | :malformed | :cut_short(_) => fail ReadError.no_answer
  }
}

// Reads a channel's schedule from CSV with the columns program, start and end, and any others.
// Times are in RFC 3339, such as 2027-01-07T20:00:00+01:00. If a column is named channel, only
// this channel's rows are used, and text that only has other channels' is refused. Text that
// doesn't end in a line break is refused too, since it may have been cut off.
pub fn parse_schedule(channel: Channel, text: Str) -> Schedule
    fails csv.ParseError | csv.RecordError | BadListing | BadSchedule {
  // The schedule is this channel's, and has the slots that were read, no more and no fewer.
  claim if schedule_csv.parse_slots(channel, text) returns slots {
    succeeds == (Schedule(channel, slots) succeeds)
      and if succeeds {
        result.channel == channel and is_permutation(result.slots, slots)
      }
  } else {
    fails
  }

  Schedule(channel, schedule_csv.parse_slots(channel, text))
}
