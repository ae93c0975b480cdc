// Applies a schedule to the ledger, and re-credits the minutes that it touched.

part of ledger

// Replaces the channel's plain schedule, which counts wherever no edition does. Returns a
// correction for each home and minute whose credits changed, by minute and then by home.
pub fn Ledger.apply(edit self, schedule: Schedule) -> ignorable List<Correction> {
  claim @is_revision_of(old self, schedule)
  claim if (old @timelines).get(schedule.channel)?.plain == schedule {
    result.is_empty() and identical(self, old self)
  }

  claim corrects_exactly(result, old self, self) and are_all_touched(result, old self, schedule)

  if @timelines.get(schedule.channel)?.plain == schedule { return [] }

  spec unrevised = self
  touched = @touched_by(schedule)
  earlier = @snapshots_of(touched)
  @timelines.get_or_insert(schedule.channel, Timeline(schedule.channel)).replace_plain(schedule)
  proof unaffected_minutes_stay(unrevised, self)
  @corrections_to(earlier)
}

// The claims are written in terms of these definitions.

// Whether this is the other ledger, with one channel's plain schedule replaced.
pub spec fn Ledger.is_revision_of(self, other: Ledger, schedule: Schedule) -> Bool {
  identical(@logs, other.logs) and every channel: Channel {
    @editions_of(channel) == other.editions_of(channel)
      and @withdrawn_from(channel) == other.withdrawn_from(channel)
      and if channel == schedule.channel {
        @timelines.get(channel)?.plain == schedule
      } else {
        @timelines.get(channel) == other.timelines.get(channel)
      }
  }
}

// Each correction is in a minute where the schedule changes a slot. With `corrects_exactly`, this
// says that no other minute's credits change.
pub spec fn are_all_touched(
  corrections: [Correction],
  unrevised: Ledger,
  schedule: Schedule,
) -> Bool {
  every correction in corrections {
    unrevised.is_touched(schedule, correction.before.home, correction.before.minute)
  }
}
