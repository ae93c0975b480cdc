// Applies a schedule to the ledger, and re-credits the minutes that it touched.

part of ledger

// One home's minute, before and after a revision changed its credits.
pub data Correction { before: Viewing, after: Viewing }

// One home's minute, as it was credited before a change, with a copy of its log.
data Snapshot { viewing: Viewing, log: ReceiverLog }

// Replaces the channel's plain schedule, which counts wherever no edition does. Returns a
// correction for each home and minute whose credits changed, by minute and then by home.
pub fn Ledger.apply(edit self, schedule: Schedule) -> ignorable List<Correction> {
  claim @is_revision_of(old self, schedule)
  claim if (old @timelines).get(schedule.channel)?.plain == schedule {
    result.is_empty() and identical(self, old self)
  }

  claim reports_every_change(result, old self, self, schedule)
  claim reports_only_changes(result, old self, self, schedule)
  claim are_by_minute_and_home(result)

  if @timelines.get(schedule.channel)?.plain == schedule { return [] }

  spec unrevised = self
  touched = @touched_by(schedule)
  earlier = @snapshots_of(touched)
  @timelines.get_or_insert(schedule.channel, Timeline(schedule.channel)).replace_plain(schedule)
  proof untouched_minutes_stay(unrevised, self, schedule)
  @corrections_to(earlier)
}

// Returns the homes that heard this channel in a minute whose slots the schedule would change.
fn Ledger.touched_by(self, revised: Schedule) -> List<(Minute, Home)> {
  claim every home: Home {
    every minute: Minute {
      result.has((minute, home)) == @is_touched(revised, home, minute)
    }
  }

  claim result.strictly_sorted((a, b) => a < b)

  current = @timelines.get(revised.channel)?.plain else Schedule.empty(revised.channel)
  heard = audiences_of(@audiences, revised.channel)
  var touched = List<(Minute, Home)>()
  for minute, _ in heard {
    invariant every home: Home {
      every done: Minute {
        touched.has((done, home)) == (not _rest.has(done) and @is_touched(revised, home, done))
      }
    }

    invariant touched.all_distinct(pair => pair)

    if current.differs_during(revised, minute.start(), minute.end()) {
      touched += @heard_in(minute, revised.channel)
    }
  }

  touched.sort()
  touched
}

// Credits these minutes as they stand. One channel's logs may be scattered among the others', and
// crediting them where they lie would wait on memory for each in turn, both now and after the
// change. So they're first copied in one short loop, where those waits overlap.
fn Ledger.snapshots_of(self, minutes: [(Minute, Home)]) -> List<Snapshot> {
  claim result.size == minutes.size
  claim every i, snapshot in result {
    minutes[i] == (snapshot.viewing.minute, snapshot.viewing.home)
      and @has_log_of(snapshot)
      and @agrees_with(snapshot.viewing)
  }

  logs = minutes.map(((minute, home)) => copy log_of(@logs, home, minute))
  var snapshots = List<Snapshot>()
  for at, log in take logs {
    (minute, home) = minutes[at]
    snapshots.push(Snapshot { viewing: credit(home, minute, log, @timelines), log })
  }

  snapshots
}

// Credits these minutes again, and returns those that come out differently.
fn Ledger.corrections_to(self, take earlier: List<Snapshot>) -> List<Correction> {
  proved require earlier.strictly_sorted((a, b) => is_listed_before(a.viewing, b.viewing))
  proved require every snapshot in earlier { @has_log_of(snapshot) }
  claim are_by_minute_and_home(result) and result.size <= (old earlier).size
  claim every correction in result {
    @is_corrected_by(correction)
      and any snapshot in old earlier { identical(snapshot.viewing, correction.before) }
  }

  claim every snapshot in old earlier {
    @has_credits_of(snapshot.viewing)
      or has_correction(result, snapshot.viewing.home, snapshot.viewing.minute)
  }

  var corrections = List<Correction>()
  for at, snapshot in take earlier {
    invariant every done in (old earlier)[..at] {
      @has_credits_of(done.viewing)
        or has_correction(corrections, done.viewing.home, done.viewing.minute)
    }

    invariant are_by_minute_and_home(corrections)
    invariant every correction in corrections {
      every later in (old earlier)[at..] { is_listed_before(correction.before, later.viewing) }
    }

    Snapshot { viewing: before, log } = take snapshot
    after = credit(before.home, before.minute, log, @timelines)
    if after != before { corrections.push(Correction { before, after }) }
  }

  corrections
}

// The claims are written in terms of these definitions.

// Only the minutes that overlap a changed slot are affected, and each has a correction.
pub spec fn reports_every_change(
  corrections: [Correction],
  unrevised: Ledger,
  revised: Ledger,
  schedule: Schedule,
) -> Bool {
  every home: Home {
    every minute: Minute {
      revised.credits_alike(unrevised, home, minute)
        or (unrevised.is_touched(schedule, home, minute)
          and has_correction(corrections, home, minute))
    }
  }
}

// Each correction has the true credits of a touched minute, before and after, and those differ.
pub spec fn reports_only_changes(
  corrections: [Correction],
  unrevised: Ledger,
  revised: Ledger,
  schedule: Schedule,
) -> Bool {
  every correction in corrections {
    unrevised.agrees_with(correction.before)
      and revised.is_corrected_by(correction)
      and unrevised.is_touched(schedule, correction.before.home, correction.before.minute)
  }
}

// The order is strict, so no home and minute is corrected twice.
pub spec fn are_by_minute_and_home(corrections: [Correction]) -> Bool {
  corrections.strictly_sorted((a, b) => is_listed_before(a.before, b.before))
}

pub spec fn is_listed_before(a: Viewing, b: Viewing) -> Bool {
  (a.minute, a.home) < (b.minute, b.home)
}

spec fn Ledger.has_log_of(self, snapshot: Snapshot) -> Bool {
  identical(snapshot.log, log_of(@logs, snapshot.viewing.home, snapshot.viewing.minute))
}

pub spec fn Ledger.credits_alike(self, other: Ledger, home: Home, minute: Minute) -> Bool {
  every airing: Airing {
    @seconds_watching(home, minute, airing) == other.seconds_watching(home, minute, airing)
  }
}

// Whether this is the other ledger, with one channel's plain schedule replaced.
pub spec fn Ledger.is_revision_of(self, other: Ledger, schedule: Schedule) -> Bool {
  identical(@logs, other.logs) and every channel: Channel {
    @editions_of(channel) == other.editions_of(channel)
      and @withdrawn_from(channel) == other.withdrawn_from(channel)
      and if channel == schedule.channel {
        @timelines.get(channel)?.plain == schedule
      } else {
        @timelines.get(channel) == other.timelines.get(channel)
      }
  }
}

// Whether the home heard the schedule's channel in this minute, and a slot there would change.
pub spec fn Ledger.is_touched(self, revised: Schedule, home: Home, minute: Minute) -> Bool {
  log_of(@logs, home, minute).has_heard(revised.channel)
    and has_changed_slot(
      @plain_slots_of(revised.channel),
      revised.slots,
      minute.start(),
      minute.end(),
    )
}

// Whether the correction is a real change, to this ledger's credits for the same home and minute.
pub spec fn Ledger.is_corrected_by(self, correction: Correction) -> Bool {
  Correction { before, after } = correction
  before.home == after.home
    and before.minute == after.minute
    and before != after
    and @agrees_with(after)
}

pub spec fn has_correction(corrections: [Correction], home: Home, minute: Minute) -> Bool {
  any correction in corrections {
    correction.before.home == home and correction.before.minute == minute
  }
}

// In a minute that a revision doesn't touch, each second goes to the same program as before.
proof fn untouched_minutes_stay(unrevised: Ledger, revised: Ledger, schedule: Schedule) {
  require revised.is_revision_of(unrevised, schedule)
  claim every home: Home {
    every minute: Minute {
      unrevised.is_touched(schedule, home, minute) or revised.credits_alike(unrevised, home, minute)
    }
  } by {
    untouched_minute_stays(unrevised, revised, schedule, home, minute)
  }
}

proof fn untouched_minute_stays(
  unrevised: Ledger,
  revised: Ledger,
  schedule: Schedule,
  home: Home,
  minute: Minute,
) {
  require revised.is_revision_of(unrevised, schedule)
  claim unrevised.is_touched(schedule, home, minute)
    or revised.credits_alike(unrevised, home, minute)

  if not unrevised.is_touched(schedule, home, minute) {
    log = log_of(revised.logs, home, minute)

    prove every second in minute.start()..minute.end() {
      crediting.watched_at(log, revised.timelines, second)
        == crediting.watched_at(log, unrevised.timelines, second)
    }
  }
}
