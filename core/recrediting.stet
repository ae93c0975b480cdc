// Credits minutes before and after a change to the schedules, and reports those that differ.

part of ledger

// One home's minute, before and after a revision changed its credits.
pub data Correction { before: Viewing, after: Viewing }

// One home's minute, as it was credited before a change, with a copy of its log.
data Snapshot { viewing: Viewing, log: ReceiverLog }

// Withdraws the editions that are going, accepts those that are coming, and returns the corrections
// from before the whole step to after it. Applying, withdrawing and replacing all end here.
fn Ledger.exchange(edit self, going: [Edition], take coming: List<Edition>) -> List<Correction> {
  proved require going.all_distinct(edition => edition)
  proved require every edition in going { @has_edition(edition) }
  proved require @can_accept(coming, going)
  claim @is_exchange_in(old self, going, old coming) and corrects_exactly(result, old self, self)

  spec unrevised = self
  changed = going + coming
  earlier = @snapshots_of(@spanned_by(changed))
  @withdraw_all(going)
  @accept_all(coming)

  // Only these editions changed, so no minute outside their spans needs a correction.
  prove @differs_only_in(unrevised, changed)
  proof unaffected_minutes_stay(unrevised, self)
  @corrections_to(earlier)
}

fn Ledger.withdraw_all(edit self, editions: [Edition]) {
  proved require editions.all_distinct(edition => edition)
  proved require every edition in editions { @has_edition(edition) }
  claim @is_exchange_in(old self, editions, [])

  for position, edition in editions {
    invariant @is_exchange_in(old self, editions[..position], [])

    @timelines[edition.channel()].withdraw(edition)
  }
}

fn Ledger.accept_all(edit self, take editions: List<Edition>) {
  proved require @can_accept(editions, [])

  claim @is_exchange_in(old self, [], old editions)

  for position, edition in take editions {
    invariant @is_exchange_in(old self, [], (old editions)[..position])

    edit timeline = @timelines.get_or_insert(edition.channel(), Timeline(edition.channel()))
    timeline.add(edition)
  }
}

// Credits these minutes as they stand. One channel's logs may be scattered among the others', and
// crediting them where they lie would wait on memory for each in turn, both now and after the
// change. So they're first copied in one short loop, where those waits overlap.
fn Ledger.snapshots_of(self, minutes: [(Minute, Home)]) -> List<Snapshot> {
  claim result.size == minutes.size
  claim every i, snapshot in result {
    minutes[i] == (snapshot.viewing.minute, snapshot.viewing.home)
      and @has_log_of(snapshot)
      and @agrees_with(snapshot.viewing)
  }

  logs = minutes.map(((minute, home)) => copy log_of(@logs, home, minute))
  var snapshots = List<Snapshot>()
  for position, log in take logs {
    (minute, home) = minutes[position]
    snapshots.push(Snapshot { viewing: credit(home, minute, log, @timelines), log })
  }

  snapshots
}

// Credits these minutes again, and returns those that come out differently.
fn Ledger.corrections_to(self, take earlier: List<Snapshot>) -> List<Correction> {
  proved require earlier.strictly_sorted((a, b) => is_listed_before(a.viewing, b.viewing))
  proved require every snapshot in earlier { @has_log_of(snapshot) }
  claim are_by_minute_and_home(result) and result.size <= (old earlier).size
  claim every correction in result {
    @is_corrected_by(correction)
      and any snapshot in old earlier { identical(snapshot.viewing, correction.before) }
  }

  claim every snapshot in old earlier {
    @has_credits_of(snapshot.viewing)
      or has_correction(result, snapshot.viewing.home, snapshot.viewing.minute)
  }

  var corrections = List<Correction>()
  for position, snapshot in take earlier {
    invariant every done in (old earlier)[..position] {
      @has_credits_of(done.viewing)
        or has_correction(corrections, done.viewing.home, done.viewing.minute)
    }

    invariant are_by_minute_and_home(corrections)
    invariant every correction in corrections {
      every later in (old earlier)[position..] {
        is_listed_before(correction.before, later.viewing)
      }
    }

    Snapshot { viewing: before, log } = take snapshot
    after = credit(before.home, before.minute, log, @timelines)
    if after != before { corrections.push(Correction { before, after }) }
  }

  corrections
}

// The claims are written in terms of these definitions.

// Whether the coming editions would be neither withdrawn nor in a clash, once the others had gone.
spec fn Ledger.can_accept(self, coming: [Edition], going: [Edition]) -> Bool {
  every edition in coming {
    not @has_withdrawn(edition)
      and not going.has(edition)
      and (every other in coming { not clash(edition, other) })
      and every other in @editions_of(edition.schedule.channel) {
        going.has(other) or not clash(edition, other)
      }
  }
}

// Whether this is the other ledger, with the first editions withdrawn and the second in force.
spec fn Ledger.is_exchange_in(self, other: Ledger, gone: [Edition], come: [Edition]) -> Bool {
  @has_samples_and_plain_slots_of(other) and every edition: Edition {
    @has_edition(edition)
        == (come.has(edition) or other.has_edition(edition) and not gone.has(edition))
      and @has_withdrawn(edition) == (other.has_withdrawn(edition) or gone.has(edition))
  }
}

// Each home and minute whose credits changed has one true correction, in order, and no other does.
pub spec fn corrects_exactly(
  corrections: [Correction],
  unrevised: Ledger,
  revised: Ledger,
) -> Bool {
  are_by_minute_and_home(corrections)
    and (every correction in corrections {
      unrevised.agrees_with(correction.before) and revised.is_corrected_by(correction)
    })
    and every home: Home {
      every minute: Minute {
        revised.credits_alike(unrevised, home, minute) or has_correction(corrections, home, minute)
      }
    }
}

// The order is strict, so no home and minute is corrected twice.
spec fn are_by_minute_and_home(corrections: [Correction]) -> Bool {
  corrections.strictly_sorted((a, b) => is_listed_before(a.before, b.before))
}

spec fn is_listed_before(a: Viewing, b: Viewing) -> Bool { (a.minute, a.home) < (b.minute, b.home) }

// Whether the correction is a real change, to this ledger's credits for the same home and minute.
pub spec fn Ledger.is_corrected_by(self, correction: Correction) -> Bool {
  Correction { before, after } = correction
  before.home == after.home
    and before.minute == after.minute
    and before != after
    and @agrees_with(after)
}

spec fn has_correction(corrections: [Correction], home: Home, minute: Minute) -> Bool {
  any correction in corrections {
    correction.before.home == home and correction.before.minute == minute
  }
}

pub spec fn Ledger.credits_alike(self, other: Ledger, home: Home, minute: Minute) -> Bool {
  every airing: Airing {
    @seconds_watching(home, minute, airing) == other.seconds_watching(home, minute, airing)
  }
}

spec fn Ledger.has_log_of(self, snapshot: Snapshot) -> Bool {
  identical(snapshot.log, log_of(@logs, snapshot.viewing.home, snapshot.viewing.minute))
}
