// Finds the homes and minutes whose credits a change may affect, and proves that the rest stay.

part of ledger

// Returns the homes that heard this channel in a minute whose slots the schedule would change.
fn Ledger.touched_by(self, revised: Schedule) -> List<(Minute, Home)> {
  claim every home: Home {
    every minute: Minute {
      result.has((minute, home)) == @is_touched(revised, home, minute)
    }
  }

  claim result.strictly_sorted((a, b) => a < b)

  current = @timelines.get(revised.channel)?.plain else Schedule.empty(revised.channel)
  heard = audiences_of(@audiences, revised.channel)
  var touched = List<(Minute, Home)>()
  for minute, _ in heard {
    invariant every home: Home {
      every done: Minute {
        touched.has((done, home)) == (not _rest.has(done) and @is_touched(revised, home, done))
      }
    }

    invariant touched.all_distinct(pair => pair)

    if current.differs_during(revised, minute.start(), minute.end()) {
      touched += @heard_in(minute, revised.channel)
    }
  }

  touched.sort()
  touched
}

// Returns the homes that heard an edition's channel in a minute that its span overlaps.
fn Ledger.spanned_by(self, editions: [Edition]) -> List<(Minute, Home)> {
  claim every home: Home {
    every minute: Minute {
      result.has((minute, home)) == @is_spanned(editions, home, minute)
    }
  }

  claim result.strictly_sorted((a, b) => a < b)

  searches = @channel_minutes_in(editions)
  var spanned = List<(Minute, Home)>()
  for position, (minute, channel) in searches {
    invariant every home: Home {
      every done: Minute {
        spanned.has((done, home)) == any search in searches[..position] {
          search.0 == done and log_of(@logs, home, done).has_heard(search.1)
        }
      }
    }

    spanned += @heard_in(minute, channel)
  }

  // A home may have heard two of the channels in one minute.
  spanned.sort()
  spanned.dedup()
  spanned
}

// Pairs each edition's channel with the minutes of its span in which it was heard. Many editions
// may share a minute, so a pair is only listed once.
fn Ledger.channel_minutes_in(self, editions: [Edition]) -> List<(Minute, Channel)> {
  claim every minute: Minute {
    every channel: Channel {
      result.has((minute, channel))
        == (@was_heard(channel, minute) and is_covered(editions, channel, minute))
    }
  }

  var pairs = Set<(Minute, Channel)>()
  for position, edition in editions {
    invariant every minute: Minute {
      every channel: Channel {
        pairs.has((minute, channel))
          == (@was_heard(channel, minute) and is_covered(editions[..position], channel, minute))
      }
    }

    pairs.extend(
      @minutes_in(edition.channel(), edition.span).map(minute => (minute, edition.channel()))
    )
  }

  pairs.keys()
}

// Returns the minutes that the span overlaps in which the channel was heard, in any order.
fn Ledger.minutes_in(self, channel: Channel, span: Span) -> List<Minute> {
  require span.start < span.end
  claim every minute: Minute {
    result.has(minute) == (@was_heard(channel, minute) and is_during(minute, span))
  }

  heard = audiences_of(@audiences, channel)
  first = Minute.containing(span.start)
  last = Minute.containing(span.end - 1)

  // A day's span shouldn't cost a pass over a year's ledger, and a span may be centuries long, so
  // this goes through whichever has fewer minutes.
  length = Int(last) - Int(first) + 1
  if length > heard.size {
    return heard.keys().filter(minute => first <= minute <= last)
  }

  minutes = List.filled_by(length, n => Minute(Int(first) + n))
  prove every minute: Minute {
    not is_during(minute, span) or minutes[Int(minute) - Int(first)] == minute
  }

  minutes.filter(minute => heard.has(minute))
}

// The claims are written in terms of these definitions.

// Whether the home heard the schedule's channel in this minute, and a slot there would change.
pub spec fn Ledger.is_touched(self, revised: Schedule, home: Home, minute: Minute) -> Bool {
  log_of(@logs, home, minute).has_heard(revised.channel)
    and has_changed_slot(
      @plain_slots_of(revised.channel),
      revised.slots,
      minute.start(),
      minute.end(),
    )
}

spec fn Ledger.is_spanned(self, editions: [Edition], home: Home, minute: Minute) -> Bool {
  any edition in editions {
    is_during(minute, edition.span)
      and log_of(@logs, home, minute).has_heard(edition.schedule.channel)
  }
}

spec fn is_covered(editions: [Edition], channel: Channel, minute: Minute) -> Bool {
  any edition in editions {
    edition.schedule.channel == channel and is_during(minute, edition.span)
  }
}

spec fn is_during(minute: Minute, span: Span) -> Bool {
  Int(span.start) < minute.end() and minute.start() < Int(span.end)
}

// Whether each channel that the home heard in this minute has the same plain slots and editions
// there in both ledgers.
spec fn Ledger.is_unaffected(self, other: Ledger, home: Home, minute: Minute) -> Bool {
  every channel: Channel {
    if log_of(other.logs, home, minute).has_heard(channel) { @airs_alike(other, channel, minute) }
  }
}

spec fn Ledger.airs_alike(self, other: Ledger, channel: Channel, minute: Minute) -> Bool {
  (before, after) = (other.plain_slots_of(channel), @plain_slots_of(channel))
  not has_changed_slot(before, after, minute.start(), minute.end()) and every edition: Edition {
    if edition.schedule.channel == channel and is_during(minute, edition.span) {
      @has_edition(edition) == other.has_edition(edition)
    }
  }
}

// This serves for any change to the schedules, whether to a plain one or to editions.
proof fn unaffected_minutes_stay(unrevised: Ledger, revised: Ledger) {
  require identical(revised.logs, unrevised.logs)
  claim every home: Home {
    every minute: Minute {
      if revised.is_unaffected(unrevised, home, minute) {
        revised.credits_alike(unrevised, home, minute)
      }
    }
  } by {
    if revised.is_unaffected(unrevised, home, minute) {
      log = log_of(revised.logs, home, minute)

      // Each second goes to the same program as before.
      prove every second in minute.start()..minute.end() {
        crediting.watched_at(log, revised.timelines, second)
          == crediting.watched_at(log, unrevised.timelines, second)
      } by {
        if log.channel_at(second) is some(channel) {
          decider_stays(unrevised, revised, channel, second)
        }
      }
    }
  }
}
