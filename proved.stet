// Rules about several calls, in terms of the credits that a caller sees. This file is only here for
// its proofs, and users can't import it.

import net { Host }
import ./crediter { EditionSource, ScheduleSource, refresh, refresh_editions }
import ./core/edition as editing { Edition, Span }
import ./core/ledger as ledgers { Ledger, Sample }
import ./core/schedule as schedules { Schedule, Slot }
import ./core/terms { Channel, Home, Minute, Second }
import ./core/viewing as viewings { Airing }

// Slots make the same schedule whatever order they're listed in.
pub proof fn order_of_slots_is_ignored(channel: Channel, slots: [Slot], shuffled: [Slot]) {
  require is_permutation(slots, shuffled)
  claim if Schedule(channel, slots) returns schedule {
    Schedule(channel, shuffled) returns other and other == schedule
  }

  if Schedule(channel, slots) returns schedule {
    permutation_sorted(
      shuffled.sorted_by(slot => slot.start),
      schedule.slots,
      (a, b) => a.start < b.start,
    )
  }
}

// Applying a schedule again changes nothing, even if a sample has come in between.
pub fn apply_twice(edit ledger: Ledger, schedule: Schedule, sample: Sample) -> ProofOnly<Bool> {
  claim result

  ledger.apply(schedule)
  _ = ledger.record(sample) catch _ {}
  spec before = ledger
  corrections = ledger.apply(schedule)
  proof_only(corrections.is_empty() and identical(ledger, before))
}

// A revision moves seconds among its own channel's programs, in minutes that a changed slot
// overlaps. It never changes how long a home viewed.
pub fn revise(edit ledger: Ledger, schedule: Schedule, home: Home, minute: Minute, airing: Airing) {
  spec before = (old ledger).credits(home, minute)
  spec start = 60 * Int(minute)
  spec old_slots = (old ledger).plain_slots_of(schedule.channel)
  claim ledger.credits(home, minute).seconds_viewed == before.seconds_viewed
  claim if ledger.credits(home, minute).seconds_of(airing) != before.seconds_of(airing) {
    airing.channel == schedule.channel and any slot: Slot {
      old_slots.has(slot) != schedule.slots.has(slot)
        and Int(slot.start) < start + 60
        and start < Int(slot.end)
    }
  }

  spec unrevised = ledger
  ledger.apply(schedule)
  prove airing.channel == schedule.channel
      or ledger.credits(home, minute).seconds_of(airing) == before.seconds_of(airing) by {
    if airing.channel != schedule.channel {
      history_is_ignored(unrevised, ledger, home, minute, airing)
    }
  }

  prove ledger.credits_alike(unrevised, home, minute)
    or unrevised.is_touched(schedule, home, minute)
}

// Whatever a source answers, refreshing one channel changes no other channel's credits.
pub fn refresh_channel(
  edit ledger: Ledger,
  host: Host,
  channel: Channel,
  home: Home,
  minute: Minute,
  airing: Airing,
) {
  spec before = (old ledger).credits(home, minute)
  claim if ledger.credits(home, minute).seconds_of(airing) != before.seconds_of(airing) {
    airing.channel == channel
  }

  spec unrevised = ledger
  _ = refresh(edit ledger, ScheduleSource.read(host, channel)) catch _ {}
  if airing.channel != channel {
    proof history_is_ignored(unrevised, ledger, home, minute, airing)
  }
}

// An edition never changes a second of another channel, one outside its span, or one that a higher
// edition has.
pub fn issue(edit ledger: Ledger, edition: Edition, airing: Airing, second: Int) {
  claim if ledger.was_on_air(airing, second) != (old ledger).was_on_air(airing, second) {
    airing.channel == edition.schedule.channel
      and Int(edition.span.start) <= second < Int(edition.span.end)
      and every other in (old ledger).editions_of(airing.channel) {
        other.number < edition.number or not other.spans(second)
      }
  }

  spec unrevised = ledger
  _ = ledger.apply_edition(edition) catch _ { return }
  proof if airing.channel != edition.schedule.channel
      or not edition.spans(second)
      or editing.deciding(unrevised.editions_of(airing.channel), second) is some(decider)
        and edition.number <= decider.number {
    ledgers.decider_stays(unrevised, ledger, airing.channel, second)
  }
}

// Where an edition is the highest, its own slots say what was on, whatever lies under it.
pub proof fn highest_edition_counts(ledger: Ledger, edition: Edition, second: Int) {
  spec channel = edition.schedule.channel

  require ledger.has_edition(edition) and Int(edition.span.start) <= second < Int(edition.span.end)
  require every other in ledger.editions_of(channel) {
    other.number <= edition.number or not other.spans(second)
  }

  claim ledger.slots_at(channel, second) == edition.schedule.slots
}

// An accepted edition is a repeat from then on, whatever has come, been withdrawn or been replaced
// in between.
pub fn issue_twice(
  edit ledger: Ledger,
  edition: Edition,
  others: [Edition],
  corrected: Edition,
  schedule: Schedule,
  channel: Channel,
  number: Int,
  at: Second,
) -> ProofOnly<Bool> {
  claim result

  _ = ledger.apply_edition(edition) catch _ { return proof_only(true) }
  _ = ledger.withdraw_edition(channel, number, at) catch _ {}
  _ = ledger.apply_editions(others) catch _ {}
  ledger.replace_edition(corrected)
  ledger.apply(schedule)
  spec before = ledger
  corrections = ledger.apply_edition(edition) catch _ { return proof_only(false) }
  proof_only(corrections.is_empty() and identical(ledger, before))
}

// A withdrawal changes what was on only in seconds that the named edition decided. It never changes
// how long a home viewed, or which channel it was on.
pub fn withdraw(
  edit ledger: Ledger,
  channel: Channel,
  number: Int,
  at: Second,
  home: Home,
  airing: Airing,
  minute: Minute,
  second: Int,
) {
  spec decider = editing.deciding((old ledger).editions_of(airing.channel), second)
  claim if ledger.was_on_air(airing, second) != (old ledger).was_on_air(airing, second) {
    airing.channel == channel
      and decider is some(edition)
      and edition.number == number
      and edition.span.start <= at < edition.span.end
  }

  claim ledger.credits(home, minute).seconds_viewed
    == (old ledger).credits(home, minute).seconds_viewed
  claim ledger.was_tuned_to(home, airing.channel, second)
    == (old ledger).was_tuned_to(home, airing.channel, second)

  spec unrevised = ledger
  _ = ledger.withdraw_edition(channel, number, at) catch _ { return }
  proof if unrevised.editions_of(channel)
        .first_where(edition => edition.number == number and edition.spans(Int(at)))
      is some(named) {
    // Any other decider remains, so it still decides.
    prove ledger.is_withdrawal_from(unrevised, named)
    prove decider != named or airing.channel == channel
    if decider != named {
      ledgers.decider_stays(unrevised, ledger, airing.channel, second)
    }
  }
}

// Once a wrong edition is withdrawn, a new one that clashed with nothing else is accepted, even
// from a source that still has both. The wrong one doesn't come back.
pub fn withdraw_then_apply(edit ledger: Ledger, wrong: Edition, corrected: Edition) {
  proved require ledger.has_edition(wrong) and not ledger.is_repeat(corrected)
  proved require every other in ledger.editions_of(corrected.schedule.channel) {
    other == wrong or not editing.clash(corrected, other)
  }

  claim succeeds and ledger.has_edition(corrected) and not ledger.has_edition(wrong)

  spec unrevised = ledger
  ledger.withdraw_edition(wrong.schedule.channel, wrong.number, wrong.span.start)

  // The search is long without these.
  prove ledger.is_withdrawal_from(unrevised, wrong)
  prove ledger.has_withdrawn(wrong) and not ledger.has_clash(corrected, [wrong, corrected])
  ledger.apply_editions([wrong, corrected])
}

// Replacing never costs a good edition: one for another channel, number or time stays, and the
// corrected one is in force. It never changes how long a home viewed, or which channel it was on.
pub fn replace_wrong(
  edit ledger: Ledger,
  corrected: Edition,
  good: Edition,
  home: Home,
  channel: Channel,
  minute: Minute,
  second: Int,
) {
  spec is_unrelated = good.schedule.channel != corrected.schedule.channel
    or good.number != corrected.number
    or good.span.end <= corrected.span.start
    or corrected.span.end <= good.span.start
  claim ledger.has_edition(corrected)
  claim if is_unrelated { ledger.has_edition(good) == (old ledger).has_edition(good) }
  claim ledger.credits(home, minute).seconds_viewed
    == (old ledger).credits(home, minute).seconds_viewed
  claim ledger.was_tuned_to(home, channel, second)
    == (old ledger).was_tuned_to(home, channel, second)

  ledger.replace_edition(corrected)
}

// A retry changes nothing, even if a source's answer has come in between.
pub fn replace_twice(
  edit ledger: Ledger,
  corrected: Edition,
  answer: [Edition],
) -> ProofOnly<Bool> {
  claim result

  ledger.replace_edition(corrected)
  _ = ledger.apply_editions(answer) catch _ {}
  spec before = ledger
  corrections = ledger.replace_edition(corrected)
  proof_only(corrections.is_empty() and identical(ledger, before))
}

// This is README.md's way for a new ledger to poll a host that has both editions.
pub fn poll_both(wrong: Edition, corrected: Edition) -> Ledger {
  proved require editing.clash(wrong, corrected)
  claim succeeds and result.has_edition(corrected) and not result.has_edition(wrong)

  var ledger = Ledger()
  ledger.apply_edition(wrong)
  ledger.replace_edition(corrected)
  ledger.apply_editions([wrong, corrected])
  ledger
}

// Whatever a source answers, reading one channel's editions changes no other channel's credits. No
// answer changes how long a home viewed.
pub fn refresh_channel_editions(
  edit ledger: Ledger,
  host: Host,
  channel: Channel,
  span: Span,
  home: Home,
  minute: Minute,
  airing: Airing,
) {
  spec before = (old ledger).credits(home, minute)
  claim ledger.credits(home, minute).seconds_viewed == before.seconds_viewed
  claim if ledger.credits(home, minute).seconds_of(airing) != before.seconds_of(airing) {
    airing.channel == channel
  }

  spec unrevised = ledger
  _ = refresh_editions(edit ledger, EditionSource.read(host, channel, span)) catch _ {}
  if airing.channel != channel {
    proof history_is_ignored(unrevised, ledger, home, minute, airing)
  }
}

// A sample changes no credit but its own home's, in the minutes that its ten seconds fall in.
pub fn record_late(
  edit ledger: Ledger,
  sample: Sample,
  home: Home,
  minute: Minute,
  airing: Airing,
) {
  spec before = (old ledger).credits(home, minute)
  spec start = 60 * Int(minute)
  claim if ledger.credits(home, minute).seconds_of(airing) != before.seconds_of(airing) {
    home == sample.home and Int(sample.at) < start + 60 and start < Int(sample.at) + 10
  }

  _ = ledger.record(sample) catch _ {}
}

// A home's credits don't depend on the order in which things arrived, on earlier plain schedules,
// or on other homes. Nor does a program's credit depend on another channel's schedules.
pub proof fn history_is_ignored(a: Ledger, b: Ledger, home: Home, minute: Minute, airing: Airing) {
  require every sample: Sample {
    sample.home != home or a.has_sample(sample) == b.has_sample(sample)
  }

  require a.plain_slots_of(airing.channel) == b.plain_slots_of(airing.channel)
  require every edition: Edition {
    a.editions_of(airing.channel).has(edition) == b.editions_of(airing.channel).has(edition)
  }

  claim a.credits(home, minute).seconds_of(airing) == b.credits(home, minute).seconds_of(airing)

  prove every second: Int {
    a.was_tuned_to(home, airing.channel, second) == b.was_tuned_to(home, airing.channel, second)
  }

  count_same(
    range_list(60 * Int(minute), 60 * Int(minute) + 60),
    second => a.was_tuned_to(home, airing.channel, second) and a.was_on_air(airing, second),
    second => b.was_tuned_to(home, airing.channel, second) and b.was_on_air(airing, second),
  )

  // Each ledger's credit is that count.
  ledgers.credits_follow_samples_and_slots(a, home, minute, airing)
  ledgers.credits_follow_samples_and_slots(b, home, minute, airing)
}
