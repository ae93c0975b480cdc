// Applies editions to the ledger, leaving out repeats and refusing clashes.

part of ledger

// Lays an edition over the channel's lower ones, and returns a correction for each home and minute
// whose credits changed, by minute and then by home. Editions may come in any order.
pub fn Ledger.apply_edition(edit self, edition: Edition) -> ignorable List<Correction> fails Clash {
  claim fails == (old self).has_clash(edition, [])
  claim if fails {
    fails Clash { channel, number }
      and channel == edition.schedule.channel
      and number == edition.number
      and identical(self, old self)
  } else {
    @is_reissue_of(old self, [edition]) and corrects_exactly(result, old self, self)
  }

  claim if (old self).is_repeat(edition) {
    succeeds and result.is_empty() and identical(self, old self)
  }

  @apply_editions([edition])
}

// Applies the editions as one step, so a home and minute has one correction at most. If any of them
// clashes, with a remaining one or with another of these, none is applied. One that's been
// withdrawn is a repeat, so a source that still has it can't bring it back, or clash through it.
pub fn Ledger.apply_editions(edit self, editions: [Edition]) -> ignorable List<Correction>
    fails Clash {
  claim fails == any edition in editions { (old self).has_clash(edition, editions) }
  claim if fails Clash { channel, number } {
    any edition in editions {
      edition.schedule.channel == channel
        and edition.number == number
        and (old self).has_clash(edition, editions)
    }
  }

  claim if fails or every edition in editions { (old self).is_repeat(edition) } {
    identical(self, old self) and if succeeds { result.is_empty() }
  }

  claim if succeeds {
    @is_reissue_of(old self, editions) and corrects_exactly(result, old self, self)
  }

  // Each channel is dealt with in turn, whatever the list's order. Its editions are only compared
  // with each other, and its timeline stays in the cache.
  groups = positions_by_channel(editions)
  if @first_clash(editions, groups) is some(position) {
    fail Clash { channel: editions[position].channel(), number: editions[position].number }
  }

  // A source that's polled mostly answers with repeats, whose minutes needn't be credited again.
  fresh = @without_repeats(editions, groups)
  if fresh.is_empty() { return [] }
  @exchange(going: [], coming: fresh)
}

fn Ledger.without_repeats(self, editions: [Edition], groups: [List<Size>]) -> List<Edition> {
  proved require are_groups_of(groups, editions)
  claim every edition: Edition {
    result.has(edition) == (editions.has(edition) and not @is_repeat(edition))
  }

  groups.flatten()
    .filter(position => @is_new(editions[position]))
    .map(position => editions[position])
}

fn Ledger.is_new(self, edition: Edition) -> Bool {
  not @look_up_remaining(edition.channel()).has(edition) and not @look_up_is_withdrawn(edition)
}

// The claims are written in terms of these definitions.

// Whether the edition was accepted before, even if it's been withdrawn since.
pub spec fn Ledger.is_repeat(self, edition: Edition) -> Bool {
  @has_edition(edition) or @has_withdrawn(edition)
}

// Whether this is the other ledger, with these editions added, except for any that it's withdrawn.
pub spec fn Ledger.is_reissue_of(self, other: Ledger, editions: [Edition]) -> Bool {
  @has_samples_and_plain_slots_of(other) and every edition: Edition {
    is_added = editions.has(edition) and not other.has_withdrawn(edition)
    @has_edition(edition) == (other.has_edition(edition) or is_added)
      and @has_withdrawn(edition) == other.has_withdrawn(edition)
  }
}
