// Puts an edition in the place of those that it clashes with.

part of ledger

// Withdraws each remaining edition that this one clashes with, whole, and accepts this one, even if
// it was withdrawn before. If it already remains, nothing changes. Returns a correction for each
// home and minute that's different after the whole step, by minute and then by home.
pub fn Ledger.replace_edition(edit self, edition: Edition) -> ignorable List<Correction> {
  claim @is_replacement_in(old self, edition) and corrects_exactly(result, old self, self)
  claim if (old self).has_edition(edition) { result.is_empty() and identical(self, old self) }

  remaining = @look_up_remaining(edition.channel())
  if remaining.has(edition) { return [] }

  clashing = remaining.filter(other => edition.clashes_with(other))
  if edit @timelines.get(edition.channel()) is some(timeline) {
    timeline.forget_withdrawal(edition)
  }

  @exchange(going: clashing, coming: [edition])
}

// The claims are written in terms of these definitions.

// Whether this is the other ledger, with the corrected edition in force, and just those that it
// clashes with withdrawn.
pub spec fn Ledger.is_replacement_in(self, other: Ledger, corrected: Edition) -> Bool {
  @has_samples_and_plain_slots_of(other) and every edition: Edition {
    if edition == corrected {
      @has_edition(edition) and not @has_withdrawn(edition)
    } else if other.has_edition(edition) and clash(corrected, edition) {
      @has_withdrawn(edition) and not @has_edition(edition)
    } else {
      @has_edition(edition) == other.has_edition(edition)
        and @has_withdrawn(edition) == other.has_withdrawn(edition)
    }
  }
}
