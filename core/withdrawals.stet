// Withdraws an edition from the ledger.

part of ledger

// None of the channel's remaining editions has this number and a span with this second.
pub data NoSuchEdition { channel: Channel, number: Int, at: Second }

NoSuchEdition is Shown {
  fn text(self) -> Text {
    "{@channel} has no edition numbered {@number} to withdraw at {@at.moment()}"
  }
}

// Withdraws the channel's edition with this number whose span has the second `at`, even if a higher
// one decides that second. Returns a correction for each home and minute whose credits changed, by
// minute and then by home. The edition stays withdrawn even if it's applied again, and only
// `replace_edition` brings it back.
pub fn Ledger.withdraw_edition(
  edit self,
  channel: Channel,
  number: Int,
  at: Second,
) -> ignorable List<Correction> fails NoSuchEdition {
  spec editions = (old self).editions_of(channel)
  claim succeeds == any named in editions { named.number == number and named.spans(Int(at)) }
  claim if fails {
    fails NoSuchEdition { channel, number, at } and identical(self, old self)
  }

  claim if succeeds { corrects_exactly(result, old self, self) }
  claim every named in editions {
    if named.number == number and named.spans(Int(at)) { @is_withdrawal_from(old self, named) }
  }

  edition = @look_up_remaining(channel)
      .first_where(edition => edition.number == number and edition.span.covers(Int(at)))
    else fail NoSuchEdition { channel, number, at }

  @exchange(going: [edition], coming: [])
}

// The claims are written in terms of these definitions.

// Whether this is the other ledger, with just this edition withdrawn.
pub spec fn Ledger.is_withdrawal_from(self, other: Ledger, withdrawn: Edition) -> Bool {
  @has_samples_and_plain_slots_of(other) and every edition: Edition {
    @has_edition(edition) == (other.has_edition(edition) and edition != withdrawn)
      and @has_withdrawn(edition) == (other.has_withdrawn(edition) or edition == withdrawn)
  }
}
